# Notes

## Open questions about the spec
1. **Which wins when an object's hottest child is itself seldom used?** The spec puts the hottest
   child directly after its parent, and also sends seldom used branches to the far end. Here the
   first wins, since its only stated exception is a child that was already placed. Counts of zero
   are equal counts, so an object whose links were never followed still gets its first child.
   Only its other children go to the far end. The price is that a whole unread chain can lie
   between hot objects. Reading just the titles of 2,000 series, each with 39 episodes below its
   first link, touches 2,250 lines after a hot-first collection and 1,001 after a breadth-first one.
   The alternative is that an object with no samples has no hottest child.
2. **What is a recorded visit?** Here it is a sampled follow of a link, so that recording costs no
   more than sampling does. A sample interval of 1 records every follow.
3. **Which of two heavily used routes gets an object that both lead to?** Here the one that's placed
   first does, even if the other is much hotter. So an index of episodes that's heavily used too,
   and is a root before the catalog, takes the episodes out of their series. In one trial a series
   then took 20 lines and not 16, and at worst every episode is torn from the next. The alternative
   is that an object waits for its hottest parent, which would part it from its siblings.
4. **Does the order of the far end matter?** Here it's depth first from the roots. So a newest-first
   index that's a root before the catalog scatters the series that nobody has read, as badly as
   breadth-first copying would. The alternative is to find where the unread chains start too, which
   would take more passes over most of the heap.

## Rules that must always hold
1. After a collection, everything that I can reach has the same bytes and the same links, and
   what was shared is still shared, cycles included.
2. An object's hottest child lies directly after it, unless that child was already placed.
3. Equal counts are settled by field order.
4. Sampling never keeps anything alive, and never changes what I read.
5. Heavily used chains lie together at the front, seldom used branches lie at the far end, and
   what I stop using stops counting as used.
6. The report's two counts of lines are exact, and are about the same visits.
7. A reference from another heap, or from before a collection, never reads or changes some other
   object.
8. The layout and the report are the same on any number of cores.

## Other rules
- Heat belongs to a field. Two fields that lead to the same child don't add up.
- A link that's given another target loses its heat. Setting the same target again keeps it.
- Following an empty link takes no sample, and doesn't count toward the next one.
- Heat fades only at collections, of either order. A visit is reported by one collection only.
- After the hottest child, an object's other children are placed by heat and then by field order.
- Hot chains are placed in the order in which a depth-first search from the roots meets their
  starts. A cycle that nothing in the front leads to starts at the first object with a heavily used
  link that the search meets.
- The far end has the remaining roots first, and then the branches that the front passed over.
- A root with no heavily used link gets no special place, and may be at the far end.
- Lines are counted from the start of the heap, which needn't be the start of a real cache line and
  usually isn't the start of a page.
- `lines_after` can be larger than `lines_before`. The layout goes by heat, and not by the report.
