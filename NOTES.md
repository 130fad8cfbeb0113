# Notes

## Open questions about the spec
- Does "a heavily used chain" go on through a heavily used link that isn't its object's hottest, as
  when an episode's subtitles are read more than the next episode? The ticket's fault 1 names only
  hottest links, but rule 15 is wider, so I protect those targets too (README.md, step 2 of the
  front). The price is that a heavily used index now takes episodes whose own links aren't heavily
  used, even if it's listed after the catalog.
- May a hottest child that's not in the first field leave its other branches behind? If one sample
  puts the catalog ahead of an earlier field, the first series' chain goes with it, and that series'
  subtitles come after the earlier field's branch. I took that as part of rule 14's exception, since
  letting the whole branch go first is just how an index scattered the series.

## Rules that must always hold
1. After a collection, everything that I can reach has the same bytes and the same links, and
   what was shared is still shared, cycles included.
2. An object's hottest child lies directly after it, unless that child was already placed.
3. Equal counts are settled by field order.
4. Sampling never keeps anything alive, and never changes what I read.
5. Heavily used chains lie together at the front, seldom used branches lie at the far end, and
   what I stop using stops counting as used.
6. The report's two counts of lines are exact, and are about the same visits.
7. A reference from another heap, or from before a collection, never reads or changes some other
   object, in my tests either.
8. The layout and the report are the same on any number of cores.
9. A handle gives me the object that I made it for, or nothing if it's weak and that object was
   freed. It never gives another object.
10. An object survives a collection exactly when a root or an unreleased strong handle leads to it.
11. Weak handles, and strong ones that are passed over, change neither the layout nor the report.
12. After a swap, each of the two links has the target and the heat that the other had.
13. A swap changes no other link's target or heat, no object's bytes and no handle.
14. An unread series stays in one piece when its catalog comes before an index whose own links aren't
    heavily used, whatever heat lies on the way to either. Only a chain of hottest children can be
    drawn out of it.
15. A link that isn't heavily used never breaks a heavily used chain, unless a ring forces it.

## Other rules
### Samples and the layout
- The hottest child goes next even at zero heat. So an object whose links were never followed still
  gets its first child, and only its other children go to the far end.
- A recorded visit is a sampled follow.
- Heat belongs to a field. Two fields that lead to the same child don't add up.
- Setting a link to another target drops its heat. Setting the same target again keeps it.
- Following an empty link takes no sample, and doesn't count toward the next one.
- Heat fades only at collections, of either order. A visit is reported by one collection only.
- Where objects in the front only lead to each other, the search starts at the first with a heavily
  used link that isn't itself the target of a heavily used hottest link. If they all are, it starts
  at the first.
- A root with no heavily used link gets no special place, and may be at the far end.
- Lines are counted from the start of the heap, which needn't be the start of a real cache line and
  usually isn't the start of a page.
- `lines_after` can be larger than `lines_before`. The layout goes by heat, and not by the report.

### Swaps
- The two links may be in one object or in two, and either may be empty. One that ends up empty has
  no heat. Two that lead to the same object still exchange their heat, and swapping a link with
  itself changes nothing.
- Swapped heat is like any other. Equal heat is settled by the fields that the links are in now.
- A swap takes no sample, and doesn't count toward the next. It takes constant time and no room, and
  every current Object stays current.
- A recorded visit stays with the field that it went through and the object that it arrived at, and
  isn't swapped with the heat.
- An outdated or foreign Object panics, and so does a field that the object doesn't have, on either
  side and before either link changes.

### Handles
- Each handle is distinct, even for the same object. Reading one takes no sample, and doesn't count
  toward the next.
- In either order, a collection takes the strong handles oldest first. It passes over one whose
  object the given roots or an older strong handle lead to. The others count as further roots, after
  the given ones, and the layout and the report are just what that longer list of roots gives.
- A weak handle becomes empty at the collection that frees its object, and never sooner. It's listed
  as empty, and counted as unreleased, until it's released.
- A handle's age goes by when it was made. So the empty ones are listed in the order in which they
  were made, whichever collections emptied them.
- Reading or releasing a released handle panics, however many have been made since. So does using
  another heap's handle, or making one from an outdated or foreign Object.
- Handles don't count toward used bytes or capacity, and their room grows with the most held at
  once. Making, reading and releasing take constant time on average.

### Duplicates
- A duplicate has the same options, objects, offsets, heat, recorded visits and handles, and takes
  the same samples given the same calls. Neither heap affects the other, and each treats the other's
  Objects and handles as foreign.
- Listing an outdated, released or foreign Object or handle panics. An empty handle may be listed,
  and so may the same one twice.
- A duplicate has the handles that weren't listed too. An unlisted strong one keeps its object alive
  there for good, since nothing gives me its counterpart to release.
