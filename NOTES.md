# Notes

## Rules that must always hold
1. Neither sampling nor a collection changes what I read. Everything that I can reach keeps its
   bytes and its links, and what was shared is still shared, cycles included.
2. An object survives a collection exactly when a root or an unreleased strong handle leads to it,
   so sampling never keeps anything alive.
3. An object's hottest child lies directly after it, unless that child was already placed. Equal
   counts are settled by field order.
4. Heavily used chains lie together at the front, and a link that isn't heavily used never breaks
   one, unless a ring forces it. Seldom used branches lie at the far end, and what I stop using
   stops counting as used.
5. An unread series stays in one piece when its catalog comes before an index whose own links aren't
   heavily used, whatever heat lies on the way to either. Only a chain of hottest children can be
   drawn out of it.
6. The report's two counts of lines are exact, and are about the same visits.
7. The layout and the report don't depend on the number of cores, on weak handles, or on strong ones
   that are passed over.
8. A reference from another heap, or from before a collection, never reads or changes some other
   object, in my tests either. A handle gives me the object that I made it for, or nothing if it's
   weak and that object was freed.
9. A swap gives each of its two links the target and the heat that the other had. It changes no
   other link's target or heat, no object's bytes and no handle.

## Other rules
### Samples, the layout and the report
- Only following a link that isn't empty counts toward the next sample. Following an empty one,
  peeking, swapping and reading a handle don't.
- Heat belongs to a field. Two fields that lead to the same child don't add up.
- Where objects in the front only lead to each other, the search starts at the first with a heavily
  used link that isn't itself the target of a heavily used hottest link. If they all are, it starts
  at the first.
- A root with no heavily used link gets no special place, and may be at the far end.
- Lines are counted from the start of the heap, which needn't be the start of a real cache line and
  usually isn't the start of a page.
- `lines_after` can be larger than `lines_before`. The layout goes by heat, and not by the report.

### Swaps
- Two links that lead to the same object still exchange their heat, and swapping a link with itself
  changes nothing.
- After a swap, equal heat is settled by the fields that the links are in now, and a recorded visit
  stays with the object that it arrived at.
- A swap that panics, for either side's Object or field, does so before either link changes.

### Handles and duplicates
- Making, reading and releasing a handle take constant time on average.
- `duplicate` may be given an empty handle, or the same Object or handle twice.
