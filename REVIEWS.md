# Reviews

## 2027-01-07, at 6691a72
One bug, in the layout. I saw no lost data, wrong link, wrong count, panic or slow case.

### What I tried
All of it ran in a project that imports the package, except the demo and slow/limits.stet.
- 400 random heaps of up to 55 MB, collected six times each, on one, three or four cores, with
  follows, swaps, handles and duplicates in between. Every byte, link, heat, handle, offset and
  report agreed with a separate model of the rules in NOTES.md.
- Two million objects as roots, as one root repeated, as a fan with many ties, and as a chain met
  from its end by roots or strong handles. No collection took over 0.4 s.
- An empty heap, a full one, the smallest and largest `line_size`, links to an object itself, a swap
  at the greatest heat, README.md's examples, the demo and slow/limits.stet. All were right.
- Catalogs with an index, which gave what follows. I didn't try a heap near 32 GiB.

### Bug: once a catalog is read, an index listed after it scatters every unread series
**Input.** Sample every follow. A catalog links to series A, B and C, and each series starts a chain
of three episodes, such as A, a1, a2, a3. An index links to the episodes newest first: c3, b3, a3,
c2 and so on. Nobody ever follows the index. Follow the catalog's link to A twice, and collect hot
first with the roots `[catalog, index]`.

**Right answer.** B and C each lie in one piece. README.md says: "list a catalog before its indexes,
among the roots and among fields. A series that nobody has read then stays in one piece too." It
warns of scattering only for an index "that's a root before the catalog".

**What it did.**
```text
after no follow, or one:  catalog A a1 a2 a3 B b1 b2 b3 C c1 c2 c3 index
after two:                catalog A a1 a2 a3 index c3 b3 c2 b2 c1 b1 B C
```
- With 2,000 series of 39 episodes, those two follows part 77,961 of the 78,000 episodes from the
  object before them. Without the index, none is parted. The last series lies on 49 lines and 40
  pages, and not on 16 lines and 1 page. Breadth-first copying gives it 39 lines.
- It's the same if the catalog and the index are fields 0 and 1 of one root, or if the index is held
  by a strong handle.
- With the default options, and 200 readers for each of the first 200 series, all 70,200 episodes of
  the other series are parted. The report doesn't show it, and reads 3,066 lines before and 3,027
  after.

NOTES.md does say that the far end has the remaining roots before the branches that the front passed
over, and tests/plain.tests agrees with the program. So the two documents conflict. The owner
settled "the far end is depth first from the roots" having been told only the price of an index that
comes before the catalog.

### Gaps for the owner to decide
1. **A heavily used index can also go first though it's listed second.** Take the large catalog,
   with 50 samples on each of its links and each series' links, and 2 on each of the index's. With
   the roots `[catalog, index]`, no episode is parted. Give the index a last link to the catalog,
   and follow that twice too: all 78,000 are. A link that's never followed can do some of that. If
   episodes link back to their series, and the catalog's own links are cold because readers look
   series up by handle, the index goes first and every series is cut once. Both fit the rule that a
   chain is laid out from its start, but README.md's advice on order doesn't warn of them.
2. **In a caller's test with parameters, heaps don't tell each other's Objects apart.** Stet
   generates `Random`'s answers there, and gave both heaps the stamp 0. In
   `test "…" (_n: Int)`, make two heaps, with "Ezel" in one and "Çukur" in the other. The second
   heap's `bytes` of the first's Object gives "Çukur", with no panic, and a duplicate accepts its
   original's handles. So rule 7 doesn't hold in such a test, which can miss that mistake. In a
   plain test and a simulated one, the stamps differed.
3. **A strong handle that isn't listed can never be released in a duplicate.** `duplicate()` with no
   arguments, and then a collection with no roots, kept all 50,001 objects. README.md says so.
