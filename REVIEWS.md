# Reviews

## 2027-01-07, at 6691a72
One bug, in the layout. I saw no lost data, wrong link, wrong count, panic or slow case.

### What I tried
All of it ran in a project that imports the package, except the demo and slow/limits.stet.
- 400 random heaps of up to 55 MB, collected six times each, on one, three or four cores, with
  follows, swaps, handles and duplicates in between. Every byte, link, heat, handle, offset and
  report agreed with a separate model of the rules in NOTES.md.
- Two million objects as roots, as one root repeated, as a fan with many ties, and as a chain met
  from its end by roots or strong handles. No collection took over 0.4 s.
- An empty heap, a full one, the smallest and largest `line_size`, links to an object itself, a swap
  at the greatest heat, README.md's examples, the demo and slow/limits.stet. All were right.
- Catalogs with an index, which gave what follows. I didn't try a heap near 32 GiB.

### Bug: once a catalog is read, an index listed after it scatters every unread series
**Input.** Sample every follow. A catalog links to series A, B and C, and each series starts a chain
of three episodes, such as A, a1, a2, a3. An index links to the episodes newest first: c3, b3, a3,
c2 and so on. Nobody ever follows the index. Follow the catalog's link to A twice, and collect hot
first with the roots `[catalog, index]`.

**Right answer.** B and C each lie in one piece. README.md says: "list a catalog before its indexes,
among the roots and among fields. A series that nobody has read then stays in one piece too." It
warns of scattering only for an index "that's a root before the catalog".

**What it did.**
```text
after no follow, or one:  catalog A a1 a2 a3 B b1 b2 b3 C c1 c2 c3 index
after two:                catalog A a1 a2 a3 index c3 b3 c2 b2 c1 b1 B C
```
- With 2,000 series of 39 episodes, those two follows part 77,961 of the 78,000 episodes from the
  object before them. Without the index, none is parted. The last series lies on 49 lines and 40
  pages, and not on 16 lines and 1 page. Breadth-first copying gives it 39 lines.
- It's the same if the catalog and the index are fields 0 and 1 of one root, or if the index is held
  by a strong handle.
- With the default options, and 200 readers for each of the first 200 series, all 70,200 episodes of
  the other series are parted. The report doesn't show it, and reads 3,066 lines before and 3,027
  after.

NOTES.md does say that the far end has the remaining roots before the branches that the front passed
over, and tests/plain.tests agrees with the program. So the two documents conflict. The owner
settled "the far end is depth first from the roots" having been told only the price of an index that
comes before the catalog.

### Gaps for the owner to decide
1. **A heavily used index can also go first though it's listed second.** Take the large catalog,
   with 50 samples on each of its links and each series' links, and 2 on each of the index's. With
   the roots `[catalog, index]`, no episode is parted. Give the index a last link to the catalog,
   and follow that twice too: all 78,000 are. A link that's never followed can do some of that. If
   episodes link back to their series, and the catalog's own links are cold because readers look
   series up by handle, the index goes first and every series is cut once. Both fit the rule that a
   chain is laid out from its start, but README.md's advice on order doesn't warn of them.
2. **In a caller's test with parameters, heaps don't tell each other's Objects apart.** Stet
   generates `Random`'s answers there, and gave both heaps the stamp 0. In
   `test "…" (_n: Int)`, make two heaps, with "Ezel" in one and "Çukur" in the other. The second
   heap's `bytes` of the first's Object gives "Çukur", with no panic, and a duplicate accepts its
   original's handles. So rule 7 doesn't hold in such a test, which can miss that mistake. In a
   plain test and a simulated one, the stamps differed.
3. **A strong handle that isn't listed can never be released in a duplicate.** `duplicate()` with no
   arguments, and then a collection with no roots, kept all 50,001 objects. README.md says so.

## 2027-01-07, at 7a99063
Two more bugs, both in the layout. The one above is still open. I saw no lost data, wrong link,
panic or slow case.

### What I tried
It ran in a project that imports the package, and is what the review above left out.
- One load of 34 MB with follows, swaps and handles gave the same reports, offsets and bytes in a
  release, a development build, JavaScript and Wasm, with `STET_CORES` at 2, 7 and 64, on eight
  heaps at once, and in a canceled task. Limits on time and memory stopped it cleanly, even during a
  collection.
- A heap of 16.1 GiB with swaps and handles above the first 16 GiB, in both orders. I couldn't try
  one near 32 GiB, for lack of memory.
- 3,000 collections of a heap with a `capacity`, whose contents swelled and shrank, and which was
  replaced by its duplicate at every seventh. Then 100 million handles, each made and released.
  Neither slowed down, and they peaked at 164 MiB and 13 MiB.
- Dense graphs, a grid, a ring that's hot both ways, 200,000 lists of the same titles and a gigabyte
  of subtitles, also with `line_size` and `hot_threshold` at 1. No collection took over 5.4 s.
- Sampling was even among 64 fields, and at the right rate, for intervals from 1 to 1,000.
- Copying a heap through `Frozen`, `List.filled` or a `Duplicate`, and keeping what `bytes` lends
  across a change, don't compile. Writing past an object's bytes panics.
- Readers who start from handles, and lists that are opened but not followed, which gave the bugs.

### Bug 1: links that nobody follows tear heavily used chains apart, though the catalog is first
**Input.** Sample every follow. A catalog links to series A and B, and each starts a chain of three
episodes, such as A, a1, a2, a3. A list links to six reviews, r1 to r6, newest first. Each has one
link, to its episode: a3, b3, a2, b2, a1 and b1. Readers start at a1 and b1, as they would from
bookmarks, and follow each episode's link 1,000 times. Follow each of the list's links twice. Nobody
ever follows a review's link. Collect hot first with the roots `[catalog, list]`.

**Right answer.** a1, a2 and a3 lie together, and so do b1, b2 and b3. SPEC.md says that it "copies
heavily used chains together", and so does rule 5. README.md says that each chain "is laid out from
its start, even if an index that nobody reads leads into its middle". It warns only of a second
heavily used route, and of an index that's a root before the catalog. Here the episodes have just
one route that's ever used, and the catalog is first. The rule about the hottest child doesn't force
it: `a1 a2 a3 b1 b2 b3 list r1 … r6` keeps that rule too.

**What it did.**
```text
one follow of each of the list's links:  a1 a2 a3 b1 b2 b3 catalog A B list r1 r2 r3 r4 r5 r6
two:                                     list r1 a3 r2 b3 r3 a2 r4 b2 r5 a1 r6 b1 catalog A B
```
- Take 2,000 series of 39 episodes, each with a review of 200 bytes, and 50 readers for each series.
  All 76,000 links between episodes are parted. A series lies on 49 lines and 39 pages, which is
  what breadth-first copying gives. With the reviews' links empty, none is parted, and a series lies
  on 16 lines and 1 page. Walking a series took 8 to 14 times as long.
- It's the same if readers look each series up by a weak handle, as README.md shows, and the oldest
  review is of the series itself.
- With the default options, 10,000 readers for each series, and 10,000 / n for the reviews of the
  nth newest episodes, 42,067 links are parted. With a tenth of those readers, 3,091 are.
- The report doesn't show it. It reads 303,001 lines before and 302,250 after, and 302,251 after if
  the reviews' links are empty.

Gap 1 above is related, but there a link that's never followed cut each series only once.

### Bug 2: one sample on the way to an index scatters every unread series
**Input.** Sample every follow, and take the same catalog. An index links to a3, b3, a2, b2, a1 and
b1. The only root, home, has the catalog in field 0 and the index in field 1. Follow home's field 1
once, follow nothing else, and collect hot first.

**Right answer.** B lies in one piece. (The hottest child's rule puts a3 after the index.) README.md
says to list a catalog before its indexes "among the roots and among fields", and that a series that
nobody has read then stays in one piece.

**What it did.**
```text
no follow:  home catalog A a1 a2 a3 B b1 b2 b3 index
one:        home index a3 b3 a2 b2 a1 b1 catalog A B
two:        home index a3 catalog A a1 a2 B b1 b2 b3
```
- With 2,000 series, that one follow parts all 76,000 links between episodes.
- Fading heat gets there too. After two follows, the second collection gives the scattered layout,
  and the third undoes it.

It breaks the same sentence as the first review's bug, but here no link is heavily used and the
catalog is never read. It too agrees with NOTES.md, which places children by heat before field
order, so the owner may prefer to narrow README.md's promise.
