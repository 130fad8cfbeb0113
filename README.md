# locality
This Stet package is a heap for linked objects that keeps the ones that your program reads together close together in memory. It samples the links that your program follows. When you ask it to collect, it frees what you can no longer reach, lays the heavily used chains of objects side by side at the front, and sends the seldom used branches to the far end. Old samples fade, so the layout follows your readers as their taste changes.

It helps a program that walks the same paths through a large graph again and again, as readers do in a catalog of series, seasons and episodes. In the benchmark, listing a series' episodes is about four times as fast as after ordinary breadth-first copying. It won't help a graph that's read at random, and it can make things worse if readers only skim the top of each branch. Each collection reports how many lines of memory the sampled visits touch before and after, so you can try it on your own load.

## Getting started
Make a project, add the package to it, and let the package use random numbers. The last command puts that permission below the package's entry in package.stet.

```sh
stet new app tool empty && cd app
stet add PATH/TO/THIS/FOLDER gc/locality
echo '  may use Random' >> package.stet
```

Save this program as src/main.stet, and run it with `stet run src/main.stet`. It links an episode to its subtitles and to the next episode, follows one of those links many times, and collects.

```stet
import gc/locality { ObjectHeap }

fn main() {
  var heap = ObjectHeap.new()
  episode = heap.allocate_with(links: 2, bytes: "Ezel, 1. Bölüm")
  subtitles = heap.allocate(links: 0, bytes: 4000)
  next = heap.allocate_with(links: 0, bytes: "Ezel, 2. Bölüm")
  heap.set_link(episode, 0, subtitles)
  heap.set_link(episode, 1, next)

  // Readers go on to the next episode, and skip the subtitles.
  for _ in 0..1000 { _ = heap.follow(episode, 1) }

  // Objects move, so from here on only the roots and handles can be used, and what they lead to.
  var roots = [episode]
  report = heap.collect(edit roots)
  moved = heap.follow(roots[0], 1) else panic("the link was set")
  Console.print("{heap.bytes(moved).utf8_lossy()} is at byte {heap.offset(moved)}")
  Console.print("lines: {report.lines_before} before, {report.lines_after} after")
}
```
```text
Ezel, 2. Bölüm is at byte 40
lines: 2 before, 1 after
```

The next episode started out beyond the 4,000 bytes of subtitles. It now lies directly after the first episode, so going from one to the other touches one line of memory and not two.

## What's proved, and what's only tested
It's proved that a collection keeps your data. Every object that your roots or strong handles reach has the same bytes and links afterward, what was shared is still shared, and nothing else is kept, however often it was sampled. It's also proved that an object's hottest child, the one with the most samples, lies directly after it unless it was placed earlier, and that equal counts are settled by field order. So is what the other calls do to your objects and handles.

The rest of the layout is only tested, including that heavily used chains lie together at the front. The same goes for the report's counts of lines, which follows are sampled, whether a collection always ends, and whether a call that's used rightly can panic. [The proofs in detail](#the-proofs-in-detail) lists each claim, and what it takes for granted.

## The demo
The demo gives the same readers to two catalogs of 500 series. One stays breadth first, and the other is collected by heat. On day 4, the readers' taste changes. Run it from this folder.
```text
$ stet build demo/main.stet -o tmp/demo && tmp/demo
Lines of memory that each day's recorded visits touch
day  breadth first  before  after  first in memory
  1           7449    7449   5083  Çukur
  2           7560    5238   5188  Çukur
  3           7635    5255   5197  Çukur
  4           7522    5215   5177  Şahsiyet
  5           7610    5178   5151  Şahsiyet
  6           7611    5180   5166  Şahsiyet
```

## Calls
An object has a fixed number of links, whose fields are numbered from 0, and a fixed number of bytes of its own. A link's **heat** is its count of samples, and the link is **heavily used** once that reaches `hot_threshold`. The code calls such a link hot, and any other cold. The heap only collects when you call `collect`.

| Call | What it does |
|-|-|
| `allocate(links, bytes)` | Adds an object with empty links and zero bytes, or fails with `Full`. `allocate_with` takes the bytes themselves. |
| `bytes(object)` | Lends the object's bytes, to read or change. |
| `set_link(object, field, target)` | Points a link at an object, or at `none`. |
| `swap_links(object, field, other, other_field)` | Gives each of two links the other's target and heat. |
| `follow(object, field)` | Reads a link, and now and then samples it. |
| `peek(object, field)` | Reads a link, and never samples it. |
| `collect(edit roots)` | Keeps what the roots and the strong handles reach, updates the roots, and returns a `Report`. Pass `:breadth_first` as well to compare with ordinary copying. |
| `heat`, `link_count`, `offset`, `size_of`, `used_bytes` | Show the samples and the layout. |
| `strong_handle(object)`, `weak_handle(object)` | Make a `Handle`, which lasts across collections. |
| `object_of(handle)` | Returns a current `Object`, or `none` if the handle is empty. It never samples. |
| `release(handle)` | Ends a handle of either kind, empty or not. `handle_count()` counts the unreleased ones. |
| `empty_handles()` | Lists the unreleased weak handles whose objects were freed, in the order in which they were made. |
| `duplicate(objects, handles)` | Returns a `Duplicate`: a separate `heap`, and its counterparts of those `objects` and `handles`. |

| `Options` | Default | Meaning |
|-|-|-|
| `sample_interval` | 32 | On average, one follow in this many is sampled. The gaps are random. |
| `seed` | 0 | Chooses those gaps. |
| `hot_threshold` | 2 | A link with this much heat is heavily used. Raise it if `hot_bytes` grows to most of the heap. |
| `line_size` | 64 | The bytes in a line, for the report. |
| `capacity` | 32 GiB less 8 bytes | The most that the objects may take. |

## Reordering a list
`set_link` drops a link's heat if it gives it another target, so reorder with `swap_links`. To move a title to the top, swap it with each one above it in turn:

```stet
import gc/locality { Object, ObjectHeap, Options }

fn move_to_top(edit heap: ObjectHeap, list: Object, from: Int) {
  for field in reverse 0..from { heap.swap_links(list, field + 1, list, field) }
}

fn main() {
  var heap = ObjectHeap.new(Options { sample_interval: 1 })
  list = heap.allocate(links: 3, bytes: 0)
  for field, (title, readers) in [("Ezel", 9), ("Çukur", 4), ("Şahsiyet", 1)] {
    heap.set_link(list, field, heap.allocate_with(links: 0, bytes: title))
    for _ in 0..readers { _ = heap.follow(list, field) }
  }

  move_to_top(edit heap, list, 2)
  for field in 0..heap.link_count(list) {
    series = heap.peek(list, field) else panic("the link was set")
    Console.print("{heap.bytes(series).utf8_lossy()} has heat {heap.heat(list, field)}")
  }
}
```
```text
Şahsiyet has heat 1
Ezel has heat 9
Çukur has heat 4
```

- The two links may be in different objects, and either may be empty. The one that ends up empty has no heat.
- A swap takes constant time and no room. It takes no sample, and every current `Object` stays current.
- Recorded visits stay with the fields that they went through. So the next report is about the fields that readers used before the swap, while the layout goes by the swapped heat.

## Handles
A **strong** handle keeps its object alive, with all that it leads to. A **weak** one keeps nothing alive, and becomes empty at the collection that frees its object. So keep an index in weak handles, which let a withdrawn series go, and bookmarks in strong ones, which don't tear a series apart:

```stet
import gc/locality { Handle, ObjectHeap }

fn main() {
  var heap = ObjectHeap.new()
  catalog = heap.allocate(links: 2, bytes: 0)
  var roots = [catalog], by_title = Map<Text, Handle>(), titles = Map<Handle, Text>()
  for field, title in ["Ezel", "Çukur"] {
    series = heap.allocate_with(links: 1, bytes: title)
    episode = heap.allocate_with(links: 0, bytes: "{title}, 1. Bölüm")
    heap.set_link(series, 0, episode)
    heap.set_link(catalog, field, series)

    entry = heap.weak_handle(series)
    by_title[title] = entry
    titles[entry] = title
  }

  // A reader looks up Çukur and bookmarks its first episode. Then the series is withdrawn.
  found = heap.object_of(by_title["Çukur"]) else panic("nothing has been freed yet")
  bookmark = heap.strong_handle(heap.follow(found, 0) else panic("the link was set"))
  heap.set_link(catalog, 1, none)
  heap.collect(edit roots)

  // Prune the index after each collection.
  for entry in heap.empty_handles() {
    if titles.swap_remove(entry) is some(title) { by_title.swap_remove(title) }
    heap.release(entry)
  }

  marked = heap.object_of(bookmark) else panic("a strong handle is never empty")
  Console.print("titles: {by_title.keys().join(", ")}")
  Console.print("bookmark: {heap.bytes(marked).utf8_lossy()}")
  heap.release(bookmark)
}
```
```text
titles: Ezel
bookmark: Çukur, 1. Bölüm
```

- A collection takes the strong handles oldest first. It **passes over** one whose object the roots or an older strong handle lead to, and counts the others as further roots, after the given ones. So make the catalog a root, or make its handle before any bookmark. Weak handles play no part in the layout or the report.
- Each handle is distinct, even for the same object. You can copy it, compare it and use it as a key. Dropping one doesn't release it.
- A released handle panics if it's used, through any copy, and so does another heap's.
- Handles don't count toward `used_bytes` or `capacity`. Their room grows with the most that are held at once.

## Duplicates
A duplicate has the same options, objects, offsets, heat, recorded visits and handles, and goes on to take the same samples. Neither heap affects the other, and each refuses the other's Objects and handles. So you can try the other order without disturbing your heap:

```stet
import gc/locality { ObjectHeap, Options }

fn main() {
  var heap = ObjectHeap.new(Options { sample_interval: 1 })
  episode = heap.allocate(links: 2, bytes: 0)
  next = heap.allocate_with(links: 0, bytes: "Ezel, 2. Bölüm")
  heap.set_link(episode, 0, heap.allocate(links: 0, bytes: 4000))
  heap.set_link(episode, 1, next)
  _ = heap.follow(episode, 1)
  var roots = [episode]
  bookmark = heap.strong_handle(next)

  var trial = heap.duplicate(roots, [bookmark])
  trial.heap.collect(edit trial.objects, :breadth_first)
  theirs = trial.heap.object_of(trial.handles[0]) else panic("a strong handle is never empty")
  Console.print("breadth first, the bookmark is at byte {trial.heap.offset(theirs)}")

  heap.collect(edit roots)
  ours = heap.object_of(bookmark) else panic("a strong handle is never empty")
  Console.print("hot first, it's at byte {heap.offset(ours)}")
}
```
```text
breadth first, the bookmark is at byte 4032
hot first, it's at byte 24
```

A duplicate has the handles that you don't list too. So list each strong one that you may want to release there, or it keeps its object alive for as long as the duplicate lasts.

## The layout and the report
- **Heat** fades only at collections. Each one, in either order, halves it once the layout is chosen.
- An object's **hottest child** goes directly after it, unless it was already placed. Equal heat is settled by field order, even when it's zero, so make your likeliest link the first.
- A **chain** goes from an object to its hottest child, and on to that one's.
- The **front** has each live object that has a heavily used link, the targets of those links, and the hottest child of anything there. The **far end** has everything else, after `hot_bytes`.
- **A link that isn't heavily used never takes the target of a hottest link that is,** whatever the order of roots and fields, unless a ring forces it.
- Otherwise **a shared object goes with the first route that gets to it,** so list a catalog before its indexes, among the roots and among fields. If an index's own links aren't heavily used, a series that nobody has read then stays in one piece, whatever heat lies on the way to either, except that the index can take its hottest child. If they are, the order may not decide. Both limits are below.
- Each sample is a **recorded visit**. It touches the link, the header of the link's object, and the header and bytes of the target. The report counts the distinct lines that the visits since the last collection touch, in the old layout and the new, and leaves freed objects out of both.

### The order of the front
This section and the next three are fine points, which you only need if a layout surprises you.

1. A depth-first search finds the chains. It follows each object's hottest link, and then its other heavily used links, by heat and then by field order. It starts from each object with a heavily used link that nothing else in the front leads to, in the order in which the roots and fields lead to those.
2. A link that isn't heavily used ends its chain if a heavily used link has the same target. Such a link doesn't count as leading there. But if none of those heavily used links is its object's hottest, and the search has already met one, the chain goes on. So a series that also links to its latest episode stays whole.
3. A chain that ends so **waits** if the target isn't placed yet, since the target would have to go next. So does a chain that leads into one that waits. The chains that don't wait come first, in the order in which they were found. Then come those that do, in that order too, except that each is after the one that it waits for.
4. Where hottest links form a **ring,** it's laid out whole, and so can go with only one of the chains that run into it. It goes with **the first heavily used chain that would otherwise be cut by a link that isn't heavily used,** or else with the first chain. The others are cut where they join it.

### The order of the far end
It's the order of a depth-first search from the roots, which goes by field order and right through the front. So a heap with no heat is simply depth first. Heat changes that in just two ways: a hottest child still goes next, with its chain, and an object's children go by heat if none of them has links.

### When the order of roots and fields doesn't decide
Of two heavily used routes, the first placed gets a shared object, and that isn't always the first listed. A heavily used index can take every episode, though it's listed after the catalog, if:
- **It leads to the catalog,** by heavily used links or hottest ones. The search then starts at the index, and comes to the catalog only after the index's hotter links and its earlier ones that are as hot.
- **The link to it is heavily used, and hotter than the same parent's link to the catalog.** Field order only settles equal heat.
- **It leads to where readers start a series,** and the catalog's links aren't heavily used, as when readers come from bookmarks.
- **The links between episodes aren't heavily used.** Those give way to the index's.

No order of roots or fields mends those. Instead, keep the index in weak handles, or read it with `peek`, so that its links never become heavily used. If it only goes first because of its own link to the catalog, it's enough to `peek` at that link, or to get the catalog from your roots.

### What those rules cost
- **The hottest child goes next even at zero heat,** so a whole unread chain can lie between hot objects. Reading just the titles of 2,000 series, each with 39 episodes below its first link, touches 2,250 lines after a hot-first collection and 1,001 after a breadth-first one.
- **A recorded visit is a sampled follow,** so the report misses the lines that only unsampled follows touch. A `sample_interval` of 1 records them all.
- **Of two heavily used routes, the first placed gets a shared object,** even if the other is much hotter. So a heavily used index of episodes that's a root before the catalog takes the episodes out of their series. In one trial a series then took 20 lines and not 16, and at worst every episode is torn from the next.
- **An index can take its hottest child,** if heat puts the index ahead of the catalog. That episode brings its chain, which is usually the rest of its series, so one series is cut once for each such index. Any hottest child's chain is drawn ahead like that, and leaves its other branches where they were. So a sample on the way to the catalog can part the first series' episodes from their subtitles.
- **The far end is depth first from the roots.** So a newest-first index that's a root before the catalog scatters the series that nobody has read, as badly as breadth-first copying would.

An index that's kept in weak handles pays none of the last three.

## Limits
A collection uses several cores if they're free, and no answer depends on how many. It copies within the heap's own memory, and needs spare room for its tables and for what it sets aside. That came to just over half the heap's size when a whole catalog was rearranged, and can pass the heap's size if the objects are tiny or one of them is most of it.

An `Object` from another heap or from before a collection panics if it's used, and so does a field that the object doesn't have. To tell its own, each heap draws a random stamp of 62 bits, on which no other answer depends. A heap can be moved or duplicated, but `copy` is refused, since the copy would share that stamp. One object can have up to 2^29 - 1 links and 2^32 - 1 bytes.

## Speed
These figures are from a virtual machine with four cores, at a quiet time. When its neighbors were busy, they were up to three times as large.

`stet build bench/broadcast.stet -o tmp/broadcast && tmp/broadcast` builds a catalog of 6 million objects in 605 MiB, and then runs ten rounds of browsing, replacing subtitles and collecting. That takes 4.1 s, or 6.9 s on one core, and peaks at 940 MiB.

| | The first round | A later round |
|-|-|-|
| 500,000 readers | 0.5 s | 0.18 s |
| A hot-first collection | 0.3 s | 0.12 s |

bench/main.stet compares the two orders on a similar catalog. Listing a series' 39 episodes takes 1.4 µs after breadth-first copying, and 0.3 µs after hot-first. Sampling adds about 1 ns to a follow.

bench/unusual.stet times tiny heaps and random graphs. Collecting ten objects takes 2 µs. A random graph of 3 million objects takes 0.5 s hot first and 0.1 s breadth first, because its depth-first searches can't be shared among cores. A collection takes longer if nearly every link is heavily used, since one core finds and places the chains. With 2 million small objects that's 0.12 s, where it's 0.03 s with no heat. An object that's larger than about 1/32 of the heap is usually copied twice.

bench/handles.stet holds a million handles on such a catalog. Making one takes about 60 ns, reading one at random 80 ns, and releasing one 150 ns. A million of either kind add up to 0.1 s to a collection of 0.11 s. To tell which strong handles to pass over, one core may have to search all that's alive, and a heap with no strong handles skips that. `empty_handles` looks at every unreleased handle. Duplicating the catalog takes 0.2 s.

### How it gets there
- **A collection plans, and then copies.** The plan is a list of runs of objects that stay neighbors, so a layout that changes little is quick to copy (heap/runs.stet).
- **The searches run on four cores** where the graph fans out, as a catalog does, and give exactly the order of one search (heap/search.stet). They don't load objects that have no links (heap/outline.stet).
- **The copy overwrites the old layout in waves,** on all cores, and sets aside only what's in its way (heap/mover.stet and heap/sweep.stet).
- **`follow` loads ahead** along a chain, or along a recent walk if the objects are still scattered (heap/read_ahead.stet). That makes it about half a nanosecond slower in a heap that fits in the cache.

## The proofs in detail
### Proved
Of a collection, in either order and however its work is divided among cores:
- **Values and sharing are kept.** Each object that the roots or the unreleased strong handles reach has the same bytes and the same links afterward, no two are merged, and each root refers to its own object's new place. So every path from a root reads the same as before.
- **Nothing else is kept.** Only links count toward reaching an object, so samples and weak handles keep nothing alive.
- **Each handle keeps its object.** It refers to that object's new place, so every path from it reads the same as before. A weak one becomes empty exactly when its object is freed, and stays so.
- **A strong handle is passed over** exactly when the roots, or a strong handle that was taken before it, lead to its object.
- Every link's heat is halved, and `live_bytes` and `freed_bytes` are right.
- In the hot-first order, **each object's hottest child lies directly after it,** unless it lies earlier or is the object itself. Of links with **equal heat, the earliest field** counts as the hottest.

Of the other calls:
- `allocate` and `allocate_with` fail exactly when the object wouldn't fit, and then change nothing. Otherwise they add one object with empty links and the right bytes, and every other object stays as it was.
- `set_link` changes that one link, and resets its heat only if the target differs. A write to what `bytes` lends changes only those bytes.
- `swap_links` gives each of its two links the target and the heat that the other had. It changes no other link's target or heat, no object's bytes, no handle and nothing about which follows are sampled, and every current `Object` stays current. It never allocates, and never returns for a field that the object doesn't have.
- `follow` returns what `peek` would, and never allocates. It may add 1 to that link's heat, and changes no other heat, no link's target and no object's bytes.
- A new handle refers to the given object, and differs from every one that the heap made before. `object_of` returns what a handle refers to, and `empty_handles` lists exactly the empty ones, oldest first.
- Making or releasing a handle changes `handle_count` by one, and changes no other handle, no object and nothing about sampling. Allocating, linking, following and writing bytes leave the handles alone.
- A released handle stays released, and `object_of`, `release` and `duplicate` never return for one.
- A duplicate starts with the original's options, objects, offsets, heat and recorded visits, and as many handles, each on the counterpart of its object. The counterparts come in the order asked.
- No link or handle dangles, and a heap keeps the options that it was given.

views.stet defines the terms of these claims, and proved.stet has those about paths. They rest on claims about each stage: that each survivor is planned exactly once (heap/hot_first.stet and heap/breadth_first.stet), that the outline gives a leaf's true size (heap/words.stet), that the forwarding table gives back each new address (heap/forwarding.stet), and that a run is saved before it's overwritten (heap/mover.stet). In that code, `is_sound` names what a claim takes for granted, and the lemmas are in the proofs/ folders.

### Where the proofs stop
- They let a hottest child lie anywhere before its parent, so they alone don't keep a chain together.
- They cover the calls that return. That a collection ends, and that no call panics when it's used rightly, is only tested.
- They suppose that each `Object` was returned by this heap since its last collection, and that each handle is its own. The heap's random stamp enforces that, unless two heaps get the same one, as a duplicate and its original also could. The chance is about one in 2^62 for each collection that they've had. The stamps differ in tests too, with parameters or without, unless you provide a `Random` of your own that gives the same bytes twice.
- They say nothing about time or memory, except that `follow` and `swap_links` never allocate.

### Checked at run time
Every call checks that an `Object` has the heap's stamp, that a handle is the heap's own and unreleased, and that a field exists. Every collection checks that its forwarding table counted as many starts as there are runs, before it overwrites any object. The table's proof relies on that check.

### Only tested
- The rest of the order: which objects go to the front and which to the far end, that a link that isn't heavily used leaves heavily used chains whole, which chain a ring goes with, that an index leaves unread series whole, and where the children other than the hottest lie. So is the breadth-first order, and that the layout is the same on any number of cores.
- That strong handles are taken oldest first, and that weak ones and those that are passed over change neither the layout nor the report.
- The report's `live_objects`, `hot_bytes` and counts of lines, and the room that counting them takes.
- That an empty link has no heat, and that the report counts a visit where it was made, whatever has been swapped since.
- That `follow` takes samples at all, which follows it samples and how often, and that a duplicate goes on to take the same ones.
- That the options have their effects, apart from `capacity`.
- The room that handles take.
- That heaps get different stamps, in tests with parameters too.

### Where the tests are
- locality.tests has examples and misuse of objects and collections. In tests/, layout.tests, sampling.tests, report.tests, swaps.tests and handles.tests have those of their subjects, and the last has duplicates too.
- tests/model.tests checks the order and the report, along with the proved rules, against a plain version (tests/plain.tests) on generated graphs and catalogs, with the work divided as finely as in a large heap. Its steps swap links, make and release handles and duplicate the heap.
- tests/promises.tests checks each of those layouts apart from that version, such as why each heavily used chain was cut and that heat disturbs nothing else in the far end.
- test/broadcast.sh checks a catalog's answers on one core and on four, and test/readme.sh runs this page's programs. test/large.stet collects graphs of millions of objects and swaps millions of links, and test/many_handles.stet holds a million handles.
- slow/limits.stet, which is built and run by hand, collects the largest single objects. A heap of 17 GiB was tried by hand. One near 32 GiB hasn't been, apart from the tables at its highest addresses.
