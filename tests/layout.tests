// Examples of each rule of the layout. helpers.tests explains the sketches.

import random
import ../locality { Options, Report }
import ./site { Site }

fn small_site() -> Site { Site.with_catalog(["A", "B"], 3) }

fn large_site() -> Site {
  Site.with_catalog(List.filled_by(2000, number => "S{number}-"), 39, named: :no_object)
}

fn either_order(one: Text, other: Text) -> List<Text> {
  if each(false, true) { [one, other] } else { [other, one] }
}

fn Site.with_index(take self) -> Site {
  @add("index -> {@newest_first().join(" ")}")
  self
}

// Adds a home that links to the catalog and then the index, and follows the second link.
fn Site.with_home(take self, follows: Int) -> Site {
  @add("home -> catalog index:{follows}")
  self
}

// Adds a list of reviews of these objects. The list's links are heavily used, and theirs aren't.
fn Site.add_reviews(edit self, reviewed: [Text]) {
  for at, name in reviewed { @add("r{at + 1} -> {name}") }
  links = List.filled_by(reviewed.size, at => "r{at + 1}:2")
  @add("list -> {links.join(" ")}")
}

fn Site.with_reviews(take self) -> Site {
  @add_reviews(@newest_first())
  @read_chains(from: 1, times: 10)
  self
}

// The layout after a hot-first collection with just one root.
fn layout_of(sketch: Text, root: Text) -> Text {
  var site = Site.of(sketch)
  site.collect([root])
  site.layout()
}

// ---- The breadth-first order

test "breadth-first copying goes level by level, and frees what no root reaches" {
  var site = Site.of("root -> a b; a -> a1 a2; b -> b1; dropped -> a", named: :every_object)
  report = site.collect(["root"], :breadth_first)
  expect report.live_objects == 6 and report.live_bytes == 136 and report.freed_bytes == 24
  expect site.layout() == "root a b a1 a2 b1"
}

test "a breadth-first collection ignores heat, but halves it and uses up the recorded visits" {
  var site = Site.of("P -> X:1 Y:7", named: :every_object)
  expect site.collect(["P"], :breadth_first).hot_bytes == 0 and site.layout() == "P X Y"
  expect [0, 1].map(field => site.heap.heat(site.object("P"), field)) == [0, 3]

  report = site.collect(["P"])
  expect site.layout() == "P Y X" and report.hot_bytes == 48
  expect report.lines_before == 0 and report.lines_after == 0
}

// ---- The hottest child

test "the hottest child goes next, and equal heat is settled by field order" {
  expect layout_of("parent -> a:2 b:9 c:5", "parent") == "parent b c a"
  expect layout_of("parent -> a:0 b:0 c:1", "parent") == "parent c a b"
  expect layout_of("parent -> a:3 b:7 c:7", "parent") == "parent b c a"
  expect layout_of("parent -> a:4 b:4 c:4", "parent") == "parent a b c"
  expect layout_of("parent -> a:0 b:0 c:0", "parent") == "parent a b c"
}

test "two fields that lead to the same child don't add up their heat" {
  expect layout_of("P -> X:2 Y:3 X:2", "P") == "P Y X"
}

test "if the hottest child was already placed, the next heavily used one takes its turn" {
  expect layout_of("series -> episode:9; episode -> cold series:9 next:2", "series")
    == "series episode next cold"
}

test "a new favorite overtakes an old one as the old samples fade" {
  var site = Site.of("catalog -> classic:40 new")
  for favorite in ["classic", "classic", "classic", "new"] {
    site.follow("catalog", 1, 4)
    site.collect(["catalog"])
    expect site.layout().starts_with("catalog {favorite}")
  }
}

// ---- What the front has, and where its chains start

test "heavily used chains lie together, and seldom used branches go to the far end" {
  var site = Site.of("""
    catalog -> unwatched runner-up:2 first:9
    first -> subtitle:1 second:6; subtitle -> cue
    unwatched -> pilot
    """)

  report = site.collect(["catalog"])
  expect site.layout() == "catalog first second runner-up unwatched pilot subtitle cue"
  expect site.offset("unwatched") == report.hot_bytes
}

test "the threshold decides which links are heavily used" {
  (hot_threshold, layout, hot_bytes) =
    each((2, "R C c B b A a", 120), (3, "R C c A a B b", 80), (4, "R C c A a B b", 0))
  sketch = "R -> A B:2 C:3; A -> a; B -> b; C -> c"
  var site = Site.of(sketch, :every_object, Options { hot_threshold })
  expect site.collect(["R"]).hot_bytes == hot_bytes and site.layout() == layout
}

test "a heavily used chain below a link that was never sampled still goes to the front" {
  expect layout_of("root -> about series; series -> season:5", "root") == "series season root about"
}

test "an index that nobody reads doesn't scatter the heavily used chains that it lists" {
  var site = Site.of("catalog -> a1:9 b1:9; a1 -> a2:9; a2 -> a3:9; b1 -> b2:9; b2 -> b3:9")
  site.add("index -> b3 a3 b2 a2 b1 a1")
  site.collect(either_order("catalog", "index"))
  expect site.layout() == "catalog a1 a2 a3 b1 b2 b3 index"
}

test "a chain that's read both ways starts at its start, wherever an index leads into it" {
  var site = Site.of("e1 -> e2:9; e2 -> e3:9 e1:3; e3 -> e4:9 e2:3; e4 -> e3:3")
  site.add("index -> {each("e2", "e3", "e4")}")
  report = site.collect(["index"])
  expect site.front(report) == "e1 e2 e3 e4"
}

// ---- A link that isn't heavily used leaves heavily used chains whole

test "a shared child goes after the parent that uses it, and not one that only links to it" {
  sketch = "root -> rerun:9 premiere:8; rerun -> subtitle next:4; premiere -> subtitle:4"
  expect layout_of(sketch, "root") == "root rerun next premiere subtitle"
}

test "links that nobody follows don't tear heavily used chains apart" {
  var site = small_site().with_reviews()
  site.collect(either_order("catalog", "list"))
  expect site.layout() == "r5 a1 a2 a3 r6 b1 b2 b3 list r1 r2 r3 r4 catalog A B"
}

test "links that nobody follows part no episodes in a large catalog" {
  var site = large_site().with_reviews()
  site.collect(either_order("catalog", "list"))
  expect site.parted_episodes() == 0 and site.has_together("list r1")
}

test "links that nobody follows tear no chain apart, even if the way to them is the hottest" {
  var site = small_site().with_reviews()
  site.add("home -> catalog:10 list:11")
  for name in ["catalog", "A", "B"] { site.follow_all(name, 10) }
  site.collect(["home"])
  expect site.layout() == "catalog A a1 a2 a3 B b1 b2 b3 home list r1 r2 r3 r4 r5 r6"
}

test "reviews don't take episodes whose subtitles are read more than the next episode is" {
  var site = Site.of("e1 -> s1:11 e2:10; e2 -> s2:11 e3:10; e3 -> s3:11")
  site.add_reviews(["e3", "e2", "e1"])
  site.collect(either_order("e1", "list"))
  expect site.has_together("e1 s1 e2 s2 e3 s3")
}

// Each series is a tree of any shape, all of whose links are heavily used.
test "reviews leave each heavily used series in one piece, whatever they link to" (seed: Int) {
  var rng = random.new(seed), links = Map<Text, Text>()
  all_series = ["a", "b", "c"].map(title => List.filled_by(8, at => "{title}{at}"))
  for names in all_series {
    for at in 1..names.size {
      links.get_or_insert(names[rng.below(at)], "").add(" {names[at]}:{rng.between(2, 5)}")
    }
  }

  var site = Site.of(links.map((name, targets) => "{name} ->{targets}").join(";"))
  site.add("catalog -> a0 b0 c0")
  site.follow_all("catalog", rng.below(4))
  site.add_reviews(List.filled_by(20, _ => all_series[rng.below(3)][rng.below(8)]))
  site.collect(either_order("catalog", "list"))
  for names in all_series {
    expect site.parted(names.sorted_by(name => site.offset(name))) == 0
  }
}

test "a series' own link to its latest episode doesn't part that from the one before" {
  var site = Site.of("A -> a1:9 a3:5; a1 -> a2:3; a2 -> a3")
  report = site.collect(["A"])
  expect site.front(report) == "A a1 a2 a3"
}

test "chains that wait come after those that don't, and each after the one that it waits for" {
  sketch = "a1 -> a2:2; b1 -> b2:2; c1 -> c2:2; d1 -> d2:2; a2 -> b2; b2 -> c2"
  var site = Site.of(sketch, named: :every_object)
  report = site.collect(["a1", "b1", "c1", "d1"])
  expect site.layout() == "c1 c2 d1 d2 b1 b2 a1 a2"
  expect report.hot_bytes == 176 and report.live_bytes == 176
}

// ---- Rings

test "a heavily used ring starts where the roots lead into it, and not at its hottest link" {
  var site = Site.of("H -> c2; c1 -> c2:5; c2 -> c3:2; c3 -> c1:9", named: :every_object)
  expect site.collect(["H"]).hot_bytes == 72 and site.layout() == "c2 c3 c1 H"
}

test "a ring goes with the first heavily used chain that it would cut" {
  var site = Site.of("a1 -> a2:10; a2 -> a3:10; a3 -> b2; b1 -> b2:10; b2 -> b3:10; b3 -> a2")
  site.collect(["a1", "b1"])
  expect site.layout() == "a1 a2 a3 b2 b3 b1"
}

test "a ring cuts no heavily used chain if it can be entered so that it needn't" {
  var site = Site.of("a1 -> a2:10; a2 -> x; x -> b2; b1 -> b2:10; b2 -> x")
  site.collect(either_order("a1", "b1"))
  expect site.layout() == "b1 b2 x a1 a2"
}

// ---- The far end, where an index leaves unread series whole

type IndexHolder = root | handle | home

// Collects with the catalog ahead of the index.
fn Site.collect_with_index(edit self, holder: IndexHolder) -> ignorable Report {
  match holder {
    :root => @collect(["catalog", "index"])
    :handle => {
      _ = @heap.strong_handle(@object("index"))
      @collect(["catalog"])
    }
    :home => {
      @add("home -> catalog index")
      @collect(["home"])
    }
  }
}

test "reading one series doesn't scatter the others" {
  var site = small_site().with_index()
  site.follow("catalog", 0, 2)
  report = site.collect_with_index(each(IndexHolder.all))
  expect site.front(report) == "catalog A a1 a2 a3"
  expect site.has_together("B b1 b2 b3")
}

test "reading one series of a large catalog parts no episodes" {
  var site = large_site().with_index()
  site.follow("catalog", 0, 2)
  site.collect_with_index(each(IndexHolder.all))
  expect site.parted_episodes() == 0
}

const unread_layout: Text = "home catalog A a1 a2 a3 B b1 b2 b3 index"

test "with no heat, the layout is depth first" {
  var site = small_site().with_index().with_home(follows: 0)
  site.collect(["home"])
  expect site.layout() == unread_layout
}

test "a hottest child that's drawn ahead takes only its chain" {
  var site = Site.of("home -> about catalog:1; catalog -> A B; A -> a1; a1 -> a2 s1")
  expect site.collect(["home"]).hot_bytes == 0
  expect site.layout() == "home catalog A a1 a2 about s1 B"
}

test "one sample on the way to an index gives it only its hottest child" {
  var site = small_site().with_index().with_home(follows: 1)
  site.collect(["home"])
  expect site.layout() == "home index a3 catalog A a1 a2 B b1 b2 b3"
}

test "one sample on the way to a large catalog's index parts at most one episode" {
  var site = large_site().with_index().with_home(follows: 1)
  site.collect(["home"])
  expect site.parted_episodes() <= 1
}

test "heat that fades on the way to an index scatters nothing" {
  var site = small_site().with_index().with_home(follows: 2)
  for _ in 0..3 {
    site.collect(["home"])
    expect site.has_together("B b1 b2 b3") and site.has_together("A a1 a2")
  }

  expect site.layout() == unread_layout
}

// The catalog and the index are each some pages below a root. The index lists the episodes in any
// order, or else their reviews, and none of its links is heavily used.
test "an index takes at most one piece of one unread series, whatever the heat" (seed: Int) {
  var rng = random.new(seed), site = Site.with_catalog(["A", "B", "C", "D"], 4)
  var listed = site.newest_first()
  rng.shuffle(edit listed)
  if rng.chance(0.5) {
    for name in listed { site.add("review-{name} -> {name}") }
    listed = listed.map(name => "review-{name}")
  }

  site.add("index -> {listed.join(" ")}")
  for field in 0..listed.size { site.follow("index", field, rng.below(8) / 7) }
  for field in 0..4 { site.follow("catalog", field, rng.below(4)) }
  var tops: List<Text> = ["catalog", "index"]
  for page in 0..rng.below(5) {
    (name, at) = ("page{page}", rng.below(tops.size))
    var children = if rng.chance(0.3) { replace(edit tops, []) } else { [tops.remove(at)] }
    children.insert(rng.below(children.size + 1), "about-{name}")
    site.add("{name} -> {children.join(" ")}")
    for field in 0..children.size { site.follow(name, field, rng.below(5)) }
    tops.insert(min(at, tops.size), name)
  }

  for _ in 0..4 {
    site.collect(tops)
    expect site.chains.sum(chain => site.parted(chain)) <= 1
  }
}

// ---- When the order of roots and fields decides between heavily used routes, and when it doesn't

// Every link of the catalog, the series and the episodes is followed ten times, and the index's
// twice.
fn busy_site() -> Site {
  var site = small_site().with_index()
  site.follow_all("catalog", 10)
  site.read_chains(from: 0, times: 10)
  site.follow_all("index", 2)
  site
}

test "of two heavily used routes, the first placed wins" {
  var site = busy_site()
  site.collect(["catalog", "index"])
  expect site.layout() == "catalog A a1 a2 a3 B b1 b2 b3 index"
}

test "a heavily used index goes first if it has a heavily used link to the catalog" {
  var site = small_site()
  site.add("index -> {site.newest_first().join(" ")} catalog")
  site.follow_all("catalog", 10)
  site.read_chains(from: 0, times: 10)
  is_peeked = each(false, true)
  for field in 0..if is_peeked { 6 } else { 7 } { site.follow("index", field, 2) }
  site.collect(["catalog", "index"])
  expect site.parted_episodes() == if is_peeked { 0 } else { 4 }
}

test "a heavily used index goes first if the link to it is hotter than that to the catalog" {
  follows = each(3, 4)
  var site = busy_site().with_home(follows)
  site.follow("home", 0, 3)
  site.collect(["home"])
  expect site.parted_episodes() == if follows == 3 { 0 } else { 4 }
}

test "a heavily used index goes first if it leads to where readers start a series" {
  var site = small_site().with_index()
  from = each(0, 1)
  site.read_chains(from, times: 10)
  site.follow_all("index", 2)
  site.collect(["catalog", "index"])
  expect site.parted_episodes() == if from == 0 { 0 } else { 4 }
}

test "a heavily used index takes episodes whose own links aren't heavily used" {
  var site = small_site().with_index()
  site.follow_all("catalog", 10)
  site.follow_all("index", 2)
  site.collect(["catalog", "index"])
  expect site.layout() == "index a3 b3 a2 b2 a1 b1 catalog A B"
}
