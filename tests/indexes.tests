// What indexes and reviews do to the layout of a catalog. The numbered cases are the owner's.

import random
import ../locality { Handle, Object, ObjectHeap, Options }

// A heap that samples every follow. Its objects go by name, through weak handles. A catalog links
// to series such as A, and each starts a chain such as A, a1, a2, a3.
type Site { heap: ObjectHeap, names: Map<Text, Handle> = Map(), chains: List<List<Text>> = [] }

fn Site.new() -> Site {
  Site { heap: ObjectHeap.new(Options { sample_interval: 1 }) }
}

fn Site.object(self, name: Str) -> Object {
  @heap.object_of(@names[name]) else panic("{name} was freed")
}

fn Site.add(edit self, name: Str, children: [Text] = []) {
  object = @heap.allocate(children.size, 0)
  for field, child in children { @heap.set_link(object, field, @object(child)) }
  @names[name] = @heap.weak_handle(object)
}

fn Site.with_catalog(titles: [Text], episodes: Int) -> Site {
  var site = Site.new()
  for title in titles {
    chain = [title] + List.filled_by(episodes, at => "{title.lower_ascii()}{at + 1}")
    for at, name in reverse chain { site.add(name, chain[at + 1..].first_items(1)) }
    site.chains.push(chain)
  }

  site.add("catalog", titles)
  site
}

fn Site.newest_first(self) -> List<Text> {
  weeks = List.filled_by(@chains[0].size - 1, week => @chains.map(chain => chain[week + 1]))
  weeks.reversed().flat_map(names => names)
}

fn small_site() -> Site { Site.with_catalog(["A", "B"], 3) }

fn large_site() -> Site {
  Site.with_catalog(List.filled_by(2000, number => "S{number}-"), 39)
}

fn Site.with_index(take self) -> Site {
  @add("index", @newest_first())
  self
}

fn Site.follow(edit self, name: Str, field: Int, times: Int) {
  for _ in 0..times { _ = @heap.follow(@object(name), field) }
}

// Returns the names in the front.
fn Site.collect(edit self, root_names: [Text]) -> ignorable Text {
  var roots = root_names.map(name => @object(name))
  hot_bytes = @heap.collect(edit roots).hot_bytes
  @in_order().filter(name => @offset(name) < hot_bytes).join(" ")
}

fn Site.offset(self, name: Str) -> Int { @heap.offset(@object(name)) }
fn Site.in_order(self) -> List<Text> { @names.keys().sorted_by(name => @offset(name)) }
fn Site.layout(self) -> Text { @in_order().join(" ") }

// How many of the objects don't lie directly after the one before.
fn Site.parted(self, names: [Text]) -> Int {
  ends = names.map(name => @offset(name) + @heap.size_of(@object(name)))
  List.filled_by(names.size - 1, at => @offset(names[at + 1]) != ends[at]).count(is_so => is_so)
}

fn Site.has_together(self, names: Str) -> Bool { @parted(names.words().map(name => name)) == 0 }
fn Site.parted_episodes(self) -> Int { @chains.sum(chain => @parted(chain[1..])) }

// Follows the links of each chain from this position on, where 0 is the series itself.
fn Site.read_chains(edit self, from: Int, times: Int) {
  for chain in copy @chains {
    for name in chain[from..chain.size - 1] { @follow(name, 0, times) }
  }
}

fn Site.follow_all(edit self, name: Str, times: Int) {
  for field in 0..@heap.link_count(@object(name)) { @follow(name, field, times) }
}

// Adds a list of reviews of these objects. The list's links are heavily used, and theirs aren't.
fn Site.add_reviews(edit self, reviewed: [Text]) {
  for at, name in reviewed { @add("r{at + 1}", [name]) }
  @add("list", List.filled_by(reviewed.size, at => "r{at + 1}"))
  @follow_all("list", 2)
}

fn Site.with_reviews(take self) -> Site {
  @add_reviews(@newest_first())
  @read_chains(from: 1, times: 10)
  self
}

fn either_order(one: Text, other: Text) -> List<Text> {
  if each(false, true) { [one, other] } else { [other, one] }
}

test "case 1: links that nobody follows don't tear heavily used chains apart" {
  var site = small_site().with_reviews()
  site.collect(either_order("catalog", "list"))
  expect site.layout() == "r5 a1 a2 a3 r6 b1 b2 b3 list r1 r2 r3 r4 catalog A B"
}

test "case 1, in the large catalog" {
  var site = large_site().with_reviews()
  site.collect(either_order("catalog", "list"))
  expect site.parted_episodes() == 0 and site.has_together("list r1")
}

test "case 2: nor do they if the way to them is the hottest" {
  var site = small_site().with_reviews()
  site.add("home", ["catalog", "list"])
  site.follow("home", 0, 10)
  site.follow("home", 1, 11)
  for name in ["catalog", "A", "B"] { site.follow_all(name, 10) }
  site.collect(["home"])
  expect site.layout() == "catalog A a1 a2 a3 B b1 b2 b3 home list r1 r2 r3 r4 r5 r6"
}

// Adds objects with as many links as are listed for them, and follows each link that many times.
fn Site.of_links(links: [(Text, Text, Int)]) -> Site {
  var site = Site.new(), fields = Map<Text, Int>()
  for name in Set.of(links.flat_map(((from, to, _)) => [from, to])) {
    site.names[name] = site.heap.weak_handle(site.heap.allocate(links.count(l => l.0 == name), 0))
  }

  for (from, to, times) in links {
    field = fields.get(from) else 0
    site.heap.set_link(site.object(from), field, site.object(to))
    site.follow(from, field, times)
    fields[from] = field + 1
  }

  site
}

test "case 3: a ring goes with the first heavily used chain that it would cut" {
  var site = Site.of_links([
    ("a1", "a2", 10),
    ("a2", "a3", 10),
    ("a3", "b2", 0),
    ("b1", "b2", 10),
    ("b2", "b3", 10),
    ("b3", "a2", 0),
  ])

  site.collect(["a1", "b1"])
  expect site.layout() == "a1 a2 a3 b2 b3 b1"
}

test "a ring cuts no heavily used chain if it can be entered so that it needn't" {
  var site = Site.of_links([
    ("a1", "a2", 10),
    ("a2", "x", 0),
    ("x", "b2", 0),
    ("b1", "b2", 10),
    ("b2", "x", 0),
  ])

  site.collect(either_order("a1", "b1"))
  expect site.layout() == "b1 b2 x a1 a2"
}

test "a chain that's read both ways starts at its start, wherever an index leads into it" {
  var site = Site.of_links([
    ("index", each("e2", "e3", "e4"), 0),
    ("e1", "e2", 9),
    ("e2", "e3", 9),
    ("e3", "e4", 9),
    ("e2", "e1", 3),
    ("e3", "e2", 3),
    ("e4", "e3", 3),
  ])

  expect site.collect(["index"]) == "e1 e2 e3 e4"
}

test "reviews don't take episodes whose subtitles are read more than the next episode is" {
  var site = Site.of_links([
    ("e1", "s1", 11),
    ("e1", "e2", 10),
    ("e2", "s2", 11),
    ("e2", "e3", 10),
    ("e3", "s3", 11),
  ])

  site.add_reviews(["e3", "e2", "e1"])
  site.collect(either_order("e1", "list"))
  expect site.has_together("e1 s1 e2 s2 e3 s3")
}

test "a series' own link to its latest episode doesn't part that from the one before" {
  var site = Site.of_links([("A", "a1", 9), ("A", "a3", 5), ("a1", "a2", 3), ("a2", "a3", 0)])
  expect site.collect(["A"]) == "A a1 a2 a3"
}

type IndexHolder = root | handle | home

// Collects with the catalog ahead of the index, and returns the front.
fn Site.collect_with_index(edit self, holder: IndexHolder) -> ignorable Text {
  match holder {
    :root => @collect(["catalog", "index"])
    :handle => {
      _ = @heap.strong_handle(@object("index"))
      @collect(["catalog"])
    }
    :home => {
      @add("home", ["catalog", "index"])
      @collect(["home"])
    }
  }
}

test "case 4: reading one series doesn't scatter the others" {
  var site = small_site().with_index()
  site.follow("catalog", 0, 2)
  expect site.collect_with_index(each(IndexHolder.all)) == "catalog A a1 a2 a3"
  expect site.has_together("B b1 b2 b3")
}

test "case 4, in the large catalog" {
  var site = large_site().with_index()
  site.follow("catalog", 0, 2)
  site.collect_with_index(each(IndexHolder.all))
  expect site.parted_episodes() == 0
}

// Adds a home that links to the catalog and then the index, and follows the second link.
fn Site.with_home(take self, follows: Int) -> Site {
  @add("home", ["catalog", "index"])
  @follow("home", 1, follows)
  self
}

const unread_layout: Text = "home catalog A a1 a2 a3 B b1 b2 b3 index"

test "case 5: with no heat, the layout is depth first" {
  var site = small_site().with_index().with_home(follows: 0)
  site.collect(["home"])
  expect site.layout() == unread_layout
}

test "case 5: one sample on the way to an index gives it only its hottest child" {
  var site = small_site().with_index().with_home(follows: 1)
  site.collect(["home"])
  expect site.layout() == "home index a3 catalog A a1 a2 B b1 b2 b3"
}

test "case 5, in the large catalog" {
  var site = large_site().with_index().with_home(follows: 1)
  site.collect(["home"])
  expect site.parted_episodes() <= 1
}

test "case 6: heat that fades on the way to an index scatters nothing" {
  var site = small_site().with_index().with_home(follows: 2)
  for _ in 0..3 {
    site.collect(["home"])
    expect site.has_together("B b1 b2 b3") and site.has_together("A a1 a2")
  }

  expect site.layout() == unread_layout
}

// Every link of the catalog, the series and the episodes is followed ten times, and the index's
// twice.
fn busy_site() -> Site {
  var site = small_site().with_index()
  site.follow_all("catalog", 10)
  site.read_chains(from: 0, times: 10)
  site.follow_all("index", 2)
  site
}

test "case 7: of two heavily used routes, the first placed wins" {
  var site = busy_site()
  site.collect(["catalog", "index"])
  expect site.layout() == "catalog A a1 a2 a3 B b1 b2 b3 index"
}

// README.md lists these under "When the order of roots and fields doesn't decide".
test "a heavily used index goes first if it has a heavily used link to the catalog" {
  var site = small_site()
  site.add("index", site.newest_first() + ["catalog"])
  site.follow_all("catalog", 10)
  site.read_chains(from: 0, times: 10)
  is_peeked = each(false, true)
  for field in 0..if is_peeked { 6 } else { 7 } { site.follow("index", field, 2) }
  site.collect(["catalog", "index"])
  expect site.parted_episodes() == if is_peeked { 0 } else { 4 }
}

test "a heavily used index goes first if the link to it is hotter than that to the catalog" {
  follows = each(3, 4)
  var site = busy_site().with_home(follows)
  site.follow("home", 0, 3)
  site.collect(["home"])
  expect site.parted_episodes() == if follows == 3 { 0 } else { 4 }
}

test "a heavily used index goes first if it leads to where readers start a series" {
  var site = small_site().with_index()
  from = each(0, 1)
  site.read_chains(from, times: 10)
  site.follow_all("index", 2)
  site.collect(["catalog", "index"])
  expect site.parted_episodes() == if from == 0 { 0 } else { 4 }
}

test "a heavily used index takes episodes whose own links aren't heavily used" {
  var site = small_site().with_index()
  site.follow_all("catalog", 10)
  site.follow_all("index", 2)
  site.collect(["catalog", "index"])
  expect site.layout() == "index a3 b3 a2 b2 a1 b1 catalog A B"
}

// The catalog and the index are each some pages below a root. The index lists the episodes in any
// order, or else their reviews, and none of its links is heavily used.
test "an index takes at most one piece of one unread series, whatever the heat" (seed: Int) {
  var rng = random.new(seed), site = Site.with_catalog(["A", "B", "C", "D"], 4)
  var listed = site.newest_first()
  rng.shuffle(edit listed)
  if rng.chance(0.5) {
    for name in listed { site.add("review-{name}", [name]) }
    listed = listed.map(name => "review-{name}")
  }

  site.add("index", listed)
  for field in 0..listed.size { site.follow("index", field, rng.below(8) / 7) }
  for field in 0..4 { site.follow("catalog", field, rng.below(4)) }
  var tops: List<Text> = ["catalog", "index"]
  for page in 0..rng.below(5) {
    (name, at) = ("page{page}", rng.below(tops.size))
    site.add("about-{name}")
    var children = if rng.chance(0.3) { replace(edit tops, []) } else { [tops.remove(at)] }
    children.insert(rng.below(children.size + 1), "about-{name}")
    site.add(name, children)
    for field in 0..children.size { site.follow(name, field, rng.below(5)) }
    tops.insert(min(at, tops.size), name)
  }

  for _ in 0..4 {
    site.collect(tops)
    expect site.chains.sum(chain => site.parted(chain)) <= 1
  }
}

// Each series is a tree of any shape, all of whose links are heavily used.
test "reviews leave each heavily used series in one piece, whatever they link to" (seed: Int) {
  var rng = random.new(seed), links = List<(Text, Text, Int)>()
  all_series = ["a", "b", "c"].map(title => List.filled_by(8, at => "{title}{at}"))
  for names in all_series {
    for at in 1..names.size {
      links.push((names[rng.below(at)], names[at], rng.between(2, 5)))
    }
  }

  var site = Site.of_links(links)
  site.add("catalog", all_series.map(names => names[0]))
  site.follow_all("catalog", rng.below(4))
  site.add_reviews(List.filled_by(20, _ => all_series[rng.below(3)][rng.below(8)]))
  site.collect(either_order("catalog", "list"))
  for names in all_series {
    expect site.parted(names.sorted_by(name => site.offset(name))) == 0
  }
}
