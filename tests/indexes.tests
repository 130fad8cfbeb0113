// What indexes and reviews do to the layout of a catalog. The numbered cases are the owner's.

import random
import ../locality { Handle, Object, ObjectHeap, Options }

// A heap that samples every follow. Its objects go by name, through weak handles. A catalog links
// to series such as A, and each starts a chain such as A, a1, a2, a3.
type Site { heap: ObjectHeap, names: Map<Text, Handle> = Map(), chains: List<List<Text>> = [] }

fn Site.new() -> Site {
  Site { heap: ObjectHeap.new(Options { sample_interval: 1 }) }
}

fn Site.object(self, name: Str) -> Object {
  @heap.object_of(@names[name]) else panic("{name} was freed")
}

fn Site.add(edit self, name: Str, children: [Text] = []) {
  object = @heap.allocate(children.size, 0)
  for field, child in children { @heap.set_link(object, field, @object(child)) }
  @names[name] = @heap.weak_handle(object)
}

fn Site.with_catalog(titles: [Text], episodes: Int) -> Site {
  var site = Site.new()
  for title in titles {
    chain = [title] + List.filled_by(episodes, at => "{title.lower_ascii()}{at + 1}")
    for at, name in reverse chain { site.add(name, chain[at + 1..].first_items(1)) }
    site.chains.push(chain)
  }

  site.add("catalog", titles)
  site
}

fn Site.newest_first(self) -> List<Text> {
  weeks = List.filled_by(@chains[0].size - 1, week => @chains.map(chain => chain[week + 1]))
  weeks.reversed().flat_map(names => names)
}

fn small_site() -> Site { Site.with_catalog(["A", "B"], 3) }

fn large_site() -> Site {
  Site.with_catalog(List.filled_by(2000, number => "S{number}-"), 39)
}

fn Site.with_index(take self) -> Site {
  @add("index", @newest_first())
  self
}

fn Site.follow(edit self, name: Str, field: Int, times: Int) {
  for _ in 0..times { _ = @heap.follow(@object(name), field) }
}

// Returns the names in the front.
fn Site.collect(edit self, root_names: [Text]) -> ignorable Text {
  var roots = root_names.map(name => @object(name))
  hot_bytes = @heap.collect(edit roots).hot_bytes
  @in_order().filter(name => @offset(name) < hot_bytes).join(" ")
}

fn Site.offset(self, name: Str) -> Int { @heap.offset(@object(name)) }
fn Site.in_order(self) -> List<Text> { @names.keys().sorted_by(name => @offset(name)) }
fn Site.layout(self) -> Text { @in_order().join(" ") }

// How many of the objects don't lie directly after the one before.
fn Site.parted(self, names: [Text]) -> Int {
  ends = names.map(name => @offset(name) + @heap.size_of(@object(name)))
  List.filled_by(names.size - 1, at => @offset(names[at + 1]) != ends[at]).count(is_so => is_so)
}

fn Site.has_together(self, names: Str) -> Bool { @parted(names.words().map(name => name)) == 0 }
fn Site.parted_episodes(self) -> Int { @chains.sum(chain => @parted(chain[1..])) }

type IndexHolder = root | handle | home

// Collects with the catalog ahead of the index, and returns the front.
fn Site.collect_with_index(edit self, holder: IndexHolder) -> ignorable Text {
  match holder {
    :root => @collect(["catalog", "index"])
    :handle => {
      _ = @heap.strong_handle(@object("index"))
      @collect(["catalog"])
    }
    :home => {
      @add("home", ["catalog", "index"])
      @collect(["home"])
    }
  }
}

test "case 4: reading one series doesn't scatter the others" {
  var site = small_site().with_index()
  site.follow("catalog", 0, 2)
  expect site.collect_with_index(each(IndexHolder.all)) == "catalog A a1 a2 a3"
  expect site.has_together("B b1 b2 b3")
}

test "case 4, in the large catalog" {
  var site = large_site().with_index()
  site.follow("catalog", 0, 2)
  site.collect_with_index(each(IndexHolder.all))
  expect site.parted_episodes() == 0
}

// Adds a home that links to the catalog and then the index, and follows the second link.
fn Site.with_home(take self, follows: Int) -> Site {
  @add("home", ["catalog", "index"])
  @follow("home", 1, follows)
  self
}

const unread_layout: Text = "home catalog A a1 a2 a3 B b1 b2 b3 index"

test "case 5: with no heat, the layout is depth first" {
  var site = small_site().with_index().with_home(follows: 0)
  site.collect(["home"])
  expect site.layout() == unread_layout
}

test "case 5: one sample on the way to an index gives it only its hottest child" {
  var site = small_site().with_index().with_home(follows: 1)
  site.collect(["home"])
  expect site.layout() == "home index a3 catalog A a1 a2 B b1 b2 b3"
}

test "case 5, in the large catalog" {
  var site = large_site().with_index().with_home(follows: 1)
  site.collect(["home"])
  expect site.parted_episodes() <= 1
}

test "case 6: heat that fades on the way to an index scatters nothing" {
  var site = small_site().with_index().with_home(follows: 2)
  for _ in 0..3 {
    site.collect(["home"])
    expect site.has_together("B b1 b2 b3") and site.has_together("A a1 a2")
  }

  expect site.layout() == unread_layout
}

// The catalog and the index are each some pages below a root. The index lists the episodes in any
// order, or else their reviews, and none of its links is heavily used.
test "an index takes at most one piece of one unread series, whatever the heat" (seed: Int) {
  var rng = random.new(seed), site = Site.with_catalog(["A", "B", "C", "D"], 4)
  var listed = site.newest_first()
  rng.shuffle(edit listed)
  if rng.chance(0.5) {
    for name in listed { site.add("review-{name}", [name]) }
    listed = listed.map(name => "review-{name}")
  }

  site.add("index", listed)
  for field in 0..listed.size { site.follow("index", field, rng.below(8) / 7) }
  for field in 0..4 { site.follow("catalog", field, rng.below(4)) }
  var tops: List<Text> = ["catalog", "index"]
  for page in 0..rng.below(5) {
    (name, at) = ("page{page}", rng.below(tops.size))
    site.add("about-{name}")
    var children = if rng.chance(0.3) { replace(edit tops, []) } else { [tops.remove(at)] }
    children.insert(rng.below(children.size + 1), "about-{name}")
    site.add(name, children)
    for field in 0..children.size { site.follow(name, field, rng.below(5)) }
    tops.insert(min(at, tops.size), name)
  }

  for _ in 0..4 {
    site.collect(tops)
    expect site.chains.sum(chain => site.parted(chain)) <= 1
  }
}
