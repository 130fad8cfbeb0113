// A heap whose objects go by name, across collections, so that a test can spell out a layout.

import ../locality { Object, ObjectHeap, Options, Order, Report }
import ./helpers { Named, add_graph, follow_times, heap_that_samples_all }

// It samples every follow. `objects` has those that haven't been freed.
pub type Site {
  pub heap: ObjectHeap,
  named: Named,
  objects: Map<Text, Object> = Map(),

  // If it has a catalog, each series and then its episodes.
  pub readonly chains: List<List<Text>> = [],
}

// helpers.tests explains sketches. Unless `named` is given, the test runs both with bytes in its
// objects and without, since a search tells a leaf in a different way in each.
pub fn Site.of(sketch: Text, named: Named? = none, options: Options = Options {}) -> Site {
  var site = Site {
    heap: heap_that_samples_all(options),
    named: named else each(Named.every_object, :no_object),
  }

  site.add(sketch)
  site
}

// The sketch may link to objects that the site already has.
pub fn Site.add(edit self, sketch: Text) {
  for name, object in add_graph(edit @heap, sketch, @named, @objects) { @objects[name] = object }
}

pub fn Site.object(self, name: Text) -> Object { @objects.get(name) else panic("{name} was freed") }

pub fn Site.follow(edit self, name: Text, field: Int, times: Int) {
  follow_times(edit @heap, @object(name), field, times)
}

pub fn Site.follow_all(edit self, name: Text, times: Int) {
  for field in 0..@heap.link_count(@object(name)) { @follow(name, field, times) }
}

pub fn Site.collect(edit self, root_names: [Text], order: Order = :hot_first) -> ignorable Report {
  var roots = root_names.map(name => @object(name))
  handles = @objects.map((name, object) => (name, @heap.weak_handle(object)))
  report = @heap.collect(edit roots, order)
  @objects.clear()
  for (name, handle) in handles {
    if @heap.object_of(handle) is some(object) { @objects[name] = object }
    @heap.release(handle)
  }

  expect @objects.values().sum(object => @heap.size_of(object)) == @heap.used_bytes()
  report
}

pub fn Site.offset(self, name: Text) -> Int { @heap.offset(@object(name)) }

// All the names, in the order in which their objects lie in memory.
pub fn Site.layout(self) -> Text { @in_order().join(" ") }

// The same, of those that the last collection put in the front.
pub fn Site.front(self, report: Report) -> Text {
  @in_order().filter(name => @offset(name) < report.hot_bytes).join(" ")
}

fn Site.in_order(self) -> List<Text> { @objects.keys().sorted_by(name => @offset(name)) }

// How many of the objects don't lie directly after the one before.
pub fn Site.parted(self, names: [Text]) -> Int {
  ends = names.map(name => @offset(name) + @heap.size_of(@object(name)))
  List.filled_by(names.size - 1, at => @offset(names[at + 1]) != ends[at]).count(is_so => is_so)
}

pub fn Site.has_together(self, names: Text) -> Bool {
  @parted(names.words().map(name => name)) == 0
}

// A catalog links to series such as A, and each starts a chain such as A, a1, a2, a3.
pub fn Site.with_catalog(titles: [Text], episodes: Int, named: Named? = none) -> Site {
  chains = titles.map(title => {
    [title] + List.filled_by(episodes, at => "{title.lower_ascii()}{at + 1}")
  })

  links = chains.flat_map(chain => List.filled_by(episodes, at => "{chain[at]} -> {chain[at + 1]}"))
  var site = Site.of("catalog -> {titles.join(" ")}; {links.join(";")}", named)
  site.chains = chains
  site
}

// The last episode of each series, then the one before, and so on.
pub fn Site.newest_first(self) -> List<Text> {
  weeks = List.filled_by(@chains[0].size - 1, week => @chains.map(chain => chain[week + 1]))
  weeks.reversed().flat_map(names => names)
}

// Follows the links of each chain from this position on, where 0 is the series itself.
pub fn Site.read_chains(edit self, from: Int, times: Int) {
  for chain in copy @chains {
    for name in chain[from..chain.size - 1] { @follow(name, 0, times) }
  }
}

pub fn Site.parted_episodes(self) -> Int { @chains.sum(chain => @parted(chain[1..])) }
