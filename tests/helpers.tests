// What the example tests share.

import tasks
import ../locality { Object, ObjectHeap, Options }

pub fn panics(action: fn()) -> Bool {
  tasks.isolated(action) catch tasks.StopReport(_) { return true }
  false
}

pub fn heap_that_samples_all(options: Options = Options {}) -> ObjectHeap {
  ObjectHeap.new(Options { ..options, sample_interval: 1 })
}

// Which of a graph's objects have their names as their bytes. The others have no bytes.
pub type Named = leaves | every_object | no_object

// Adds the objects in a sketch such as "P -> X:3 - Y; X -> P", and returns them by name. There P
// has a link to X that's followed three times, an empty link, and a link to the leaf Y, and X links
// back to P. A name in `known` stands for that object.
pub fn add_graph(
  edit heap: ObjectHeap,
  sketch: Text,
  named: Named = :leaves,
  known: Map<Text, Object> = Map(),
) -> Map<Text, Object> {
  var links_of = Map<Text, List<SketchedLink>>(), added = Map<Text, Object>()
  for part in sketch.replace("\n", ";").split(';') {
    (name, rest) = part.cut_text("->")
    links = (rest else "").words().map(word => SketchedLink.new(word))
    links_of[name.trim()] = links
    for target in links.filter_map(link => link.target) {
      if not known.has(target) and not links_of.has(target) { links_of[target] = [] }
    }
  }

  // They're added last first, so that they don't start out in the order that a test expects.
  for name in reverse links_of.keys() {
    count = links_of[name].size
    has_bytes = named == :every_object or (named == :leaves and count == 0)
    added[name] = heap.allocate_with(count, if has_bytes { name } else { "" })
  }

  for name, links in links_of {
    for field, link in links {
      target = link.target.map(child => added.get(child) else known[child])
      heap.set_link(added[name], field, target)
      follow_times(edit heap, added[name], field, link.follows)
    }
  }

  added
}

data SketchedLink { target: Text?, follows: Int }

fn SketchedLink.new(word: Str) -> SketchedLink {
  (target, count) = word.cut(':')
  follows = (count else "0").to_int() else panic("{word} has no number after its colon")
  SketchedLink { target: if target == "-" { none } else { target }, follows }
}

// Adds a sketch's objects, and returns the first.
pub fn add(edit heap: ObjectHeap, sketch: Text) -> Object {
  add_graph(edit heap, sketch)[sketch.cut(' ').0]
}

pub fn follow_times(edit heap: ObjectHeap, object: Object, field: Int, times: Int) {
  for _ in 0..times { _ = heap.follow(object, field) }
}

pub fn child(heap: ObjectHeap, object: Object, field: Int) -> Object {
  heap.peek(object, field) else panic("the link is empty")
}

test "a sketch gives the links, the follows and the bytes" {
  var heap = heap_that_samples_all()
  graph = add_graph(edit heap, "P -> X:3 - Y; X -> P")
  expect [0, 1, 2].map(field => heap.peek(graph["P"], field)) == [graph["X"], none, graph["Y"]]
  expect [0, 1, 2].map(field => heap.heat(graph["P"], field)) == [3, 0, 0]
  expect child(heap, graph["X"], 0) == graph["P"]
  expect ["P", "X", "Y"].map(name => heap.bytes(graph[name]).utf8_lossy()) == ["", "", "Y"]
}
