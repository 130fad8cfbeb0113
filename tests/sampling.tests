// What a program sees of samples and heat.

import ../locality { ObjectHeap, Options }
import ./helpers { add, add_graph, heap_that_samples_all }
import ./site { Site }

test "following heats a link, but peeking doesn't, and an empty link stays cold" {
  var heap = heap_that_samples_all()
  graph = add_graph(edit heap, "parent -> child child -")
  (parent, child) = (graph["parent"], graph["child"])
  expect heap.follow(parent, 0) == child and heap.peek(parent, 1) == child
  expect heap.follow(parent, 2) is none
  expect [0, 1, 2].map(field => heap.heat(parent, field)) == [1, 0, 0]
}

test "neither peeking nor following an empty link counts toward the next sample" {
  var heap = ObjectHeap.new()
  parent = add(edit heap, "parent -> child -")
  var twin = heap.duplicate([parent])
  twin_parent = twin.objects[0]
  for _ in 0..3000 {
    _ = heap.follow(parent, 0)
    _ = twin.heap.follow(twin_parent, 1)
    _ = twin.heap.peek(twin_parent, 0)
    _ = twin.heap.follow(twin_parent, 0)
    expect twin.heap.heat(twin_parent, 0) == heap.heat(parent, 0)
    expect twin.heap.heat(twin_parent, 1) == 0
  }

  expect heap.heat(parent, 0) > 0
}

test "each collection halves the heat, down to nothing" {
  var heap = heap_that_samples_all()
  var roots = [add(edit heap, "parent -> child:11")]
  for heat in [5, 2, 1, 0, 0] {
    heap.collect(edit roots)
    expect heap.heat(roots[0], 0) == heat
  }
}

test "a link loses its heat only if it's given another target" {
  var heap = heap_that_samples_all()
  parent = add(edit heap, "parent -> child:3")
  heap.set_link(parent, 0, heap.peek(parent, 0))
  expect heap.heat(parent, 0) == 3
  heap.set_link(parent, 0, parent)
  expect heap.heat(parent, 0) == 0
}

test "samples keep nothing alive" {
  var site = Site.of("catalog -> series:50; series -> season:50")
  site.heap.set_link(site.object("catalog"), 0, none)
  site.collect(["catalog"])
  expect site.layout() == "catalog"
}

test "fields that are followed in turn each get their share of the samples" {
  var heap = ObjectHeap.new(Options { sample_interval: 8, seed: each(0..3) })
  fields = each(2, 8, 15)
  parent = add(edit heap, "parent ->" + " child".repeat(fields))
  for _ in 0..4000 {
    for field in 0..fields { _ = heap.follow(parent, field) }
  }

  // 500 are expected, with a standard deviation of about 21.
  for field in 0..fields { expect 420 <= heap.heat(parent, field) <= 580 }
}

// The heat of a link after each of many follows.
fn heats_with_seed(seed: Int) -> List<Int> {
  var heap = ObjectHeap.new(Options { sample_interval: 8, seed })
  parent = add(edit heap, "parent -> child")
  List.filled_by(200, _ => {
    _ = heap.follow(parent, 0)
    heap.heat(parent, 0)
  })
}

test "the seed chooses the samples, and the heap's random stamp doesn't" {
  expect heats_with_seed(1) == heats_with_seed(1)
  expect heats_with_seed(1) != heats_with_seed(2)
}
