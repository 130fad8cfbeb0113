// How the objects in runs are split and joined.

part of runs

pub proof fn spans_join(heap: Graph, start: Int, middle: Int, end: Int) {
  require start <= middle <= end
  decreases end - middle
  claim objects_between(heap, start, end)
    == objects_between(heap, start, middle) + objects_between(heap, middle, end)

  if middle < end { spans_join(heap, start, middle, end - 1) }
}

pub proof fn one_object(heap: Graph, object: Int) {
  spec end = object + heap.memory.size_of(object)

  require heap.is_live(object)

  claim objects_between(heap, object, end) == [object] and is_live_span(heap, object, end)

  words.object_facts(heap.memory, object)
  spans_join(heap, object, object + 1, end)
  rest = objects_between(heap, object + 1, end)
  if rest.size > 0 { prove heap.memory.is_object(rest[0]) }
}

pub proof fn all_objects_are_live(heap: Graph, lists: [List<Run>]) {
  require are_all_live(heap, lists)
  claim heap.are_live(all_objects(heap, lists))

  prove every runs in lists { heap.are_live(objects_in(heap, runs)) }
}

pub proof fn objects_are_addresses(heap: Graph, runs: [Run]) {
  claim every object in objects_in(heap, runs) { 0 <= object < 1 << 33 }
}

pub proof fn members_of(heap: Graph, runs: [Run]) {
  claim every object in objects_in(heap, runs) {
    any at in 0..runs.size { runs[at].objects(heap).has(object) }
  }

  claim every at in 0..runs.size {
    every object in runs[at].objects(heap) { objects_in(heap, runs).has(object) }
  }
}

pub proof fn members_of_all(heap: Graph, lists: [List<Run>], count: Int) {
  require 0 <= count <= lists.size

  spec all = all_objects(heap, lists[..count])
  claim every object in all {
    any at in 0..count { objects_in(heap, lists[at]).has(object) }
  }

  claim every at in 0..count {
    every object in objects_in(heap, lists[at]) { all.has(object) }
  }
}

// If no object is listed twice, then none is in two runs.
pub proof fn runs_are_apart(heap: Graph, runs: [Run], earlier: Int, later: Int, object: Int) {
  require 0 <= earlier < later < runs.size, graph.are_distinct(objects_in(heap, runs))
  claim not (runs[earlier].objects(heap).has(object) and runs[later].objects(heap).has(object))

  (front, back) = (runs[..later], runs[later..])
  prove objects_in(heap, runs) == objects_in(heap, front) + objects_in(heap, back)
}
