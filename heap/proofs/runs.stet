// How the objects in runs are split and joined.

part of runs

pub proof fn spans_join(graph: Graph, start: Int, middle: Int, end: Int) {
  require start <= middle <= end
  decreases end - middle
  claim objects_between(graph, start, end)
    == objects_between(graph, start, middle) + objects_between(graph, middle, end)

  unfold objects_between(graph, start, end)
  unfold objects_between(graph, middle, end)
  if middle < end { spans_join(graph, start, middle, end - 1) }
}

pub proof fn one_object(graph: Graph, object: Int) {
  spec end = object + graph.memory.size_of(object)

  require graph.is_live(object)

  claim objects_between(graph, object, end) == [object] and is_live_span(graph, object, end)

  words.object_facts(graph.memory, object)
  spans_join(graph, object, object + 1, end)
  unfold objects_between(graph, object, object + 1) 2
  rest = objects_between(graph, object + 1, end)
  if rest.size > 0 { prove graph.memory.is_object(rest[0]) }
}

pub proof fn objects_are_live(graph: Graph, runs: [Run]) {
  require are_live(graph, runs)
  claim graph.are_live(objects_in(graph, runs))
}
