// A plan for a new layout lists the survivors in their new order. Most of them keep the neighbors
// that the last collection gave them, so it lists runs and not single objects.

part proofs/runs

import ./graph { Graph }
import ./words { Address }

// Whole objects that lie side by side, and will stay so. The size is in words.
pub data Run { from: Address, size: u32 }

pub fn Run.between(start: Int, end: Int) -> Run {
  Run { from: Address(start), size: u32(end - start) }
}

pub spec fn objects_between(graph: Graph, start: Int, end: Int) -> [Int] {
  opaque

  decreases end - start
  claim every at in result { start <= at < end and graph.memory.is_object(at) }
  claim every at in start..end {
    if graph.memory.is_object(at) { result.has(at) }
  }

  if end <= start { return [] }
  objects_between(graph, start, end - 1)
    + if graph.memory.is_object(end - 1) { [end - 1] } else { [] }
}

pub spec fn Run.objects(self, graph: Graph) -> [Int] {
  objects_between(graph, @from, @from + @size)
}

// The objects that some runs hold, in order.
pub spec fn objects_in(graph: Graph, runs: [Run]) -> [Int] {
  runs.flat_map(run => run.objects(graph))
}

// The words from `start` up to `end` are those of whole live objects.
pub spec fn is_live_span(graph: Graph, start: Int, end: Int) -> Bool {
  graph.is_live(start)
    and start <= end
    and graph.memory.is_boundary(end)
    and every at in start..end {
      if graph.memory.is_object(at) { graph.is_live(at) }
    }
}

pub spec fn Run.is_live(self, graph: Graph) -> Bool { is_live_span(graph, @from, @from + @size) }

pub spec fn are_live(graph: Graph, runs: [Run]) -> Bool {
  every run in runs { run.is_live(graph) }
}

// A run stops growing once it has `full_size` words, so that the runs can be shared out evenly.
pub type Runs {
  full_size: Int,
  closed: List<Run> = [],
  start: Int = 0,
  end: Int = 0,
  pub readonly graph: ProofOnly<Graph>,
}

// The objects that have been added.
pub spec fn Runs.objects(self) -> [Int] {
  opaque

  objects_in(@graph, @closed) + objects_between(@graph, @start, @end)
}

// They were all live, and were added with their true sizes.
pub spec fn Runs.is_live(self) -> Bool {
  opaque

  are_live(@graph, @closed) and (@start == @end or is_live_span(@graph, @start, @end))
}

pub fn Runs.new(full_size: Int, graph: ProofOnly<Graph>) -> Runs {
  claim identical(result.graph, graph) and result.is_live() and result.objects() == []

  Runs { full_size, graph }
}

// Puts an object next.
pub inline fn Runs.add(edit self, object: Address, size: Int) {
  claim identical(@graph, old @graph)
  claim if (old self).is_live()
      and @graph.is_live(object)
      and size == @graph.memory.size_of(object) {
    @is_live() and @objects() == (old self).objects() + [object]
  }

  proof {
    unfold @is_live()
    unfold @objects()
  }

  if object != @end or @end - @start >= @full_size {
    @close()
    @start = object
  }

  @end = Int(object) + size
  proof if (old self).is_live()
      and @graph.is_live(object)
      and size == @graph.memory.size_of(object) {
    one_object(@graph, object)
    spans_join(@graph, @start, object, @end)
    unfold @is_live()
    unfold @objects()
  }
}

fn Runs.close(edit self) {
  claim identical(self, Runs { ..old self, closed: @closed })
  claim if (old self).is_live() {
    are_live(@graph, @closed) and objects_in(@graph, @closed) == (old self).objects()
  }

  proof {
    unfold @is_live()
    unfold @objects()
  }

  if @end > @start { @closed.push(Run.between(@start, @end)) }
}

pub fn Runs.finish(take self) -> List<Run> {
  claim if @is_live() {
    are_live(@graph, result) and objects_in(@graph, result) == @objects()
  }

  @close()
  take @closed
}
