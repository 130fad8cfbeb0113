// A plan for a new layout lists the survivors in their new order. Most of them keep the neighbors
// that the last collection gave them, so it lists runs and not single objects.

part proofs/runs

import ./graph { Graph }
import ./words { Address }

// Whole objects that lie side by side, and will stay so. The size is in words.
pub data Run { from: Address, size: u32 }

pub fn Run.between(start: Int, end: Int) -> Run {
  Run { from: Address(start), size: u32(end - start) }
}

pub spec fn objects_between(heap: Graph, start: Int, end: Int) -> [Int] {
  opaque

  decreases end - start
  claim every at in result { start <= at < end and heap.memory.is_object(at) }
  claim every at in start..end {
    if heap.memory.is_object(at) { result.has(at) }
  }

  if end <= start { return [] }
  objects_between(heap, start, end - 1)
    + if heap.memory.is_object(end - 1) { [end - 1] } else { [] }
}

pub spec fn Run.objects(self, heap: Graph) -> [Int] { objects_between(heap, @from, @from + @size) }

// The objects that some runs hold, in order.
pub spec fn objects_in(heap: Graph, runs: [Run]) -> [Int] {
  runs.flat_map(run => run.objects(heap))
}

// The words from `start` up to `end` are those of whole live objects.
pub spec fn is_live_span(heap: Graph, start: Int, end: Int) -> Bool {
  heap.is_live(start) and start <= end and heap.memory.is_boundary(end) and every at in start..end {
    if heap.memory.is_object(at) { heap.is_live(at) }
  }
}

pub spec fn Run.is_live(self, heap: Graph) -> Bool { is_live_span(heap, @from, @from + @size) }

pub spec fn are_live(heap: Graph, runs: [Run]) -> Bool {
  every run in runs { run.is_live(heap) }
}

// The same two, of several lists that are laid end to end.
pub spec fn all_objects(heap: Graph, lists: [List<Run>]) -> [Int] {
  lists.flat_map(runs => objects_in(heap, runs))
}

pub spec fn are_all_live(heap: Graph, lists: [List<Run>]) -> Bool {
  every runs in lists { are_live(heap, runs) }
}

// A run stops growing once it has `full_size` words, so that the runs can be shared out evenly.
pub type Runs {
  full_size: Int,
  closed: List<Run> = [],
  start: Int = 0,
  end: Int = 0,
  pub readonly heap: ProofOnly<Graph>,
}

// The objects that have been added.
pub spec fn Runs.objects(self) -> [Int] {
  opaque

  objects_in(@heap, @closed) + objects_between(@heap, @start, @end)
}

// They were all live, and were added with their true sizes.
pub spec fn Runs.is_live(self) -> Bool {
  opaque

  are_live(@heap, @closed) and (@start == @end or is_live_span(@heap, @start, @end))
}

pub fn Runs.new(full_size: Int, heap: ProofOnly<Graph>) -> Runs {
  claim identical(result.heap, heap) and result.is_live() and result.objects() == []

  Runs { full_size, heap }
}

// Puts an object next.
pub inline fn Runs.add(edit self, object: Address, size: Int) {
  claim identical(@heap, old @heap)
  claim if (old self).is_live() and @heap.is_live(object) and size == @heap.memory.size_of(object) {
    @is_live() and @objects() == (old self).objects() + [object]
  }

  if object != @end or @end - @start >= @full_size {
    @close()
    @start = object
  }

  @end = Int(object) + size
  proof if (old self).is_live() and @heap.is_live(object) and size == @heap.memory.size_of(object) {
    one_object(@heap, object)
    spans_join(@heap, @start, object, @end)
  }
}

fn Runs.close(edit self) {
  claim identical(self, Runs { ..old self, closed: @closed })
  claim if (old self).is_live() {
    are_live(@heap, @closed) and objects_in(@heap, @closed) == (old self).objects()
  }

  if @end > @start { @closed.push(Run.between(@start, @end)) }
}

pub fn Runs.finish(take self) -> List<Run> {
  claim if @is_live() {
    are_live(@heap, result) and objects_in(@heap, result) == @objects()
  }

  @close()
  take @closed
}
