// Why emptying the runs of repeated objects leaves just each object's first place.

part of repeats

// The runs at the positions are each one repeated object, and the others have no such object.
spec fn is_isolated(heap: Graph, list: [Run], repeated: Marks, positions: [Int]) -> Bool {
  runs.are_live(heap, list)
    and graph.are_distinct(positions)
    and (every at in positions {
      0 <= at < list.size
        and repeated.has(list[at].from)
        and list[at].objects(heap) == [Int(list[at].from)]
    })
    and every at in 0..list.size {
      positions.has(at) or every object in list[at].objects(heap) { not repeated.has(object) }
    }
}

spec fn is_division(
  heap: Graph,
  whole: [Run],
  divided: [Run],
  repeated: Marks,
  positions: [Int],
) -> Bool {
  is_isolated(heap, divided, repeated, positions)
    and runs.objects_in(heap, divided) == runs.objects_in(heap, whole)
}

proof fn unmarked_span(
  heap: Graph,
  list: [Run],
  repeated: Marks,
  positions: [Int],
  run: Run,
  start: Int,
  end: Int,
) {
  require is_isolated(heap, list, repeated, positions), run.is_live(heap)
  require run.from <= start < end <= run.from + run.size,
    heap.memory.is_boundary(start),
    heap.memory.is_boundary(end)
  require every at in start..end { not repeated.has(at) }
  claim end <= words.nowhere
  claim is_isolated(
    heap,
    list + [Run { from: u32(start), size: u32(end - start) }],
    repeated,
    positions,
  )
}

spec fn have_different_starts(list: [Run], positions: [Int]) -> Bool {
  (every at in positions { 0 <= at < list.size }) and every j in 0..positions.size {
    every i in 0..j { list[positions[i]].from != list[positions[j]].from }
  }
}

spec fn has_dropped(
  before: [Run],
  after: [Run],
  positions: [Int],
  unmet: Marks,
  left: Marks,
) -> Bool {
  after.size == before.size
    and (every at in positions { 0 <= at < before.size })
    and (every at in 0..before.size {
      after[at]
        == if positions.has(at) and not unmet.has(before[at].from) {
          Run { ..before[at], size: 0 }
        } else {
          before[at]
        }
    })
    and every object: Int {
      left.has(object)
        == (unmet.has(object) and every at in positions { before[at].from != object })
    }
}

// These shares are done, and `unmet` has the repeated objects that weren't in them.
spec fn has_kept_firsts(
  heap: Graph,
  before: [List<Run>],
  after: [List<Run>],
  repeated: Marks,
  unmet: Marks,
) -> Bool {
  met = runs.all_objects(heap, before)
  runs.are_all_live(heap, after)
    and runs.all_objects(heap, after) == firsts(met)
    and every at: Int { unmet.has(at) == (repeated.has(at) and not met.has(at)) }
}

proof fn repeats_are_marked(
  heap: Graph,
  shares: [List<Run>],
  workers: [Marks],
  repeated: Marks,
  index: Int,
) {
  require are_marked(heap, shares, workers), 0 <= index < shares.size
  require every at: Int {
    repeated.has(at) == (workers.count(worker => worker.has(at)) >= 2)
  }

  claim every object in runs.objects_in(heap, shares[index]) {
    if runs.all_objects(heap, shares[..index]).has(object) { repeated.has(object) }
  }

  runs.members_of_all(heap, shares, index)
}

spec fn without(objects: [Int], met: [Int]) -> [Int] {
  objects.filter(object => not met.has(object))
}

proof fn firsts_of_joined(met: [Int], more: [Int]) {
  require graph.are_distinct(more)
  decreases more.size
  claim firsts(met + more) == firsts(met) + without(more, met)

  if more.last() is some(last) {
    earlier = more[..more.size - 1]
    firsts_of_joined(met, earlier)
  }
}

proof fn runs_without(heap: Graph, before: [Run], after: [Run], met: [Int]) {
  require after.size == before.size
  require every at in 0..before.size {
    after[at].objects(heap) == without(before[at].objects(heap), met)
  }

  decreases before.size
  claim runs.objects_in(heap, after) == without(runs.objects_in(heap, before), met)

  if before.size > 0 {
    last = before.size - 1
    runs_without(heap, before[..last], after[..last], met)
  }
}

proof fn starts_differ(heap: Graph, list: [Run], repeated: Marks, positions: [Int]) {
  require is_isolated(heap, list, repeated, positions),
    graph.are_distinct(runs.objects_in(heap, list))
  claim have_different_starts(list, positions)

  prove every j in 0..positions.size {
    every i in 0..j { list[positions[i]].from != list[positions[j]].from }
  } by {
    runs.runs_are_apart(
      heap,
      list,
      min(positions[i], positions[j]),
      max(positions[i], positions[j]),
      list[positions[i]].from,
    )
  }
}

// The share `whole` was divided, and then its repeats were dropped, which left `kept`.
proof fn one_more_share(
  heap: Graph,
  before: [List<Run>],
  after: [List<Run>],
  whole: [Run],
  divided: [Run],
  kept: [Run],
  positions: [Int],
  repeated: Marks,
  unmet: Marks,
  left: Marks,
) {
  spec (met, objects) = (runs.all_objects(heap, before), runs.objects_in(heap, whole))

  require has_kept_firsts(heap, before, after, repeated, unmet)
  require is_division(heap, whole, divided, repeated, positions), graph.are_distinct(objects)
  require every object in objects {
    if met.has(object) { repeated.has(object) }
  }

  require if have_different_starts(divided, positions) {
    has_dropped(divided, kept, positions, unmet, left)
  }

  claim has_kept_firsts(heap, before + [whole], after + [kept], repeated, left)

  starts_differ(heap, divided, repeated, positions)
  runs.members_of(heap, divided)
  prove every at in 0..divided.size {
    kept[at].objects(heap) == without(divided[at].objects(heap), met)
  } by {
    if not positions.has(at) {
      filter_all(divided[at].objects(heap), object => not met.has(object))
    }
  }

  runs_without(heap, divided, kept, met)
  firsts_of_joined(met, objects)
  prove every at in 0..kept.size { kept[at].is_live(heap) }
  prove every object: Int {
    if repeated.has(object) {
      objects.has(object) == any at in positions { divided[at].from == object }
    }
  }
}
