// Takes out of a plan the objects that an earlier share of the search had already placed.

part proofs/repeats

import parallel
import ./graph { Graph }
import ./marks { Marks }
import ./runs { Run }
import ./words { Address, Memory }

// The list with only the first place of each object.
pub spec fn firsts(objects: [Int]) -> [Int] {
  opaque

  decreases objects.size
  claim graph.are_distinct(result)
  claim (every object in result { objects.has(object) })
    and every object in objects { result.has(object) }

  last = objects.last() else return []
  earlier = objects[..objects.size - 1]
  firsts(earlier) + if earlier.has(last) { [] } else { [last] }
}

// No share has an object twice, and one that's in two shares is marked by two of the workers.
pub spec fn are_marked(heap: Graph, shares: [List<Run>], workers: [Marks]) -> Bool {
  (workers.size > 0 or shares.size == 0)
    and (every share in shares { graph.are_distinct(runs.objects_in(heap, share)) })
    and (every worker in workers { marks_objects(heap, worker) })
    and every later in 0..shares.size {
      every earlier in 0..later {
        every object in runs.objects_in(heap, shares[earlier]) {
          if runs.objects_in(heap, shares[later]).has(object) {
            workers.count(worker => worker.has(object)) >= 2
          }
        }
      }
    }
}

pub spec fn marks_objects(heap: Graph, marked: Marks) -> Bool {
  every at: Int {
    if marked.has(at) { heap.memory.is_object(at) }
  }
}

// Keeps only the first place of each object.
pub fn remove(edit plan: [List<Run>], workers: [Marks], memory: Memory, heap: ProofOnly<Graph>) {
  spec is_sound = identical(heap.memory, memory)
    and runs.are_all_live(heap, old plan)
    and are_marked(heap, old plan, workers)
  claim if is_sound {
    runs.are_all_live(heap, plan)
      and runs.all_objects(heap, plan) == firsts(runs.all_objects(heap, old plan))
  }

  if workers.is_empty() { return }
  var repeated = marks.in_several(workers)
  spec several = repeated
  prove if is_sound { marks_objects(heap, several) }
  var suspects = List.filled_by(plan.size, _ => List<Int>())
  parallel.each_index(plan.size, index => {
    suspects[index] = isolate(edit plan[index], repeated, memory, heap)
  })

  // Only this loop needs the order of the shares.
  spec divided = plan
  for index, positions in suspects {
    invariant if is_sound {
      has_kept_firsts(heap, (old plan)[..index], plan[..index], several, repeated)
    }

    spec (before, unmet) = (plan, repeated)
    drop_repeats(edit plan[index], positions, edit repeated)
    proof if is_sound {
      repeats_are_marked(heap, old plan, workers, several, index)
      one_more_share(
        heap,
        (old plan)[..index],
        before[..index],
        (old plan)[index],
        divided[index],
        plan[index],
        positions,
        several,
        unmet,
        repeated,
      )
    }
  }
}

// Empties the run at each of the positions unless it's marked, and takes its mark away if it is.
inline fn drop_repeats(edit list: [Run], positions: [Int], edit unmet: Marks) {
  claim if have_different_starts(old list, positions) {
    has_dropped(old list, list, positions, old unmet, unmet)
  }

  for position in positions {
    edit run = list[position]
    if not unmet.remove(run.from) { run.size = 0 }
  }
}

// How many runs ahead the marks start to load.
const lookahead = 8

// Gives each repeated object a run of its own, and returns the positions of those runs.
fn isolate(
  edit list: List<Run>,
  repeated: Marks,
  memory: Memory,
  heap: ProofOnly<Graph>,
) -> List<Int> {
  spec is_sound = identical(heap.memory, memory)
    and runs.are_live(heap, old list)
    and marks_objects(heap, repeated)
  claim if is_sound { is_division(heap, old list, list, repeated, result) }

  var divided = List<Run>(), suspects = List<Int>()
  divided.reserve(list.size + list.size / 8)
  for index, run in list {
    invariant if is_sound {
      is_isolated(heap, divided, repeated, suspects)
        and runs.objects_in(heap, divided) == runs.objects_in(heap, list[..index])
    }

    if list.get(index + lookahead) is some(later) { repeated.prefetch(later.from) }
    end = Int(run.from) + run.size
    var start: Int = run.from
    while repeated.first_in(start, end) is some(object) {
      invariant if is_sound {
        is_isolated(heap, divided, repeated, suspects)
          and run.from <= start <= end
          and memory.is_boundary(start)
          and runs.objects_in(heap, divided)
            == runs.objects_in(heap, list[..index]) + runs.objects_between(heap, run.from, start)
      }

      proof if is_sound {
        runs.spans_join(heap, run.from, start, object)
        runs.spans_join(heap, run.from, object, object + memory.size_of(object))
        runs.one_object(heap, object)
        words.ends_by(memory, object, end)
        if object > start {
          unmarked_span(heap, divided, repeated, suspects, run, start, object)
        }
      }

      if object > start { divided.push(Run.between(start, object)) }
      prove if is_sound {
        is_isolated(heap, divided, repeated, suspects)
          and runs.objects_in(heap, divided)
            == runs.objects_in(heap, list[..index]) + runs.objects_between(heap, run.from, object)
      }

      start = Int(object) + (memory.leaf_size(object) else memory.header(object).size())
      suspects.push(divided.size)
      divided.push(Run.between(object, start))
    }

    proof if is_sound {
      prove run.is_live(heap)
      runs.spans_join(heap, run.from, start, end)
      if end > start {
        unmarked_span(heap, divided, repeated, suspects, run, start, end)
      }
    }

    if end > start { divided.push(Run.between(start, end)) }
  }

  list = divided
  suspects
}
