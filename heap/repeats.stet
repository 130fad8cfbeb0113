// Takes out of a plan the objects that an earlier share of the search had already placed.

import parallel
import ./marks { Marks }
import ./runs { Run }
import ./words { Address, Memory }

// Keeps only the first place of each object. One that has several has to be marked by several of
// the workers.
pub fn remove(edit plan: [List<Run>], take workers: List<Marks>, memory: Memory) {
  if workers.is_empty() { return }
  var repeated = marks.in_several(workers)
  var suspects = List.filled_by(plan.size, _ => List<Int>())
  parallel.each_index(plan.size, index => {
    suspects[index] = isolate(edit plan[index], repeated, memory)
  })

  // Only this loop needs the order of the shares. A repeat's run is left in place, but empty.
  for index, positions in suspects {
    for position in positions {
      edit run = plan[index][position]
      if not repeated.remove(run.from) { run.size = 0 }
    }
  }
}

// How many runs ahead the marks start to load.
const lookahead = 8

// Gives each repeated object a run of its own, and returns the positions of those runs.
fn isolate(edit list: List<Run>, repeated: Marks, memory: Memory) -> List<Int> {
  var divided = List<Run>(), suspects = List<Int>()
  divided.reserve(list.size + list.size / 8)
  for index, run in list {
    if list.get(index + lookahead) is some(later) { repeated.prefetch(later.from) }
    end = Int(run.from) + run.size
    var start: Int = run.from
    while repeated.first_in(start, end) is some(object) {
      if object > start { divided.push(Run.between(start, object)) }
      start = Int(object) + (memory.leaf_size(object) else memory.header(object).size())
      suspects.push(divided.size)
      divided.push(Run.between(object, start))
    }

    if end > start { divided.push(Run.between(start, end)) }
  }

  list = divided
  suspects
}
