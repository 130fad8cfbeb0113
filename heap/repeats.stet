// Takes out of a plan the objects that an earlier share of the search had already placed.

import parallel
import ./marks { Marks }
import ./runs { Run }
import ./words { Address, Memory }

// Keeps only the first place of each object. One that has several has to be marked by several of
// the workers.
pub fn remove(edit plan: [List<Run>], take workers: List<Marks>, memory: Memory) {
  if workers.is_empty() { return }
  var repeated = marks.in_several(workers)
  isolated = parallel.map(plan, list => isolate(list, repeated, memory))

  // Only this loop needs the order of the shares. A repeat's run is left in place, but empty.
  for index, (list, suspects) in take isolated {
    plan[index] = list
    for position in suspects {
      edit run = plan[index][position]
      if not repeated.remove(run.from) { run.size = 0 }
    }
  }
}

// Gives each repeated object a run of its own. Returns the runs, and the positions of those ones.
fn isolate(list: [Run], repeated: Marks, memory: Memory) -> (List<Run>, List<Int>) {
  var divided = List<Run>(), suspects = List<Int>()
  divided.reserve(list.size)
  for run in list {
    end = Int(run.from) + run.size
    var start: Int = run.from
    while repeated.first_in(start, end) is some(object) {
      if object > start {
        divided.push(Run { from: Address(start), size: u32(object - start) })
      }

      size = memory.header(object).size()
      suspects.push(divided.size)
      divided.push(Run { from: object, size: u32(size) })
      start = Int(object) + size
    }

    if end > start {
      divided.push(Run { from: Address(start), size: u32(end - start) })
    }
  }

  (divided, suspects)
}
