// Why a search from the roots comes to every live object, however it's shared out.

part of search

// Each root, and each child of what it has searched, has been searched or is on its stack.
spec fn Progress.leads_to_all(self, heap: Graph) -> Bool {
  (every root in heap.roots { @has_met(root) }) and every at: Int {
    if @has_searched(at) {
      every field in 0..heap.memory.links_of(at) {
        heap.child(at, field) == words.nowhere or @has_met(heap.child(at, field))
      }
    }
  }
}

// The object on top of the stack is taken off, and is searched if it hadn't been.
pub proof fn searched(
  heap: Graph,
  start: Progress,
  before: Progress,
  object: Int,
  after: Progress,
) {
  require before.goes_on_from(heap, start), before.stack.last() == object
  require before.stack[..before.stack.size - 1].is_prefix_of(after.stack)
  require every at: Int {
    after.has_searched(at) == (before.has_searched(at) or at == object)
  }

  require before.has_searched(object) or heap.has_children_in(object, after.stack)
  claim after.goes_on_from(heap, start)
}

proof fn goes_on(heap: Graph, first: Progress, second: Progress, third: Progress) {
  require second.goes_on_from(heap, first), third.goes_on_from(heap, second)
  claim third.goes_on_from(heap, first)
}

spec fn is_searched(ends: [Progress], at: Int) -> Bool {
  any end in ends { end.has_searched(at) }
}

// Between them, they have searched the roots, and each child of what they have searched.
spec fn are_complete(heap: Graph, ends: [Progress]) -> Bool {
  (every root in heap.roots { is_searched(ends, root) }) and every at: Int {
    if is_searched(ends, at) {
      every field in 0..heap.memory.links_of(at) {
        heap.child(at, field) == words.nowhere or is_searched(ends, heap.child(at, field))
      }
    }
  }
}

proof fn path_is_searched(heap: Graph, ends: [Progress], object: Int, steps: Int) {
  require heap.memory.is_valid(), are_complete(heap, ends), heap.reaches(object, steps)
  decreases steps
  claim object == words.nowhere or is_searched(ends, object)

  if steps > 0 {
    prove every parent in 0..heap.memory.roles.size {
      if heap.reaches(parent, steps - 1) { parent == words.nowhere or is_searched(ends, parent) }
    } by {
      path_is_searched(heap, ends, parent, steps - 1)
    }
  }
}

proof fn all_is_searched(heap: Graph, ends: [Progress]) {
  require are_complete(heap, ends)
  claim every at: Int {
    if heap.is_live(at) { is_searched(ends, at) }
  } by {
    prove every steps: graph.Steps {
      if heap.reaches(at, steps.count) { at == words.nowhere or is_searched(ends, at) }
    } by {
      path_is_searched(heap, ends, at, steps.count)
    }
  }
}

// The workers have searched the part of the stack that's in the first few shares.
proof fn stack_is_searched(
  heap: Graph,
  search: Progress,
  workers: [Worker],
  shares: [List<Run>],
  count: Int,
) {
  spec ends = workers.map(worker => worker.end)

  require are_done(heap, search, workers, shares), 0 <= count <= shares.size
  decreases count

  claim every at in cut_at(search.stack.size, shares.size, count)..search.stack.size {
    is_searched(ends, search.stack[at])
  }

  if count > 0 {
    stack_is_searched(heap, search, workers, shares, count - 1)
    (number, turn) = ((count - 1) % worker_count, (count - 1) / worker_count)
    prove workers[number].has_finished(heap, true, search, number, shares.size)
    unfold has_covered(heap, search, number, shares.size, workers[number].shares.size, ends[number])
  }
}

proof fn shares_have_all(heap: Graph, search: Progress, workers: [Worker], shares: [List<Run>]) {
  require are_done(heap, search, workers, shares), search.leads_to_all(heap)
  claim search.walk(heap).has_placed_all(runs.all_objects(heap, shares))

  ends = workers.map(worker => worker.end)
  stack_is_searched(heap, search, workers, shares, shares.size)

  // No worker stops short of the children of what it has searched.
  prove every number in 0..worker_count {
    every at: Int {
      (if search.has_searched(at) { ends[number].has_searched(at) })
        and if ends[number].has_searched(at) and not search.has_searched(at) {
          every field in 0..heap.memory.links_of(at) {
            heap.child(at, field) == words.nowhere
              or ends[number].has_searched(heap.child(at, field))
          }
        }
    }
  }

  prove every at: Int {
    if search.has_met(at) { is_searched(ends, at) }
  }

  all_is_searched(heap, ends)
  prove every number in 0..worker_count {
    every at: Int {
      if ends[number].seen.has(at) {
        search.walk(heap).is_placed(runs.all_objects(heap, shares), at)
      }
    }
  } by {
    own = workers[number].shares
    prove workers[number].has_finished(heap, true, search, number, shares.size)
    runs.members_of_all(heap, own, own.size)
    runs.members_of_all(heap, shares, shares.size)
    prove every turn in 0..own.size { own[turn] == shares[number + worker_count * turn] }
  }
}
