// Why each step of a walk keeps its claims true.

part of walks

// Once a chain has ended, the walk may go on with any objects.
pub proof fn restarted(walk: Walk, found: [Int], next: [Int]) {
  require walk.has_placed(found, []), walk.heap.are_live(next)
  claim walk.has_placed(found, next)
}

// The object on top was already placed, so the walk may go on with any others.
pub proof fn skipped(walk: Walk, found: [Int], rest: [Int], object: Int, next: [Int]) {
  require walk.has_placed(found, rest + [object]), walk.is_placed(found, object)
  require walk.heap.are_live(next)
  claim walk.has_placed(found, next)
}

// What had to go next is nothing, is already placed, or is on top of the other objects too.
pub proof fn handed_over(walk: Walk, found: [Int], rest: [Int], next: [Int]) {
  require walk.has_placed(found, rest), walk.heap.are_live(next)
  require top(rest) == nowhere or walk.is_placed(found, top(rest)) or top(rest) == top(next)
  claim walk.has_placed(found, next)
}

// The object on top is placed, and its hottest child is on top of what comes next.
pub proof fn placed(walk: Walk, found: [Int], rest: [Int], object: Int, next: [Int]) {
  spec hottest = walk.heap.hottest_child(object)

  require walk.has_placed(found, rest + [object]), not walk.is_placed(found, object)
  require walk.heap.are_live(next), hottest == nowhere or hottest == top(next)

  claim walk.has_placed(found + [object], next)
}

// One chain goes on where another stops.
pub proof fn chains_join(first: Walk, found: [Int], second: Walk, more: [Int], next: Int) {
  require identical(second.heap, first.heap)
  require every at: Int {
    if second.seen.has(at) { first.is_placed(found, at) }
  }

  require first.is_chained(found, top(second.stack)), second.is_chained(more, next)
  decreases more.size
  claim first.is_chained(found + more, next)

  if more.last() is some(last) {
    earlier = more[..more.size - 1]
    chains_join(first, found, second, earlier, last)
  }
}

// One walk goes on where another stops.
pub proof fn joined(first: Walk, found: [Int], second: Walk, more: [Int], rest: [Int]) {
  require identical(second.heap, first.heap), first.is_shown_by(found, second.seen)
  require first.has_placed(found, second.stack), second.has_placed(more, rest)
  claim first.has_placed(found + more, rest)

  chains_join(first, found, second, more, top(rest))
  prove every object in found { second.seen.has(object) }
}

// Dropping all but each object's first place doesn't break a chain.
pub proof fn firsts_are_chained(walk: Walk, found: [Int], next: Int) {
  require walk.is_chained(found, next)
  decreases found.size
  claim walk.is_chained(repeats.firsts(found), next)

  if found.last() is some(last) {
    earlier = found[..found.size - 1]
    firsts_are_chained(walk, earlier, last)
  }
}

proof fn chain_has_prefix(walk: Walk, found: [Int], next: Int, size: Int) {
  require walk.is_chained(found, next), 0 <= size <= found.size
  decreases found.size
  claim walk.is_chained(found[..size], found.get(size) else next)

  if size < found.size {
    chain_has_prefix(walk, found[..found.size - 1], found[found.size - 1], size)
  }
}

// The front's walk, and then one that leaves out nothing that's live, place all the survivors.
pub proof fn make_a_layout(front: Walk, found: [Int], far_end: Walk, more: [Int]) {
  spec heap = front.heap

  require heap.is_valid(), identical(far_end.heap, heap), every at: Int { not front.seen.has(at) }
  require front.has_placed(found, []), front.is_shown_by(found, far_end.seen)
  require far_end.has_placed(more, []), far_end.has_placed_all(more), heap.are_live(far_end.stack)

  claim heap.has_survivors(found + more) and heap.has_hottest_next(found + more)

  joined(front, found, far_end, more, [])
  all = found + more
  graph.roots_are_live(heap)
  prove every object in all {
    every field in 0..heap.memory.links_of(object) {
      heap.child(object, field) == nowhere or all.has(heap.child(object, field))
    }
  } by {
    graph.child_is_live(heap, object, field)
  }

  prove every at in 0..all.size {
    child = heap.hottest_child(all[at])
    child == nowhere or all[..at + 1].has(child) or all.get(at + 1) == child
  } by {
    chain_has_prefix(front, all, nowhere, at + 1)
  }
}
