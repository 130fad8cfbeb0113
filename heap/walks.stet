// What claims say of a depth-first walk that places objects. None of this is compiled.

part proofs/walks

import ./graph { Graph }
import ./marks { Marks }
import ./repeats
import ./words { nowhere }

// Where a walk starts: the objects that were placed before it, and its stack.
pub spec data Walk { heap: Graph, seen: Marks, stack: List<Int> }

pub spec fn top(stack: [Int]) -> Int { stack.last() else nowhere }

pub spec fn Walk.is_placed(self, found: [Int], object: Int) -> Bool {
  @seen.has(object) or found.has(object)
}

// The marks show just what has been placed.
pub spec fn Walk.is_shown_by(self, found: [Int], shown: Marks) -> Bool {
  every at: Int { shown.has(at) == @is_placed(found, at) }
}

// The objects that it found are live, and none was placed twice.
pub spec fn Walk.is_fresh(self, found: [Int]) -> Bool {
  graph.are_distinct(found)
    and every object in found { @heap.is_live(object) and not @seen.has(object) }
}

pub spec fn Walk.has_placed_all(self, found: [Int]) -> Bool {
  every at: Int {
    if @heap.is_live(at) { @is_placed(found, at) }
  }
}

// Each object is followed by its hottest child, unless that was already placed. The top of the
// stack comes first in the same way, and `next` is what will follow the last.
pub spec fn Walk.is_chained(self, found: [Int], next: Int) -> Bool {
  opaque

  decreases found.size

  wanted = if found.last() is some(last) { @heap.hottest_child(last) } else { top(@stack) }
  (wanted == nowhere or wanted == next or @is_placed(found, wanted))
    and (found.size == 0 or @is_chained(found[..found.size - 1], found[found.size - 1]))
}

// The walk has placed `found`, in that order, and has `rest` on its stack.
pub spec fn Walk.has_placed(self, found: [Int], rest: [Int]) -> Bool {
  opaque

  claim if result { @heap.are_live(rest) and @heap.are_live(found) }

  @is_fresh(found) and @heap.are_live(rest) and @is_chained(found, top(rest))
}
