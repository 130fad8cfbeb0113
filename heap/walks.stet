// What claims say of a depth-first walk that places objects. None of this is compiled.

part proofs/walks

import ./graph { Graph }
import ./marks { Marks }
import ./repeats
import ./words { nowhere }

// Where a walk starts: the objects that were placed before it, and its stack.
pub spec data Walk { heap: Graph, seen: Marks, stack: List<Int> }

pub spec fn top(stack: [Int]) -> Int { stack.last() else nowhere }

pub spec fn Walk.is_placed(self, found: [Int], object: Int) -> Bool {
  @seen.has(object) or found.has(object)
}

// The marks show just what has been placed.
pub spec fn Walk.is_shown_by(self, found: [Int], shown: Marks) -> Bool {
  every at: Int { shown.has(at) == @is_placed(found, at) }
}

// The objects that it found are live, and none was placed twice.
pub spec fn Walk.is_fresh(self, found: [Int]) -> Bool {
  graph.are_distinct(found)
    and every object in found { @heap.is_live(object) and not @seen.has(object) }
}

// Whatever these objects lead to is placed, or else is waiting.
pub spec fn Walk.loses_no_child(self, found: [Int], waiting: [Int]) -> Bool {
  every object in found {
    every field in 0..@heap.memory.links_of(object) {
      child = @heap.child(object, field)
      child == nowhere or @is_placed(found, child) or waiting.has(child)
    }
  }
}

// Each object is followed by its hottest child, unless that was already placed. The top of the
// stack comes first in the same way, and `next` is what will follow the last.
pub spec fn Walk.is_chained(self, found: [Int], next: Int) -> Bool {
  opaque

  decreases found.size

  wanted = if found.last() is some(last) { @heap.hottest_child(last) } else { top(@stack) }
  (wanted == nowhere or wanted == next or @is_placed(found, wanted))
    and (found.size == 0 or @is_chained(found[..found.size - 1], found[found.size - 1]))
}

// The walk has placed `found`, in that order. It has `rest` on its stack, and has set `aside`
// aside.
pub spec fn Walk.has_placed(self, found: [Int], rest: [Int], aside: [Int]) -> Bool {
  opaque

  claim if result {
    @heap.are_live(rest) and @heap.are_live(aside) and @heap.are_live(found)
  }

  @is_fresh(found)
    and @heap.are_live(rest)
    and @heap.are_live(aside)
    and (every object in @stack { @is_placed(found, object) or rest.has(object) })
    and @loses_no_child(found, rest + aside)
    and @is_chained(found, top(rest))
}
