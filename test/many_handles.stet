// Uses a million handles at a time, in the ways that would take quadratic time if a release shifted
// the others, or if each strong handle had a search of its own.

import locality { Handle, Object, ObjectHeap, Order }
import ./support { add_numbered, check, number_of }

const count = 1_000_000

fn number_at(heap: ObjectHeap, handle: Handle) -> Int? {
  number_of(heap, try heap.object_of(handle))
}

// A weak handle on each of a million leaves, half of which are freed, and the same in a duplicate.
fn check_index(order: Order) {
  var heap = ObjectHeap.new()
  var roots = [heap.allocate(links: count, bytes: 0)]
  handles = List.filled_by(count, number => {
    leaf = add_numbered(edit heap, 0, number)
    heap.set_link(roots[0], number, leaf)
    heap.weak_handle(leaf)
  })

  for odd in 1..count by 2 { heap.set_link(roots[0], odd, none) }
  var twin = heap.duplicate(roots, handles)
  heap.collect(edit roots, order)
  check_odd_ones_are_empty(edit heap, handles)
  twin.heap.collect(edit twin.objects, order)
  check_odd_ones_are_empty(edit twin.heap, twin.handles)
}

fn check_odd_ones_are_empty(edit heap: ObjectHeap, handles: [Handle]) {
  empty = heap.empty_handles()
  check(empty == List.filled_by(count / 2, half => handles[2 * half + 1]), "the odd are listed")
  for number, handle in handles {
    expected: Int? = if number % 2 == 0 { number } else { none }
    check(number_at(heap, handle) == expected, "each other handle gives its own number")
  }

  for handle in empty { heap.release(handle) }
  check(heap.handle_count() == count / 2 and heap.empty_handles() == [], "the odd are released")
}

// A strong handle on each object of one chain. If each links to the one before, every handle is a
// root. Otherwise all but the first are passed over.
fn check_chain(order: Order, is_backward: Bool) {
  var heap = ObjectHeap.new(), roots = List<Object>()
  chain = List.filled_by(count, number => add_numbered(edit heap, 1, number))
  for at in 1..count {
    (from, to) = if is_backward { (at, at - 1) } else { (at - 1, at) }
    heap.set_link(chain[from], 0, chain[to])
  }

  handles = chain.map(object => heap.strong_handle(object))
  check(heap.collect(edit roots, order).live_objects == count, "the chain is kept")
  for number, handle in handles {
    check(number_at(heap, handle) == number, "each handle gives its own number")
    check(heap.object_of(handle).map(object => heap.offset(object)) == 24 * number, "oldest first")
    heap.release(handle)
  }

  check(heap.collect(edit roots, order).live_objects == 0, "released handles keep nothing")
}

fn main() {
  for order in Order.all {
    check_index(order)
    for is_backward in [false, true] { check_chain(order, is_backward) }
  }
}
