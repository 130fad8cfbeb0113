// Collects graphs of millions of objects, in the shapes that would break a collector that recursed
// or took quadratic time.

import locality { Object, ObjectHeap, Options, Order }
import random
import ./support { add_numbered, check, number_of }

const count = 2_000_000

fn child(heap: ObjectHeap, object: Object, field: Int) -> Object {
  heap.peek(object, field) else panic("a link was lost")
}

// One ring through all the objects, in a random order, with garbage between them.
fn check_ring(order: Order) {
  var heap = ObjectHeap.new(), rng = random.new(1), ring = List<Object>()
  for number in 0..count {
    ring.push(add_numbered(edit heap, 1, number))
    _ = heap.allocate(links: 0, bytes: 8)
  }

  rng.shuffle(edit ring)
  numbers = ring.map(object => number_of(heap, object))
  for index, object in ring { heap.set_link(object, 0, ring[(index + 1) % count]) }
  for object in ring { _ = heap.follow(object, 0) }

  var roots = [ring[0]]
  report = heap.collect(edit roots, order)
  check(report.live_objects == count and report.freed_bytes == count * 16, "only garbage is freed")
  check(report.lines_after < report.lines_before, "the visits touch fewer lines")

  var object = roots[0]
  for number in numbers {
    check(number_of(heap, object) == number, "values are kept")
    object = child(heap, object, 0)
  }

  check(object == roots[0], "the ring closes")
}

// One object with a link to each of the others, and many ties in their heat. The links may be
// shuffled by swaps once they're warm.
fn check_fan(is_shuffled: Bool) {
  var heap = ObjectHeap.new(Options { sample_interval: 1 }), rng = random.new(2)
  var roots = [heap.allocate(links: count, bytes: 0)]
  heats = List.filled_by(count, _ => rng.below(4))
  for field, heat in heats {
    leaf = add_numbered(edit heap, 0, field)
    heap.set_link(roots[0], field, leaf)
    for _ in 0..heat { _ = heap.follow(roots[0], field) }
  }

  var numbers = List.filled_by(count, field => field)
  if is_shuffled {
    for field in 1..count {
      other = rng.below(field + 1)
      heap.swap_links(roots[0], field, roots[0], other)
      numbers.swap(field, other)
    }
  }

  heap.collect(edit roots)
  var end = heap.size_of(roots[0])
  for field in numbers.sorted_indexes((a, b) => heats[a] > heats[b]) {
    leaf = child(heap, roots[0], field)
    check(number_of(heap, leaf) == numbers[field], "values are kept")
    check(heap.offset(leaf) == end, "children lie by heat, and then in field order")
    end += heap.size_of(leaf)
  }
}

// Pairs of objects with a heavily used link between them. The second of each has a cold link to the
// second of the next pair, so each pair waits for the next, or else they all close a ring.
fn check_waiting(is_ring: Bool) {
  var heap = ObjectHeap.new(Options { sample_interval: 1 })
  pairs = count / 2
  var roots = List.filled_by(pairs, number => add_numbered(edit heap, 1, number))
  seconds = List.filled_by(pairs, number => add_numbered(edit heap, 1, number))
  for number, first in roots {
    heap.set_link(first, 0, seconds[number])
    for _ in 0..2 { _ = heap.follow(first, 0) }
    if is_ring or number + 1 < pairs {
      heap.set_link(seconds[number], 0, seconds[(number + 1) % pairs])
    }
  }

  check(heap.collect(edit roots).hot_bytes == heap.used_bytes(), "they're all in the front")
  for number, first in roots {
    second = child(heap, first, 0)
    check(number_of(heap, second) == number, "values are kept")
    is_whole = heap.offset(second) == heap.offset(first) + heap.size_of(first)
    check(is_whole == (number == 0 or not is_ring), "only a ring parts a pair, and not the first")
  }
}

fn main() {
  for order in Order.all { check_ring(order) }
  for is_shuffled in [false, true] { check_fan(is_shuffled) }
  for is_ring in [false, true] { check_waiting(is_ring) }
}
