// Times what the catalog's load doesn't: tiny heaps, and graphs with no order to find in them.

import locality { Object, ObjectHeap, Order }
import random
import ./timing { micros }

fn main() {
  for count in [10, 5000, 3_000_000] { time_graph(count) }
}

// Each object has three links, to any others.
fn time_graph(count: Size) {
  var heap = ObjectHeap.new(), rng = random.new(1)
  objects = List.filled_by(count, _ => heap.allocate(links: 3, bytes: rng.below(64)))
  for object in objects {
    for field in 0..3 { heap.set_link(object, field, rng.choice(objects)) }
  }

  var roots = [objects[0]], total = 0
  var fields = List.filled_by(300_000, _ => rng.below(3))
  tries = 3 + 300_000 / count
  Console.print("{count} objects")
  for order in Order.all {
    var walking = Int.max_value(), collecting = Int.max_value()
    for attempt in 0..tries {
      if attempt < 30 {
        walking = min(walking, micros(() => { total += walk(edit heap, roots[0], fields) }))
        rng.shuffle(edit fields)
      }

      collecting =
        min(collecting, micros(() => { total += heap.collect(edit roots, order).lines_after }))
    }

    follow = (F64(walking) * 1000.0 / F64(fields.size)).to_fixed(1)
    Console.print("  {order.name}: {follow} ns a follow, {collecting} us a collection, sum {total}")
  }
}

fn walk(edit heap: ObjectHeap, start: Object, fields: [Int]) -> Int {
  var object = start, total = 0
  for field in fields {
    object = heap.follow(object, field) else panic("every link was set")
    total += heap.bytes(object).size
  }

  total
}
