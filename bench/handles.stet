// Times a million handles of each kind on a large catalog, and what they add to a collection.

import locality { Duplicate, Handle, Object, ObjectHeap }
import random
import ../demo/catalog
import ./timing { micros }

const series_count = 50_000
const count = 1_000_000

fn main() {
  var heap = ObjectHeap.new(), rng = random.new(1)
  var roots = [catalog.build(edit heap, series_count)]
  report = heap.collect(edit roots)
  Console.print("{report.live_objects} objects, {report.live_bytes >> 20} MiB")
  Console.print("no handles: {collection_time(edit heap, edit roots)} ms a collection")
  for is_strong in [false, true] {
    var twin = time_duplicate(heap, roots)
    objects = List.filled_by(count, _ => wander(twin.heap, twin.objects[0], edit rng))
    time_handles(edit twin, objects, is_strong, edit rng)
  }
}

fn time_duplicate(heap: ObjectHeap, roots: [Object]) -> Duplicate {
  start = Clock.monotonic()
  twin = heap.duplicate(roots)
  Console.print("duplicating: {(Clock.monotonic() - start).ms()} ms")
  twin
}

fn time_handles(edit twin: Duplicate, objects: [Object], is_strong: Bool, edit rng: random.Rng) {
  var handles = List<Handle>(), found = 0
  making = micros(() => {
    handles = objects.map(object => {
      if is_strong { twin.heap.strong_handle(object) } else { twin.heap.weak_handle(object) }
    })
  })

  collecting = collection_time(edit twin.heap, edit twin.objects)
  rng.shuffle(edit handles)
  reading = micros(() => {
    found = handles.count(one => twin.heap.object_of(one) is not none)
  })

  releasing = micros(() => {
    for handle in handles { twin.heap.release(handle) }
  })

  times = [making, reading, releasing].map(time => time * 1000 / count)
  Console.print("{found} {if is_strong { "strong" } else { "weak" }}: {collecting} ms a collection")
  Console.print("  {times[0]} ns to make, {times[1]} to read, {times[2]} to release")
}

// An object that's a few random links below the catalog.
fn wander(heap: ObjectHeap, root: Object, edit rng: random.Rng) -> Object {
  var object = root
  for _ in 0..rng.between(1, 8) {
    if heap.link_count(object) == 0 { break }
    object = heap.peek(object, rng.below(heap.link_count(object))) else break
  }

  object
}

// The best of three, in milliseconds.
fn collection_time(edit heap: ObjectHeap, edit roots: [Object]) -> Int {
  var best = Int.max_value()
  for _ in 0..3 {
    best = min(best, micros(() => { heap.collect(edit roots) }))
  }

  best / 1000
}
