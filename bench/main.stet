// Times collecting, browsing and sampling on a large catalog, in both orders.

import locality { Object, ObjectHeap, Order }
import ../demo/catalog { Reader }

const reader_count = 200_000
const tries = 5

fn main() -> u8 {
  series_count = match Env.args() {
    [] => 50_000
    [text] if text.to_int() is some(count) and count >= 1 => count
    else => {
      Log.line("usage: bench [SERIES]")
      return 2
    }
  }

  var heap = ObjectHeap.new()
  var roots = [catalog.build(edit heap, series_count)]
  for round, order in [Order.breadth_first, :breadth_first, :hot_first, :hot_first, :hot_first] {
    start = Clock.monotonic()
    report = heap.collect(edit roots, order)
    elapsed = Clock.monotonic() - start
    megabytes = report.live_bytes >> 20
    Console.print("{order.name}: {report.live_objects} objects, {megabytes} MiB, {elapsed.ms()} ms")
    Console.print("  lines: {report.lines_before} before, {report.lines_after} after")

    // Each round has new readers, so that a layout isn't timed on the visits that shaped it.
    readers = catalog.readers(reader_count, series_count, taste: 1, seed: round)
    var sampled = Int.max_value(), unsampled = Int.max_value()
    for _ in 0..tries {
      unsampled = min(unsampled, time(readers, reader => peek_through(edit heap, roots[0], reader)))
      sampled = min(sampled, time(readers, reader => catalog.browse(edit heap, roots[0], reader)))
    }

    Console.print("  a reader: {sampled} ns, or {unsampled} ns without sampling")
  }

  0
}

fn peek_through(edit heap: ObjectHeap, root: Object, reader: Reader) -> Int {
  catalog.browse_by(edit heap, root, reader, (edit space, from, field) => space.peek(from, field))
}

// Returns the nanoseconds that a reader takes.
fn time(readers: [Reader], browse: fn(Reader) -> Int) -> Int {
  start = Clock.monotonic()
  minutes = readers.sum(reader => browse(reader))
  elapsed = Clock.monotonic() - start
  if minutes == 0 { panic("the readers found no episodes") }
  elapsed.micros() * 1000 / readers.size
}
