// Scatters a catalog by breadth-first copying, and then lets each day's readers shape it. On the
// fourth day their taste changes.

import locality { ObjectHeap }
import ./catalog

const series_count = 500
const readers_per_day = 5000

fn main() {
  var heap = ObjectHeap.new()
  var roots = [catalog.build(edit heap, series_count)]
  start = heap.collect(edit roots, :breadth_first)
  Console.print(
    "{start.live_objects} objects in {start.live_bytes / 1024} KiB, copied breadth first"
  )
  Console.print("day  taste  lines before  lines after  hot KiB")

  for day in 1..=6 {
    taste = if day < 4 { 1 } else { 2 }
    for reader in catalog.readers(readers_per_day, series_count, taste, seed: day) {
      _ = catalog.browse(edit heap, roots[0], reader)
    }

    report = heap.collect(edit roots)
    columns = [
      (day, 3),
      (taste, 5),
      (report.lines_before, 12),
      (report.lines_after, 11),
      (report.hot_bytes / 1024, 7),
    ]

    Console.print(columns.map(((number, width)) => "{number}".pad_start(width)).join("  "))
  }
}
