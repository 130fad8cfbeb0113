// Scatters a catalog by breadth-first copying, and then lets each day's readers shape it. On the
// fourth day their taste changes. A second heap gets the same readers, and stays breadth first.

import locality { Object, ObjectHeap, Order, Report }
import ./catalog { Reader }

const series_count = 500
const readers_per_day = 5000

type Site { heap: ObjectHeap, roots: [Object; 1], order: Order }

fn Site.new(order: Order) -> Site {
  var heap = ObjectHeap.new()
  var roots = [catalog.build(edit heap, series_count)]
  heap.collect(edit roots, :breadth_first)
  Site { heap, roots, order }
}

// Serves a day's readers, and then collects.
fn Site.serve(edit self, readers: [Reader]) -> Report {
  for reader in readers { _ = catalog.browse(edit @heap, @roots[0], reader) }
  @heap.collect(edit @roots, @order)
}

fn Site.first_title_in_memory(self) -> Text {
  all_series = List.filled_by(series_count, field => @heap.peek(@roots[0], field))
  first = all_series.filter_map(series => series).min_by(series => @heap.offset(series))
  @heap.bytes(first else panic("the catalog has series")).utf8_lossy()
}

fn column(number: Int, width: Size) -> Text { "{number}".pad_start(width) }

fn main() {
  var ordinary = Site.new(:breadth_first), tuned = Site.new(:hot_first)
  Console.print("Lines of memory that each day's recorded visits touch")
  Console.print("day  breadth first  before  after  first in memory")
  for day in 1..=6 {
    taste = if day < 4 { 1 } else { 2 }
    readers = catalog.readers(readers_per_day, series_count, taste, seed: day)
    scattered = ordinary.serve(readers).lines_after
    report = tuned.serve(readers)
    lines = column(scattered, 15) + column(report.lines_before, 8) + column(report.lines_after, 7)
    Console.print("{column(day, 3)}{lines}  {tuned.first_title_in_memory()}")
  }
}
