fn browse_all(edit heap: ObjectHeap, catalog: Object, all: [Reader]) -> List<Int> {
  all.map(reader => browse(edit heap, catalog, reader))
}

test "a catalog that was copied breadth first is browsed in far fewer lines afterward" {
  var heap = ObjectHeap.new(locality.Options { sample_interval: 1 })
  var roots = [build(edit heap, 100)]
  heap.collect(edit roots, :breadth_first)
  visitors = readers(30, 100, taste: 1, seed: 1)
  minutes = browse_all(edit heap, roots[0], visitors)
  expect minutes == List.filled(30, 3 * 13 * 96)

  report = heap.collect(edit roots)
  expect report.freed_bytes == 0 and report.lines_after * 3 < report.lines_before * 2

  // The same visits on the new layout touch just what the report said that they would.
  expect browse_all(edit heap, roots[0], visitors) == minutes
  expect heap.collect(edit roots).lines_before == report.lines_after
}
