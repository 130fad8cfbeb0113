import sim
import tasks

fn panics(action: fn()) -> Bool {
  tasks.isolated(action) catch tasks.StopReport(_) { return true }
  false
}

test "a new object has empty links and zero bytes" {
  var heap = ObjectHeap.new()
  object = heap.allocate(links: 2, bytes: 3)
  expect heap.link_count(object) == 2 and heap.bytes(object) == [0, 0, 0]
  expect heap.peek(object, 0) is none and heap.peek(object, 1) is none
  expect heap.size_of(object) == 32 and heap.used_bytes() == 32
}

test "links and bytes can be changed without disturbing their neighbors" {
  var heap = ObjectHeap.new()
  series = heap.allocate_with(links: 2, bytes: "Çalıkuşu")
  season = heap.allocate(links: 1, bytes: 8)
  heap.set_link(series, 1, season)
  heap.set_link(season, 0, series)
  heap.bytes(season).store_le64(0, 2013)
  expect heap.peek(series, 0) is none and heap.peek(series, 1) == season
  expect heap.peek(season, 0) == series
  expect heap.bytes(series).utf8() == "Çalıkuşu" and heap.bytes(season).load_le64(0) == 2013

  heap.set_link(series, 1, none)
  expect heap.peek(series, 1) is none
}

test "a heap can be filled to its capacity and no further" {
  var heap = ObjectHeap.new(Options { capacity: 32 })
  _ = heap.allocate(links: 1, bytes: 1)
  expect heap.allocate(links: 0, bytes: 1) fails Full { capacity: 32 }
  _ = heap.allocate(links: 0, bytes: 0)
  expect heap.allocate(links: words.max_links, bytes: words.max_bytes) fails Full { .. }
  expect heap.used_bytes() == 32
}

test "a field that isn't one of the object's links is refused" {
  var heap = ObjectHeap.new()
  object = heap.allocate(links: 2, bytes: 8)
  field = each(-1, 2)
  sim.allow_panics(2)
  expect panics(() => { _ = heap.peek(object, field) })
  expect panics(() => {
    var changed = copy heap
    changed.set_link(object, field, none)
  })
}
