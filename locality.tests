// What a program sees of objects and collections. The files in tests/ have the other rules.

import sim
import ./tests/helpers { add, add_graph, panics }

test "a new object has empty links and zero bytes" {
  var heap = ObjectHeap.new()
  object = heap.allocate(links: 2, bytes: 3)
  expect heap.link_count(object) == 2 and heap.bytes(object) == [0, 0, 0]
  expect heap.peek(object, 0) is none and heap.peek(object, 1) is none
  expect heap.size_of(object) == 32 and heap.used_bytes() == 32
}

test "links and bytes can be changed without disturbing their neighbors" {
  var heap = ObjectHeap.new()
  series = heap.allocate_with(links: 2, bytes: "Çalıkuşu")
  season = heap.allocate(links: 1, bytes: 8)
  heap.set_link(series, 1, season)
  heap.set_link(season, 0, series)
  heap.bytes(season).store_le64(0, 2013)
  expect heap.peek(series, 0) is none and heap.peek(series, 1) == season
  expect heap.peek(season, 0) == series
  expect heap.bytes(series).utf8() == "Çalıkuşu" and heap.bytes(season).load_le64(0) == 2013

  heap.set_link(series, 1, none)
  expect heap.peek(series, 1) is none
}

test "a heap can be filled to its capacity and no further" {
  var heap = ObjectHeap.new(Options { capacity: 32 })
  _ = heap.allocate(links: 1, bytes: 1)
  expect heap.allocate(links: 0, bytes: 1) fails Full { capacity: 32 }
  _ = heap.allocate(links: 0, bytes: 0)
  expect heap.allocate(links: words.max_links, bytes: words.max_bytes) fails Full { .. }
  expect heap.used_bytes() == 32
}

test "a field that isn't one of the object's links is refused" {
  field = each(-1, 2)
  use = each(Use.peek, :follow, :heat, :link_from, :swap_first, :swap_second)
  sim.allow_panics(1)
  expect panics(() => {
    var heap = ObjectHeap.new()
    object = heap.allocate(links: 2, bytes: 8)
    heap.try_use(use, object, field)
  })
}

test "sharing, cycles and repeated roots survive a collection" {
  var heap = ObjectHeap.new()
  graph = add_graph(edit heap, "episode -> subtitle subtitle episode", named: :every_object)
  var roots = [graph["episode"], graph["subtitle"], graph["episode"]]
  expect heap.collect(edit roots, each(Order.all)).live_objects == 2
  expect roots[0] == roots[2] and heap.peek(roots[0], 2) == roots[0]
  expect heap.peek(roots[0], 0) == roots[1] and heap.peek(roots[0], 1) == roots[1]
}

test "a collection with no roots makes room in a full heap" {
  var heap = ObjectHeap.new(Options { capacity: 16 }), roots = List<Object>()
  _ = add(edit heap, "first")
  expect add(edit heap, "second") fails Full { .. }
  expect heap.collect(edit roots).freed_bytes == 16
  expect add(edit heap, "second") succeeds
}

test "a new object is blank, even where a freed one used to be" {
  var heap = ObjectHeap.new()
  var roots = [heap.allocate(links: 0, bytes: 200)]
  _ = heap.allocate_with(links: 0, bytes: [255; 100])
  heap.collect(edit roots)
  size = each(0, 1, 7, 8, 9, 70)
  object = heap.allocate(links: 1, bytes: size)
  expect heap.peek(object, 0) is none and heap.bytes(object) == List.filled(size, u8(0))
}

test "a heap gives its room back once most of it is garbage" {
  var heap = ObjectHeap.new()
  var roots = [add(edit heap, "kept")]
  _ = heap.allocate(links: 0, bytes: 100_000)
  heap.collect(edit roots)
  expect heap.memory.largest_size == heap.used_bytes()
}

test "a layout that stays the same is shifted up and down by turns" {
  var heap = ObjectHeap.new()
  var roots = [add_graph(edit heap, "parent -> child", named: :every_object)["parent"]]
  grain = Grain { ..Grain.for_heap(0), piece_size: 1, wave_size: 2, gap: 16 }
  starts = List.filled_by(4, _ => {
    _ = heap.collect_with(edit roots, :hot_first, grain)
    Int(heap.memory.start)
  })

  expect starts == [128, 0, 128, 0]
}

type Use =
  | bytes
  | link_count
  | offset
  | size_of
  | peek
  | follow
  | heat
  | link_from
  | link_to
  | swap_first
  | swap_second
  | collect
  | strong_handle
  | weak_handle
  | duplicate

// Gives an Object to one of the calls that take one.
fn ObjectHeap.try_use(edit self, use: Use, object: Object, field: Int = 0) {
  match use {
    :bytes => _ = @bytes(object)
    :link_count => _ = @link_count(object)
    :offset => _ = @offset(object)
    :size_of => _ = @size_of(object)
    :peek => _ = @peek(object, field)
    :follow => _ = @follow(object, field)
    :heat => _ = @heat(object, field)
    :link_from => @set_link(object, field, none)
    :link_to => {
      parent = @allocate(links: 1, bytes: 0)
      @set_link(parent, field, object)
    }
    :swap_first => @swap_links(object, field, @allocate(links: 3, bytes: 0), 0)
    :swap_second => @swap_links(@allocate(links: 3, bytes: 0), 0, object, field)
    :collect => {
      var roots = [object]
      @collect(edit roots)
    }
    :strong_handle => _ = @strong_handle(object)
    :weak_handle => _ = @weak_handle(object)
    :duplicate => _ = @duplicate([object])
  }
}

test "an Object from before a collection is refused, even if its object didn't move" {
  use = each(Use.all)
  is_outdated = each(false, true)
  sim.allow_panics(1)
  expect is_outdated == panics(() => {
    var heap = ObjectHeap.new()
    outdated = heap.allocate(links: 1, bytes: 1)
    var roots = [outdated]
    heap.collect(edit roots)
    heap.try_use(use, if is_outdated { outdated } else { roots[0] })
  })
}

test "another heap's Object is refused, even if the two heaps have had the same calls" {
  use = each(Use.all)
  collections = each(0, 1)
  is_foreign = each(false, true)
  sim.allow_panics(1)
  expect is_foreign == panics(() => {
    var heap = ObjectHeap.new(), other = ObjectHeap.new()
    var own = [heap.allocate(links: 1, bytes: 1)], foreign = [other.allocate(links: 1, bytes: 1)]
    for _ in 0..collections {
      heap.collect(edit own)
      other.collect(edit foreign)
    }

    heap.try_use(use, if is_foreign { foreign[0] } else { own[0] })
  })
}
