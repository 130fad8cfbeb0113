// What a program sees of handles and duplicates.

import sim
import ../locality { Duplicate, Full, Handle, Object, ObjectHeap, Options, Order, Report }
import ./helpers { add, add_graph, child, follow_times, heap_that_samples_all, panics }

fn ObjectHeap.collect_unrooted(edit self, order: Order = :hot_first) -> ignorable Report {
  var roots = List<Object>()
  @collect(edit roots, order)
}

fn ObjectHeap.held(self, handle: Handle) -> Object {
  @object_of(handle) else panic("the handle is empty")
}

fn ObjectHeap.name_at(self, handle: Handle) -> Text { @bytes(@held(handle)).utf8_lossy() }
fn ObjectHeap.offset_at(self, handle: Handle) -> Int { @offset(@held(handle)) }

test "a strong handle keeps its object until it's released" {
  order = each(Order.all)
  var heap = heap_that_samples_all()
  _ = add(edit heap, "leaf")
  handle = heap.strong_handle(add(edit heap, "Ezel"))
  first = heap.collect_unrooted(order)
  expect first.live_objects == 1 and first.freed_bytes == 16
  for _ in 0..2 { heap.collect_unrooted(order) }
  expect heap.name_at(handle) == "Ezel" and heap.offset_at(handle) == 0

  heap.release(handle)
  expect heap.collect_unrooted(order).live_objects == 0 and heap.handle_count() == 0
}

test "a weak handle becomes empty at the collection that frees its object" {
  var heap = heap_that_samples_all()
  graph = add_graph(edit heap, "A -> B:100; C")
  (a, b, c) = (graph["A"], graph["B"], graph["C"])
  (on_c, on_b, on_a) = (heap.weak_handle(c), heap.weak_handle(b), heap.weak_handle(a))
  heap.set_link(a, 0, none)
  expect [on_c, on_b, on_a].map(handle => heap.held(handle)) == [c, b, a]
  expect heap.empty_handles() == []

  var roots = [a]
  expect heap.collect(edit roots).freed_bytes == 32
  expect heap.held(on_a) == roots[0] and heap.empty_handles() == [on_c, on_b]

  for _ in 0..2 { _ = add(edit heap, "leaf") }
  expect heap.object_of(on_c) is none and heap.object_of(on_b) is none
  heap.collect(edit roots)
  expect heap.empty_handles() == [on_c, on_b]

  heap.release(on_c)
  expect heap.empty_handles() == [on_b] and heap.handle_count() == 2
}

test "empty handles are listed by when they were made, and not by when they were emptied" {
  var heap = heap_that_samples_all()
  var roots = [add(edit heap, "leaf")]
  released = heap.weak_handle(roots[0])
  (older, newer) = (heap.weak_handle(roots[0]), heap.weak_handle(add(edit heap, "leaf")))
  heap.collect(edit roots)
  expect heap.empty_handles() == [newer]

  heap.release(released)
  heap.collect_unrooted()
  expect heap.empty_handles() == [older, newer]
}

// Adds a catalog of two series, the first of which is heavily used. Returns the catalog, and an
// episode in the middle of the other series.
fn ObjectHeap.add_catalog(edit self) -> (Object, Object) {
  graph = add_graph(edit self, """
    catalog -> a1:2 b1
    a1 -> a2; a2 -> a3; a3 -> -
    b1 -> b2; b2 -> b3; b3 -> -
    """)

  (graph["catalog"], graph["b2"])
}

// The offsets of the catalog, a1, a2, a3, b1, b2 and b3.
fn ObjectHeap.catalog_offsets(self, catalog: Object) -> List<Int> {
  var offsets: List<Int> = [@offset(catalog)]
  for field in 0..2 {
    var next = @peek(catalog, field)
    while next is some(object) {
      offsets.push(@offset(object))
      next = @peek(object, 0)
    }
  }

  offsets
}

const whole_chains: List<Int> = [0, 24, 40, 56, 72, 88, 104]

test "a strong handle that the roots lead to is passed over" {
  var heap = heap_that_samples_all()
  (catalog, episode) = heap.add_catalog()
  if each(false, true) { _ = heap.strong_handle(episode) }
  var roots = [catalog]
  expect heap.collect(edit roots).hot_bytes == 72
  expect heap.catalog_offsets(roots[0]) == whole_chains
}

test "a strong handle that an older one leads to is passed over" {
  var heap = heap_that_samples_all()
  (catalog, episode) = heap.add_catalog()
  (on_catalog, on_episode) = (heap.strong_handle(catalog), heap.strong_handle(episode))
  expect heap.collect_unrooted().hot_bytes == 72
  expect heap.catalog_offsets(heap.held(on_catalog)) == whole_chains
    and heap.offset_at(on_episode) == 88
}

test "a strong handle that only a newer one leads to is a root" {
  var heap = heap_that_samples_all()
  (catalog, episode) = heap.add_catalog()
  _ = heap.strong_handle(episode)
  on_catalog = heap.strong_handle(catalog)
  heap.collect_unrooted()
  expect heap.catalog_offsets(heap.held(on_catalog)) == [0, 24, 40, 56, 104, 72, 88]
}

type Kind = strong | weak | empty

// Makes a handle on a new leaf.
fn ObjectHeap.handle_of_kind(edit self, kind: Kind) -> Handle {
  object = add(edit self, "leaf")
  handle = if kind == :strong { @strong_handle(object) } else { @weak_handle(object) }
  if kind == :empty { @collect_unrooted() }
  handle
}

type Use = read | release | duplicate

fn ObjectHeap.try_use(edit self, use: Use, handle: Handle) {
  match use {
    :read => _ = @object_of(handle)
    :release => @release(handle)
    :duplicate => _ = @duplicate(handles: [handle])
  }
}

// Makes strong handles on X and Y, releases the first, makes two more on Z and X, and collects.
// Returns the heap, the released handle, and the others from the oldest on.
fn after_a_release(order: Order) -> (ObjectHeap, Handle, List<Handle>) {
  var heap = heap_that_samples_all()
  (x, y, z) = (add(edit heap, "X"), add(edit heap, "Y"), add(edit heap, "Z"))
  (released, on_y) = (heap.strong_handle(x), heap.strong_handle(y))
  heap.release(released)
  (on_z, on_x) = (heap.strong_handle(z), heap.strong_handle(x))
  heap.collect_unrooted(order)
  (heap, released, [on_y, on_z, on_x])
}

test "strong handles are taken oldest first, and a released one is refused" {
  (order, use) = (each(Order.all), each(Use.all))
  (heap, _, kept) = after_a_release(order)
  expect kept.map(handle => heap.offset_at(handle)) == [0, 16, 32]

  sim.allow_panics(1)
  expect panics(() => {
    var (again, its_released, _) = after_a_release(order)
    again.try_use(use, its_released)
  })
}

test "a strong handle can be made from what a weak one gives, until it's freed" {
  var heap = heap_that_samples_all()
  p = add(edit heap, "P -> Q")
  q = child(heap, p, 0)
  (first, second, weak) = (heap.strong_handle(p), heap.strong_handle(p), heap.weak_handle(q))
  heap.release(first)
  heap.collect_unrooted()
  expect heap.name_at(weak) == "Q" and heap.offset_at(weak) == 16

  heap.release(second)
  strong = heap.strong_handle(heap.held(weak))
  expect heap.collect_unrooted().live_objects == 1
  for handle in [weak, strong] {
    expect heap.name_at(handle) == "Q" and heap.offset_at(handle) == 0
  }
}

test "releasing an old handle doesn't let the newest go first" {
  var heap = heap_that_samples_all()
  all = ["a", "b", "c", "d"].map(name => heap.strong_handle(add(edit heap, name)))
  heap.release(all[0])
  heap.collect_unrooted()
  expect all[1..].map(handle => heap.offset_at(handle)) == [0, 16, 32]
}

test "each handle is distinct, and can be a key" {
  var heap = heap_that_samples_all(), other = heap_that_samples_all()
  object = add(edit heap, "leaf")
  (first, second) = (heap.strong_handle(object), heap.strong_handle(object))
  foreign = other.strong_handle(add(edit other, "leaf"))
  names = Map.of_pairs([(first, "first"), (second, "second"), (foreign, "foreign")])
  expect heap.held(first) == object and heap.held(second) == object
  heap.collect_unrooted()
  expect names.size == 3 and names[first] == "first" and first != second
}

test "a released handle is refused, however many have been made since" {
  (use, later, is_released) = (each(Use.all), each(0, 1, 300), each(false, true))
  kind = each(Kind.all)
  sim.allow_panics(1)
  expect is_released == panics(() => {
    var heap = heap_that_samples_all()
    handle = heap.handle_of_kind(kind)
    if is_released { heap.release(handle) }
    object = add(edit heap, "leaf")
    for _ in 0..later { heap.release(heap.strong_handle(object)) }
    _ = heap.strong_handle(object)
    heap.try_use(use, handle)
  })
}

test "another heap's handle is refused, even if the two heaps have had the same calls" {
  (use, collections, is_foreign) = (each(Use.all), each(0, 1), each(false, true))
  kind = each(Kind.all)
  sim.allow_panics(1)
  expect is_foreign == panics(() => {
    var heap = heap_that_samples_all(), other = heap_that_samples_all()
    (own, foreign) = (heap.handle_of_kind(kind), other.handle_of_kind(kind))
    for _ in 0..collections {
      heap.collect_unrooted()
      other.collect_unrooted()
    }

    heap.try_use(use, if is_foreign { foreign } else { own })
  })
}

// The heat of a link after each of many follows, with a handle's whole life between each two.
fn heats(uses_handles: Bool) -> List<Int> {
  var heap = ObjectHeap.new(Options { sample_interval: 4 })
  parent = add(edit heap, "parent -> leaf")
  List.filled_by(100, _ => {
    if uses_handles {
      handle = heap.strong_handle(parent)
      _ = heap.object_of(handle)
      heap.release(handle)
    }

    _ = heap.follow(parent, 0)
    heap.heat(parent, 0)
  })
}

test "reading a handle takes no sample, and doesn't count toward the next" {
  expect heats(uses_handles: true) == heats(uses_handles: false)
}

test "handles don't count toward used bytes or capacity" {
  var heap = ObjectHeap.new(Options { capacity: 32 })
  object = add(edit heap, "leaf")
  for _ in 0..100 { _ = heap.strong_handle(object) }
  expect heap.used_bytes() == 16 and heap.handle_count() == 100
  expect add(edit heap, "leaf") succeeds
}

test "a steady turnover of handles needs no more room" {
  var heap = heap_that_samples_all()
  object = add(edit heap, "leaf")
  var held = List.filled_by(100, _ => heap.strong_handle(object))
  room = List.filled_by(2, _ => sim.bytes_allocated(() => {
    for turn in 0..10_000 {
      heap.release(replace(edit held[turn * 37 % 100], heap.strong_handle(object)))
    }
  }))

  expect room[1] == 0
}

test "a duplicate can be collected in the other order" {
  var heap = heap_that_samples_all()
  (catalog, episode) = heap.add_catalog()
  handle = heap.strong_handle(episode)
  var twin = heap.duplicate([catalog], [handle])
  twin_report = twin.heap.collect(edit twin.objects, :breadth_first)
  expect twin.heap.catalog_offsets(twin.objects[0]) == [0, 24, 56, 88, 40, 72, 104]
  expect twin.heap.offset_at(twin.handles[0]) == 72
  expect heap.heat(catalog, 0) == 2

  var roots = [catalog]
  report = heap.collect(edit roots)
  expect heap.catalog_offsets(roots[0]) == whole_chains
  expect report.lines_before == twin_report.lines_before and report.lines_before > 0
}

test "a heap and its duplicate refuse each other's Objects and handles" {
  (user, owner) = (each(0, 1), each(0, 1))
  (collections, is_handle) = (each(0, 1), each(false, true))
  sim.allow_panics(1)
  expect (user != owner) == panics(() => {
    var heap = heap_that_samples_all()
    (catalog, episode) = heap.add_catalog()
    handles = [heap.strong_handle(episode)]
    twin = heap.duplicate([catalog], handles)
    var both = [Duplicate { heap, objects: [catalog], handles }, twin]
    for edit one in both {
      for _ in 0..collections { one.heap.collect(edit one.objects) }
    }

    if is_handle {
      _ = both[user].heap.object_of(both[owner].handles[0])
    } else {
      _ = both[user].heap.offset(both[owner].objects[0])
    }
  })
}

test "a duplicate has every handle, listed or not, and gives counterparts in the order asked" {
  var heap = heap_that_samples_all()
  _ = heap.strong_handle(add(edit heap, "unlisted"))
  (_, empty) = (heap.handle_of_kind(:empty), heap.handle_of_kind(:empty))
  (x, y) = (add(edit heap, "X"), add(edit heap, "Y"))
  weak = heap.weak_handle(x)
  var twin = heap.duplicate([y, x, y], [weak, empty, weak])
  expect twin.objects.map(object => twin.heap.offset(object)) == [32, 16, 32]
  expect twin.heap.held(twin.handles[0]) == twin.objects[1] and twin.handles[2] == twin.handles[0]
  expect twin.heap.handle_count() == 4 and twin.heap.empty_handles()[1..] == [twin.handles[1]]
  expect twin.heap.collect_unrooted().live_objects == 1
}

test "neither a heap nor its duplicate affects the other" {
  var heap = heap_that_samples_all(Options { capacity: 48 })
  parent = add(edit heap, "parent -> child")
  objects = [parent, child(heap, parent, 0)]
  handles = [heap.strong_handle(objects[1])]
  twin = heap.duplicate(objects, handles)
  var both = [Duplicate { heap, objects, handles }, twin]
  changed = each(0, 1)
  edit one = both[changed]
  _ = one.heap.follow(one.objects[0], 0)
  one.heap.bytes(one.objects[1]).fill(0)
  one.heap.release(one.handles[0])
  _ = add(edit one.heap, "leaf")
  expect add(edit one.heap, "leaf") fails Full { capacity: 48 }
  one.heap.collect_unrooted()

  other = both[1 - changed]
  expect other.heap.used_bytes() == 32 and other.heap.heat(other.objects[0], 0) == 0
  expect other.heap.name_at(other.handles[0]) == "child"
}

test "a duplicate goes on to take the same samples" (seed: Int, earlier: u8) {
  var heap = ObjectHeap.new(Options { sample_interval: 8, seed })
  parent = add(edit heap, "parent -> leaf")
  follow_times(edit heap, parent, 0, earlier)
  var twin = heap.duplicate([parent])
  for _ in 0..200 {
    _ = heap.follow(parent, 0)
    _ = twin.heap.follow(twin.objects[0], 0)
    expect twin.heap.heat(twin.objects[0], 0) == heap.heat(parent, 0)
  }
}

// Stet makes up some random numbers in a test with parameters, and often the same one twice.
test "another heap's Object or handle is refused in a test with parameters too" (_any: Int) {
  (user, owner) = (each(0..3), each(0..3))
  (collections, is_handle) = (each(0, 1), each(false, true))
  sim.allow_panics(1)
  expect (user != owner) == panics(() => {
    var all = ["Ezel", "Çukur"].map(title => {
      var heap = heap_that_samples_all()
      object = add(edit heap, title)
      Duplicate { objects: [object], handles: [heap.strong_handle(object)], heap }
    })

    all.push(all[0].heap.duplicate(all[0].objects, all[0].handles))
    edit first = all[0]
    for _ in 0..collections { first.heap.collect(edit first.objects) }
    if is_handle {
      _ = all[user].heap.object_of(all[owner].handles[0])
    } else {
      _ = all[user].heap.bytes(all[owner].objects[0])
    }
  })
}
