import random
import sim
import tasks

fn panics(action: fn()) -> Bool {
  tasks.isolated(action) catch tasks.StopReport(_) { return true }
  false
}

test "a new object has empty links and zero bytes" {
  var heap = ObjectHeap.new()
  object = heap.allocate(links: 2, bytes: 3)
  expect heap.link_count(object) == 2 and heap.bytes(object) == [0, 0, 0]
  expect heap.peek(object, 0) is none and heap.peek(object, 1) is none
  expect heap.size_of(object) == 32 and heap.used_bytes() == 32
}

test "links and bytes can be changed without disturbing their neighbors" {
  var heap = ObjectHeap.new()
  series = heap.allocate_with(links: 2, bytes: "Çalıkuşu")
  season = heap.allocate(links: 1, bytes: 8)
  heap.set_link(series, 1, season)
  heap.set_link(season, 0, series)
  heap.bytes(season).store_le64(0, 2013)
  expect heap.peek(series, 0) is none and heap.peek(series, 1) == season
  expect heap.peek(season, 0) == series
  expect heap.bytes(series).utf8() == "Çalıkuşu" and heap.bytes(season).load_le64(0) == 2013

  heap.set_link(series, 1, none)
  expect heap.peek(series, 1) is none
}

test "a heap can be filled to its capacity and no further" {
  var heap = ObjectHeap.new(Options { capacity: 32 })
  _ = heap.allocate(links: 1, bytes: 1)
  expect heap.allocate(links: 0, bytes: 1) fails Full { capacity: 32 }
  _ = heap.allocate(links: 0, bytes: 0)
  expect heap.allocate(links: words.max_links, bytes: words.max_bytes) fails Full { .. }
  expect heap.used_bytes() == 32
}

test "a field that isn't one of the object's links is refused" {
  field = each(-1, 2)
  use = each(Use.peek, :follow, :heat, :link_from, :swap_first, :swap_second)
  sim.allow_panics(1)
  expect panics(() => {
    var heap = ObjectHeap.new()
    object = heap.allocate(links: 2, bytes: 8)
    heap.try_use(use, object, field)
  })
}

// Adds an object whose bytes are its name, with a link to each child.
fn ObjectHeap.add(edit self, name: Str, children: [Object] = []) -> Object {
  object = @allocate_with(children.size, name)
  for field, child in children { @set_link(object, field, child) }
  object
}

// The names of all the objects, in the order in which they lie in memory.
fn ObjectHeap.layout(self) -> Text {
  var names = List<Text>(), address = 0
  while address < @memory.size() {
    object = @object_at(Address(address))
    names.push(@bytes(object).utf8_lossy())
    address += @header(object).size()
  }

  names.join(" ")
}

test "sharing, cycles and repeated roots survive a collection" {
  var heap = ObjectHeap.new()
  subtitle = heap.add("subtitle")
  episode = heap.add("episode", [subtitle, subtitle, subtitle])
  heap.set_link(episode, 2, episode)
  var roots = [episode, subtitle, episode]
  expect heap.collect(edit roots, each(Order.all)).live_objects == 2
  expect roots[0] == roots[2] and heap.peek(roots[0], 2) == roots[0]
  expect heap.peek(roots[0], 0) == roots[1] and heap.peek(roots[0], 1) == roots[1]
}

test "a collection with no roots makes room in a full heap" {
  var heap = ObjectHeap.new(Options { capacity: 16 }), roots = List<Object>()
  _ = heap.add("first")
  expect heap.add("second") fails Full { .. }
  expect heap.collect(edit roots).freed_bytes == 16
  expect heap.add("second") succeeds
}

test "a new object is blank, even where a freed one used to be" {
  var heap = ObjectHeap.new()
  var roots = [heap.allocate(links: 0, bytes: 200)]
  _ = heap.allocate_with(links: 0, bytes: [255; 100])
  heap.collect(edit roots)
  size = each(0, 1, 7, 8, 9, 70)
  object = heap.allocate(links: 1, bytes: size)
  expect heap.peek(object, 0) is none and heap.bytes(object) == List.filled(size, u8(0))
}

test "a heap gives its room back once most of it is garbage" {
  var heap = ObjectHeap.new()
  var roots = [heap.add("kept")]
  _ = heap.allocate(links: 0, bytes: 100_000)
  heap.collect(edit roots)
  expect heap.memory.largest_size == heap.used_bytes()
}

test "a layout that stays the same is shifted up and down by turns" {
  var heap = ObjectHeap.new()
  var roots = [heap.add("parent", [heap.add("child")])]
  grain = Grain { ..Grain.for_heap(0), piece_size: 1, wave_size: 2, gap: 16 }
  starts = List.filled_by(4, _ => {
    _ = heap.collect_with(edit roots, :hot_first, grain)
    Int(heap.memory.start)
  })

  expect starts == [128, 0, 128, 0]
}

type Use =
  | bytes
  | link_count
  | offset
  | size_of
  | peek
  | follow
  | heat
  | link_from
  | link_to
  | swap_first
  | swap_second
  | collect
  | strong_handle
  | weak_handle
  | duplicate

// Gives an Object to one of the calls that take one.
fn ObjectHeap.try_use(edit self, use: Use, object: Object, field: Int = 0) {
  match use {
    :bytes => _ = @bytes(object)
    :link_count => _ = @link_count(object)
    :offset => _ = @offset(object)
    :size_of => _ = @size_of(object)
    :peek => _ = @peek(object, field)
    :follow => _ = @follow(object, field)
    :heat => _ = @heat(object, field)
    :link_from => @set_link(object, field, none)
    :link_to => {
      parent = @allocate(links: 1, bytes: 0)
      @set_link(parent, field, object)
    }
    :swap_first => @swap_links(object, field, @allocate(links: 3, bytes: 0), 0)
    :swap_second => @swap_links(@allocate(links: 3, bytes: 0), 0, object, field)
    :collect => {
      var roots = [object]
      @collect(edit roots)
    }
    :strong_handle => _ = @strong_handle(object)
    :weak_handle => _ = @weak_handle(object)
    :duplicate => _ = @duplicate([object])
  }
}

test "an Object from before a collection is refused, even if its object didn't move" {
  use = each(Use.all)
  is_outdated = each(false, true)
  sim.allow_panics(1)
  expect is_outdated == panics(() => {
    var heap = ObjectHeap.new()
    outdated = heap.allocate(links: 1, bytes: 1)
    var roots = [outdated]
    heap.collect(edit roots)
    heap.try_use(use, if is_outdated { outdated } else { roots[0] })
  })
}

test "another heap's Object is refused, even if the two heaps have had the same calls" {
  use = each(Use.all)
  collections = each(0, 1)
  is_foreign = each(false, true)
  sim.allow_panics(1)
  expect is_foreign == panics(() => {
    var heap = ObjectHeap.new(), other = ObjectHeap.new()
    var own = [heap.allocate(links: 1, bytes: 1)], foreign = [other.allocate(links: 1, bytes: 1)]
    for _ in 0..collections {
      heap.collect(edit own)
      other.collect(edit foreign)
    }

    heap.try_use(use, if is_foreign { foreign[0] } else { own[0] })
  })
}

fn heap_that_samples_all() -> ObjectHeap { ObjectHeap.new(Options { sample_interval: 1 }) }

fn ObjectHeap.follow_times(edit self, object: Object, field: Int, times: Int) {
  for _ in 0..times { _ = @follow(object, field) }
}

test "following heats a link, but peeking doesn't, and an empty link stays cold" {
  var heap = heap_that_samples_all()
  child = heap.add("child")
  parent = heap.add("parent", [child, child, child])
  heap.set_link(parent, 2, none)
  expect heap.follow(parent, 0) == child and heap.peek(parent, 1) == child
  expect heap.follow(parent, 2) is none
  expect [0, 1, 2].map(field => heap.heat(parent, field)) == [1, 0, 0]
}

test "each collection halves the heat, down to nothing" {
  var heap = heap_that_samples_all()
  var roots = [heap.add("parent", [heap.add("child")])]
  heap.follow_times(roots[0], 0, 11)
  for heat in [5, 2, 1, 0, 0] {
    heap.collect(edit roots)
    expect heap.heat(roots[0], 0) == heat
  }
}

test "a link loses its heat only if it's given another target" {
  var heap = heap_that_samples_all()
  child = heap.add("child")
  parent = heap.add("parent", [child])
  heap.follow_times(parent, 0, 3)
  heap.set_link(parent, 0, child)
  expect heap.heat(parent, 0) == 3
  heap.set_link(parent, 0, parent)
  expect heap.heat(parent, 0) == 0
}

test "samples keep nothing alive" {
  var heap = heap_that_samples_all()
  series = heap.add("series", [heap.add("season")])
  var roots = [heap.add("catalog", [series])]
  heap.follow_times(roots[0], 0, 50)
  heap.follow_times(series, 0, 50)
  heap.set_link(roots[0], 0, none)
  heap.collect(edit roots)
  expect heap.layout() == "catalog"
}

test "fields that are followed in turn each get their share of the samples" {
  var heap = ObjectHeap.new(Options { sample_interval: 8, seed: each(0..3) })
  parent = heap.add("parent", List.filled(each(2, 8, 15), heap.add("child")))
  fields = heap.link_count(parent)
  for _ in 0..4000 {
    for field in 0..fields { _ = heap.follow(parent, field) }
  }

  // 500 are expected, with a standard deviation of about 21.
  for field in 0..fields { expect 420 <= heap.heat(parent, field) <= 580 }
}

// The heat of a link after each of many follows.
fn heats_with_seed(seed: Int) -> List<Int> {
  var heap = ObjectHeap.new(Options { sample_interval: 8, seed })
  parent = heap.add("parent", [heap.add("child")])
  List.filled_by(200, _ => {
    _ = heap.follow(parent, 0)
    heap.heat(parent, 0)
  })
}

test "the seed chooses the samples, and the heap's random stamp doesn't" {
  expect heats_with_seed(1) == heats_with_seed(1)
  expect heats_with_seed(1) != heats_with_seed(2)
}

// Adds an object with a link to each child, and follows each link that many times.
fn ObjectHeap.add_followed(edit self, name: Str, children: [(Object, Int)]) -> Object {
  object = @add(name, children.map(((child, _)) => child))
  for field, (_, times) in children { @follow_times(object, field, times) }
  object
}

fn ObjectHeap.collect_lines(edit self, edit roots: [Object]) -> (Int, Int) {
  report = @collect(edit roots)
  (report.lines_before, report.lines_after)
}

test "the report counts the lines of a scattered chain, and of the same chain packed" {
  var heap = heap_that_samples_all()
  var chain = heap.allocate(links: 1, bytes: 0)
  for _ in 1..8 {
    _ = heap.allocate(links: 0, bytes: 104)
    chain = heap.add("", [chain])
  }

  var roots = [chain]
  while heap.follow(chain, 0) is some(next) { chain = next }
  expect heap.collect_lines(edit roots) == (8, 2)
  expect heap.collect_lines(edit roots) == (0, 0)  // No visit is reported twice.
}

test "a visit touches its own link and the target's bytes, but no other links" {
  var heap = heap_that_samples_all()
  index = heap.allocate(links: 63, bytes: 0)  // These are lines 0 to 7.

  // Its header is in line 8, and its bytes in 10 and 11.
  target = heap.allocate(links: 15, bytes: 65)
  heap.set_link(index, 40, target)
  heap.follow_times(index, 40, 3)
  var roots = [index]
  expect heap.collect_lines(edit roots) == (5, 5)
}

test "the report leaves out what was freed, and keeps a link that was emptied after its visit" {
  var heap = ObjectHeap.new(Options { sample_interval: 1, line_size: 8 })
  var roots = [heap.add_followed("parent", [(heap.add("dropped"), 1)])]
  heap.set_link(roots[0], 0, none)
  expect heap.collect_lines(edit roots) == (2, 2)
  expect heap.collect_lines(edit roots) == (0, 0)
}

// Returns the bytes that a collection asks for, and the lines that it counts before and after. It's
// breadth first so that heat doesn't change its plan.
fn ObjectHeap.room_to_collect(edit self, take roots: List<Object>) -> (Int, Int) {
  var counted = 0
  room = sim.bytes_allocated(() => {
    report = @collect(edit roots, :breadth_first)
    counted = report.lines_before + report.lines_after
  })

  (room, counted)
}

// The room to collect a catalog of 10,000 series, once readers have opened the last few.
fn room_for_catalog(opened: Int) -> Int {
  var heap = heap_that_samples_all()
  catalog = heap.add("catalog", List.filled(10_000, heap.add("series")))
  for field in 10_000 - opened..10_000 { _ = heap.follow(catalog, field) }
  heap.room_to_collect([catalog]).0
}

test "the visits to a root's many links are counted in less room than the links take" {
  extra = room_for_catalog(9000) - room_for_catalog(0)
  expect extra < 10_000 * 8
}

// Adds the same few wide objects for each seed, and may record visits to them and through them.
fn ObjectHeap.add_wide_objects(edit self, seed: Int, is_browsed: Bool) -> List<Object> {
  var rng = random.new(seed)
  objects = List.filled_by(rng.between(1, 4), _ => @allocate(rng.below(2000), rng.below(2000)))
  for object in objects {
    (target, share) = (rng.choice(objects), rng.float().powi(3))
    for field in rng.below(100)..@link_count(object) {
      @set_link(object, field, target)
      if rng.chance(share) and is_browsed { _ = @follow(object, field) }
    }
  }

  objects
}

test "the report's room grows with the lines that it counts, and not with the visits" (seed: Int) {
  options = Options { sample_interval: 1, line_size: each(8, 64, 4096) }
  var quiet = ObjectHeap.new(options), browsed = ObjectHeap.new(options)
  (quiet_room, _) = quiet.room_to_collect(quiet.add_wide_objects(seed, is_browsed: false))
  (room, counted) = browsed.room_to_collect(browsed.add_wide_objects(seed, is_browsed: true))

  // A line's note takes 16 bytes, and each layout's count takes a bit for every line. A list that
  // grows by doubling asks for up to four times what it ends up holding.
  needed = 16 * counted + 2 * browsed.used_bytes() / options.line_size / 8
  expect room - quiet_room <= 4 * needed + 1024
}
