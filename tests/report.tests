// What a report says of lines, and the room that counting them takes.

import random
import sim
import ../locality { Object, ObjectHeap, Options }
import ./helpers { add, child, follow_times, heap_that_samples_all }

fn ObjectHeap.collect_lines(edit self, edit roots: [Object]) -> (Int, Int) {
  report = @collect(edit roots)
  (report.lines_before, report.lines_after)
}

test "the report counts the lines of a scattered chain, and of the same chain packed" {
  var heap = heap_that_samples_all()
  var chain = heap.allocate(links: 1, bytes: 0)
  for _ in 1..8 {
    _ = heap.allocate(links: 0, bytes: 104)
    earlier = replace(edit chain, heap.allocate(links: 1, bytes: 0))
    heap.set_link(chain, 0, earlier)
  }

  var roots = [chain]
  while heap.follow(chain, 0) is some(next) { chain = next }
  expect heap.collect_lines(edit roots) == (8, 2)
  expect heap.collect_lines(edit roots) == (0, 0)  // No visit is reported twice.
}

test "a visit touches its own link and the target's bytes, but no other links" {
  var heap = heap_that_samples_all()
  index = heap.allocate(links: 63, bytes: 0)  // These are lines 0 to 7.

  // Its header is in line 8, and its bytes in 10 and 11.
  target = heap.allocate(links: 15, bytes: 65)
  heap.set_link(index, 40, target)
  follow_times(edit heap, index, 40, 3)
  var roots = [index]
  expect heap.collect_lines(edit roots) == (5, 5)
}

test "the report leaves out what was freed, and keeps a link that was emptied after its visit" {
  var heap = heap_that_samples_all(Options { line_size: 8 })
  var roots = [add(edit heap, "parent -> dropped:1")]
  heap.set_link(roots[0], 0, none)
  expect heap.collect_lines(edit roots) == (2, 2)
  expect heap.collect_lines(edit roots) == (0, 0)
}

test "the visits can touch more lines afterward, since the layout goes by heat" {
  var heap = heap_that_samples_all()
  (p, x) = (heap.allocate(links: 2, bytes: 0), heap.allocate(links: 1, bytes: 0))
  (y, z) = (heap.allocate(links: 0, bytes: 8), heap.allocate(links: 0, bytes: 200))
  heap.set_link(x, 0, z)
  for field, target in [x, y] {
    heap.set_link(p, field, target)
    _ = heap.follow(p, field)
  }

  var roots = [p]
  expect heap.collect_lines(edit roots) == (1, 3)
  (new_x, new_y) = (child(heap, roots[0], 0), child(heap, roots[0], 1))
  in_order = [roots[0], new_x, child(heap, new_x, 0), new_y]
  expect in_order.map(object => heap.offset(object)) == [0, 24, 40, 248]
}

// Returns the bytes that a collection asks for, and the lines that it counts before and after. It's
// breadth first so that heat doesn't change its plan.
fn ObjectHeap.room_to_collect(edit self, take roots: List<Object>) -> (Int, Int) {
  var counted = 0
  room = sim.bytes_allocated(() => {
    report = @collect(edit roots, :breadth_first)
    counted = report.lines_before + report.lines_after
  })

  (room, counted)
}

// The room to collect a catalog of 10,000 series, once readers have opened the last few.
fn room_for_catalog(opened: Int) -> Int {
  var heap = heap_that_samples_all()
  catalog = add(edit heap, "catalog ->" + " series".repeat(10_000))
  for field in 10_000 - opened..10_000 { _ = heap.follow(catalog, field) }
  heap.room_to_collect([catalog]).0
}

test "the visits to a root's many links are counted in less room than the links take" {
  extra = room_for_catalog(9000) - room_for_catalog(0)
  expect extra < 10_000 * 8
}

// Adds the same few wide objects for each seed, and may record visits to them and through them.
fn ObjectHeap.add_wide_objects(edit self, seed: Int, is_browsed: Bool) -> List<Object> {
  var rng = random.new(seed)
  objects = List.filled_by(rng.between(1, 4), _ => @allocate(rng.below(2000), rng.below(2000)))
  for object in objects {
    (target, share) = (rng.choice(objects), rng.float().powi(3))
    for field in rng.below(100)..@link_count(object) {
      @set_link(object, field, target)
      if rng.chance(share) and is_browsed { _ = @follow(object, field) }
    }
  }

  objects
}

test "the report's room grows with the lines that it counts, and not with the visits" (seed: Int) {
  options = Options { line_size: each(8, 64, 4096) }
  var quiet = heap_that_samples_all(options), browsed = heap_that_samples_all(options)
  (quiet_room, _) = quiet.room_to_collect(quiet.add_wide_objects(seed, is_browsed: false))
  (room, counted) = browsed.room_to_collect(browsed.add_wide_objects(seed, is_browsed: true))

  // A line's note takes 16 bytes, and each layout's count takes a bit for every line. A list that
  // grows by doubling asks for up to four times what it ends up holding.
  needed = 16 * counted + 2 * browsed.used_bytes() / options.line_size / 8
  expect room - quiet_room <= 4 * needed + 1024
}
