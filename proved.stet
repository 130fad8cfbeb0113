// Claims about several calls, in terms of what a program sees. They use only the public calls and
// their claims, so they also show that a program can meet those claims' conditions.

import ./heap/graph { Steps }
import ./locality { Handle, Object, ObjectHeap, Options, Order }

// Whichever links a reader takes from a root, a collection doesn't change what it finds at the end.
pub fn path_reads_the_same(
  edit heap: ObjectHeap,
  edit roots: [Object],
  root: Size,
  fields: [Int],
  order: Order,
) -> Bool {
  proved require heap.is_valid()
    and root < roots.size
    and every object in roots { heap.has(object) }
  claim result

  spec before = heap
  spec old_roots = roots
  was = end_of_path(heap, roots[root], fields)
  bytes = if was is some(object) { some(copy heap.bytes(object)) } else { none }
  heap.collect(edit roots, order)
  proof path_is_kept(before, heap, old_roots, old_roots[root], 0, fields)

  now = end_of_path(heap, roots[root], fields) else return bytes is none
  bytes is some(known) and heap.bytes(now) == known
}

// A heap that's built and browsed in the ordinary way meets that one's conditions.
pub fn new_heap_reads_the_same(options: Options, order: Order) -> Bool fails locality.Full {
  claim if succeeds { result }

  var heap = ObjectHeap.new(options)
  parent = heap.allocate(links: 1, bytes: 0)
  child = heap.allocate_with(links: 0, bytes: "Ezel")
  heap.set_link(parent, 0, child)
  _ = heap.follow(parent, 0)
  var roots = [parent]
  path_reads_the_same(edit heap, edit roots, 0, [0], order)
}

// A handle never leads to another object. Whichever links a reader takes from it, it finds what it
// would have before the collection, unless the handle is weak and nothing led to its object.
pub fn handle_reads_the_same(
  edit heap: ObjectHeap,
  edit roots: [Object],
  handle: Handle,
  fields: [Int],
  order: Order,
) -> Bool {
  proved require heap.is_valid() and every object in roots { heap.has(object) }
  claim result == match (old heap).referent(handle) {
    some(:strong(_)) => true
    some(:weak(object)) => (old heap).reaches(old roots, object)
    else => false
  }

  claim result == (heap.referent(handle) != :empty)

  spec before = heap
  spec old_roots = roots
  start = heap.object_of(handle) else return false
  was = end_of_path(heap, start, fields)
  bytes = if was is some(object) { some(copy heap.bytes(object)) } else { none }
  heap.collect(edit roots, order)

  moved = heap.object_of(handle) else return false
  proof reached_path_is_kept(before, heap, old_roots, start, fields)

  now = end_of_path(heap, moved, fields) else return bytes is none
  bytes is some(known) and heap.bytes(now) == known
}

// Handles that are made, released and duplicated in the ordinary way meet that one's conditions.
pub fn duplicate_reads_the_same(options: Options, order: Order) -> Bool fails locality.Full {
  claim if succeeds { result }

  var heap = ObjectHeap.new(options), roots = List<Object>()
  object = heap.allocate_with(links: 0, bytes: "Ezel")
  handle = heap.strong_handle(object)
  heap.release(heap.weak_handle(object))
  var twin = heap.duplicate([], [handle])
  handle_reads_the_same(edit twin.heap, edit roots, twin.handles[0], [], order)
}

fn end_of_path(heap: ObjectHeap, start: Object, fields: [Int]) -> Object? {
  claim result == path_end(heap, start, fields)

  var object = start
  for done, field in fields {
    invariant path_end(heap, object, fields[done..]) == path_end(heap, start, fields)

    object = try heap.peek(object, field)
  }

  object
}

spec fn path_end(heap: ObjectHeap, start: Object, fields: [Int]) -> Object? {
  field = fields.first() else return start
  links = heap.view(start).links
  if 0 <= field < links.size and links[field] is some(next) {
    path_end(heap, next, fields[1..])
  } else {
    none
  }
}

// The path ends at the same object as before, with the same bytes, or else at none both times.
spec fn keeps_path(before: ObjectHeap, after: ObjectHeap, start: Object, fields: [Int]) -> Bool {
  now = path_end(after, after.moved(start), fields)
  end = path_end(before, start, fields) else return now is none
  now == after.moved(end)
    and before.has(end)
    and after.has(after.moved(end))
    and after.view(after.moved(end)).bytes == before.view(end).bytes
}

proof fn reached_path_is_kept(
  before: ObjectHeap,
  after: ObjectHeap,
  roots: [Object],
  start: Object,
  fields: [Int],
) {
  require before.is_valid(),
    before.has(start),
    before.reaches(roots, start),
    after.keeps_values(before, roots)
  claim keeps_path(before, after, start, fields)

  prove every steps: Steps {
    if before.leads_to(roots, start, steps.count) { keeps_path(before, after, start, fields) }
  } by {
    path_is_kept(before, after, roots, start, max(steps.count, 0), fields)
  }
}

proof fn path_is_kept(
  before: ObjectHeap,
  after: ObjectHeap,
  roots: [Object],
  start: Object,
  steps: Int,
  fields: [Int],
) {
  require before.is_valid(),
    before.has(start),
    steps >= 0,
    before.leads_to(roots, start, steps),
    after.keeps_values(before, roots)
  decreases fields.size
  claim keeps_path(before, after, start, fields)

  links = before.view(start).links
  if fields.first() is some(field) and 0 <= field < links.size and links[field] is some(next) {
    locality.has_children(before, start, field)
    path_is_kept(before, after, roots, next, steps + 1, fields[1..])
  }
}
