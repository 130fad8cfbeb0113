// Claims about several calls, in terms of what a program sees. They use only the public calls and
// their claims, so they also show that a program can meet those claims' conditions.

import ./locality { Object, ObjectHeap, Options, Order }

// Whichever links a reader takes from a root, a collection doesn't change what it finds at the end.
pub fn path_reads_the_same(
  edit heap: ObjectHeap,
  edit roots: [Object],
  root: Size,
  fields: [Int],
  order: Order,
) -> Bool {
  proved require heap.is_valid()
    and root < roots.size
    and every object in roots { heap.has(object) }
  claim result

  spec before = heap
  spec old_roots = roots
  was = end_of_path(heap, roots[root], fields)
  bytes = if was is some(object) { some(copy heap.bytes(object)) } else { none }
  heap.collect(edit roots, order)
  proof path_is_kept(before, heap, old_roots, old_roots[root], 0, fields)

  now = end_of_path(heap, roots[root], fields) else return bytes is none
  bytes is some(known) and heap.bytes(now) == known
}

// A heap that's built and browsed in the ordinary way meets that one's conditions.
pub fn new_heap_reads_the_same(options: Options, order: Order) -> Bool fails locality.Full {
  claim if succeeds { result }

  var heap = ObjectHeap.new(options)
  parent = heap.allocate(links: 1, bytes: 0)
  child = heap.allocate_with(links: 0, bytes: "Ezel")
  heap.set_link(parent, 0, child)
  _ = heap.follow(parent, 0)
  var roots = [parent]
  path_reads_the_same(edit heap, edit roots, 0, [0], order)
}

fn end_of_path(heap: ObjectHeap, start: Object, fields: [Int]) -> Object? {
  claim result == path_end(heap, start, fields)

  var object = start
  for done, field in fields {
    invariant path_end(heap, object, fields[done..]) == path_end(heap, start, fields)

    object = try heap.peek(object, field)
  }

  object
}

spec fn path_end(heap: ObjectHeap, start: Object, fields: [Int]) -> Object? {
  field = fields.first() else return start
  links = heap.view(start).links
  if 0 <= field < links.size and links[field] is some(next) {
    path_end(heap, next, fields[1..])
  } else {
    none
  }
}

proof fn path_is_kept(
  before: ObjectHeap,
  after: ObjectHeap,
  roots: [Object],
  start: Object,
  steps: Int,
  fields: [Int],
) {
  require before.is_valid(),
    before.has(start),
    steps >= 0,
    before.leads_to(roots, start, steps),
    after.keeps_values(before, roots)
  decreases fields.size

  spec (was, now) = (path_end(before, start, fields), path_end(after, after.moved(start), fields))
  claim if was is some(end) {
    now == after.moved(end)
      and before.has(end)
      and after.has(after.moved(end))
      and after.view(after.moved(end)).bytes == before.view(end).bytes
  } else {
    now is none
  }

  locality.path_reaches(before, roots, start, steps)
  links = before.view(start).links
  if fields.first() is some(field) and 0 <= field < links.size and links[field] is some(next) {
    locality.has_children(before, start, field)
    path_is_kept(before, after, roots, next, steps + 1, fields[1..])
  }
}
