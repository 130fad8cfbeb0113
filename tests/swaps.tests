// What a program sees of swapping two links.

import sim
import ../locality { Object, ObjectHeap, Options, Order }
import ./helpers { add, child, follow_times, heap_that_samples_all, panics }

// Each link's leaf, or a dash if it's empty, and its heat.
fn ObjectHeap.links(self, object: Object) -> Text {
  links = List.filled_by(@link_count(object), field => {
    name = if @peek(object, field) is some(leaf) { @bytes(leaf).utf8_lossy() } else { "-" }
    "{name}:{@heat(object, field)}"
  })

  links.join(" ")
}

// The object's offset, and then its children's in field order.
fn ObjectHeap.offsets(self, object: Object) -> List<Int> {
  [@offset(object)]
    + List.filled_by(@link_count(object), field => @offset(child(self, object, field)))
}

test "each link gets the other's target and heat, and a collection goes by that heat" {
  var heap = heap_that_samples_all()
  list = add(edit heap, "list -> X:1 Y Z:5")
  heap.swap_links(list, 0, list, 2)
  expect heap.links(list) == "Z:5 Y:0 X:1"

  var roots = [list]
  expect heap.collect(edit roots).hot_bytes == 48
  expect heap.links(roots[0]) == "Z:2 Y:0 X:0" and heap.offsets(roots[0]) == [0, 32, 64, 48]
}

test "equal heat is settled by the fields that the links are in now" {
  var heap = heap_that_samples_all()
  list = add(edit heap, "list -> X:3 Y Z:3")
  heap.swap_links(list, 0, list, 2)

  var roots = [list]
  expect heap.collect(edit roots).hot_bytes == 64
  expect heap.links(roots[0]) == "Z:1 Y:0 X:1" and heap.offsets(roots[0]) == [0, 32, 64, 48]
}

test "heat that's swapped into another object is added to by samples there" {
  var heap = heap_that_samples_all()
  (a, b) = (add(edit heap, "A -> P Q:4"), add(edit heap, "B -> R S"))
  heap.swap_links(a, 1, b, 1)
  expect heap.links(a) == "P:0 S:0" and heap.links(b) == "R:0 Q:4"
  follow_times(edit heap, b, 1, 1)
  expect heap.heat(b, 1) == 5

  var roots = [a, b]
  expect heap.collect(edit roots).hot_bytes == 40
  expect heap.links(roots[0]) == "P:0 S:0" and heap.offsets(roots[0]) == [40, 64, 80]
  expect heap.links(roots[1]) == "R:0 Q:2" and heap.offsets(roots[1]) == [0, 96, 24]
}

test "the link that ends up empty has no heat, and keeps nothing alive" {
  var heap = heap_that_samples_all()
  (a, b) = (add(edit heap, "A -> Q:3"), add(edit heap, "B -> -"))
  q = child(heap, a, 0)
  handle = heap.weak_handle(q)
  if each(false, true) { heap.swap_links(a, 0, b, 0) } else { heap.swap_links(b, 0, a, 0) }
  expect heap.links(a) == "-:0" and heap.links(b) == "Q:3" and heap.object_of(handle) == q

  var roots = [a]
  report = heap.collect(edit roots)
  expect report.live_objects == 1 and report.freed_bytes == 32 and heap.object_of(handle) is none
}

test "two empty links stay empty and cold" {
  var heap = heap_that_samples_all()
  list = add(edit heap, "list -> X:3 Y")
  for field in 0..2 { heap.set_link(list, field, none) }
  heap.swap_links(list, 0, list, 1)
  expect heap.links(list) == "-:0 -:0"
}

test "links to the same object exchange their heat, and only a new target drops it" {
  var heap = heap_that_samples_all()
  list = add(edit heap, "list -> X:3 X:1")
  (x, y) = (child(heap, list, 0), add(edit heap, "Y"))
  heap.swap_links(list, 0, list, 1)
  expect heap.links(list) == "X:1 X:3"
  heap.swap_links(list, 1, list, 1)
  expect heap.links(list) == "X:1 X:3"
  heap.set_link(list, 1, x)
  expect heap.links(list) == "X:1 X:3"
  heap.set_link(list, 1, y)
  expect heap.links(list) == "X:1 Y:0"
}

type Side = current | past_the_end | negative | outdated | foreign

test "a missing field, or an outdated or foreign Object, is refused on either side" {
  (first, second) = (each(Side.all), each(Side.all))
  sim.allow_panics(1)
  expect (first != :current or second != :current) == panics(() => {
    var heap = heap_that_samples_all()
    outdated = add(edit heap, "list -> X Y Z")
    var roots = [outdated]
    heap.collect(edit roots)
    foreign = heap.duplicate(roots).objects[0]
    sides = [first, second].map(side => match side {
      :current => (roots[0], 2)
      :past_the_end => (roots[0], 3)
      :negative => (roots[0], -1)
      :outdated => (outdated, 2)
      :foreign => (foreign, 2)
    })

    heap.swap_links(sides[0].0, sides[0].1, sides[1].0, sides[1].1)
  })
}

test "a swap takes no sample, and doesn't count toward the next" {
  var heap = ObjectHeap.new()
  list = add(edit heap, "list -> X Y Z")
  var twin = heap.duplicate([list])
  for follows in 0..3000 {
    _ = twin.heap.follow(twin.objects[0], follows % 3)
    _ = heap.follow(list, follows % 3)
    for _ in 0..2 { heap.swap_links(list, 0, list, 2) }
  }

  expect heap.links(list) == twin.heap.links(twin.objects[0])
  expect [0, 1, 2].all(field => heap.heat(list, field) > 0)
}

// Adds a list whose field n leads to a leaf that holds the number n.
fn ObjectHeap.numbered_list(edit self, count: locality.LinkCount) -> Object {
  list = @allocate(links: count, bytes: 0)
  for n in 0..count {
    @set_link(list, n, @allocate_with(links: 0, bytes: u64(n).le_bytes()))
  }

  list
}

fn ObjectHeap.move_to_top(edit self, list: Object, from: Int) {
  for field in reverse 0..from { @swap_links(list, field + 1, list, field) }
}

test "swaps move the last of 50,000 leaves to the top in no room, and none loses its heat" {
  var heap = heap_that_samples_all()
  list = heap.numbered_list(50_000)
  for n in 0..50_000 { follow_times(edit heap, list, n, n % 7) }
  expect sim.bytes_allocated(() => heap.move_to_top(list, 49_999)) == 0

  expect heap.heat(list, 0) == 5
  for n in 0..50_000 {
    field = (n + 1) % 50_000
    expect heap.bytes(child(heap, list, field)).load_le64(0) == n
      and heap.heat(list, field) == n % 7
  }
}

test "the hundred most read titles lie where they would have without the move" {
  var heap = heap_that_samples_all()
  list = heap.numbered_list(50_000)
  favorites = List.filled_by(100, rank => 499 * rank)
  for rank, field in favorites { follow_times(edit heap, list, field, 2 + rank % 10) }
  var unmoved = heap.duplicate([list]), roots = [list]
  heap.move_to_top(list, 49_999)

  expect heap.collect(edit roots).hot_bytes == unmoved.heap.collect(edit unmoved.objects).hot_bytes
  for field in favorites {
    expect heap.offset(child(heap, roots[0], field + 1))
      == unmoved.heap.offset(child(unmoved.heap, unmoved.objects[0], field))
  }
}

// The three visits touch A's header, both of its links, and the two words of each leaf. If they
// moved with the heat, B's header would count too.
test "a recorded visit stays with the field that it went through" {
  var heap = heap_that_samples_all(Options { line_size: 8 })
  (a, b) = (add(edit heap, "A -> P:1 Q:2"), add(edit heap, "B -> R"))
  heap.swap_links(a, 1, b, 0)

  var roots = [a, b]
  report = heap.collect(edit roots, each(Order.all))
  expect report.lines_before == 7 and report.lines_after == 7
}
