// Collects the largest object that the format allows in bytes, and then the largest in links, each
// with neighbors beyond the first 4 GiB. It needs about 9 GB of memory.

import locality { ObjectHeap, Options, Order }
import ../test/support { check }

fn check_giant(links: locality.LinkCount, bytes: locality.ByteCount, order: Order) {
  var heap = ObjectHeap.new(Options { sample_interval: 1 })
  giant = heap.allocate(links, bytes)
  heap.bytes(giant)[bytes - 1] = 7
  leaf = heap.allocate_with(links: 0, bytes: "leaf")
  parent = heap.allocate(links: 1, bytes: 0)
  heap.set_link(parent, 0, giant)
  heap.set_link(giant, links - 1, leaf)
  _ = heap.follow(parent, 0)
  _ = heap.follow(giant, links - 1)

  // The second swap puts both links back.
  heap.swap_links(parent, 0, giant, links - 1)
  check(heap.peek(parent, 0) == leaf and heap.peek(giant, links - 1) == giant, "links are swapped")
  heap.swap_links(giant, links - 1, parent, 0)

  handles = [heap.weak_handle(leaf), heap.strong_handle(leaf)]
  var roots = [parent]
  report = heap.collect(edit roots, order)
  moved_giant = heap.peek(roots[0], 0) else panic("the giant was lost")
  moved_leaf = heap.peek(moved_giant, links - 1) else panic("the leaf was lost")
  check(report.live_objects == 3 and report.freed_bytes == 0, "everything survives")
  check(heap.bytes(moved_giant).size == bytes, "the giant keeps its size")
  check(heap.bytes(moved_giant)[bytes - 1] == 7, "the giant keeps its bytes")
  check(heap.bytes(moved_leaf) == "leaf".bytes, "the leaf keeps its bytes")
  check(heap.offset(moved_leaf) == 16 + heap.size_of(moved_giant), "the leaf follows the giant")
  check(handles.all(handle => heap.object_of(handle) == moved_leaf), "handles follow the leaf")
  check(0 <= report.lines_after - bytes / 64 <= 3, "the report counts the bytes and not the links")
}

fn main() {
  for order in Order.all {
    check_giant(links: 1, bytes: (1 << 32) - 1, order)
    check_giant(links: (1 << 29) - 1, bytes: 1, order)
  }

  Console.print("passed")
}
