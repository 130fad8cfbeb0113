// Finds the hot objects that are still alive.
//
// Following hot links from the roots wouldn't find them all. A program may follow one link once,
// keep what it found, and then spend hours below it.

import ./grain { Grain }
import ./marks { Marks }
import ./scout { Scout }
import ./search { Search }
import ./words { Address, Heat, Memory }

// Returns the live objects that have a hot link, depth first and in field order, so that a parent
// comes before its children. An object may be listed again later.
pub fn find_hot_objects(
  memory: Memory,
  roots: [Address],
  hot_threshold: Heat,
  grain: Grain,
) -> List<Address> {
  start = Search { seen: Marks.new(memory.size()), stack: roots.reversed() }
  outcome = search.finish(start, grain, (edit own, limit) => {
    advance(edit own.seen, edit own.stack, memory, hot_threshold, limit)
  })

  outcome.stretches.flatten() + outcome.shares.flatten()
}

fn advance(
  edit seen: Marks,
  edit stack: List<Address>,
  memory: Memory,
  hot_threshold: Heat,
  limit: Int,
) -> List<Address> {
  var hot_objects = List<Address>(), scout = Scout.new(), left = limit
  while left > 0 and stack.pop() is some(object) {
    if not seen.add(object) { continue }
    scout.visit(memory, seen, object)
    header = memory.header(object)
    left -= header.size()
    var is_hot = false
    for field in reverse 0..header.link_count() {
      link = memory.link(words.link_address(object, field))
      if link.is_empty() { continue }
      if link.heat() >= hot_threshold { is_hot = true }
      if not memory.outline.may_have_links(link.target()) { continue }
      memory.prefetch(link.target())
      seen.prefetch(link.target())
      stack.push(link.target())
    }

    if is_hot { hot_objects.push(object) }
  }

  hot_objects
}
