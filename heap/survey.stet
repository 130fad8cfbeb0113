// Finds the hot objects that are still alive.
//
// Following hot links from the roots wouldn't find them all. A program may follow one link once,
// keep what it found, and then spend hours below it.

import ./marks { Marks }
import ./words { Address, Heat, Memory }

// Returns the live objects that have a hot link, depth first and in field order, so that a parent
// comes before its children.
pub fn find_hot_objects(memory: Memory, roots: [Address], hot_threshold: Heat) -> List<Address> {
  var hot_objects = List<Address>(), stack = roots.reversed(), seen = Marks.new(memory.size())
  while stack.pop() is some(object) {
    if not seen.add(object) { continue }
    var is_hot = false
    for field in reverse 0..memory.header(object).link_count() {
      link = memory.link(words.link_address(object, field))
      if link.is_empty() { continue }
      if link.heat() >= hot_threshold { is_hot = true }
      memory.prefetch(link.target())
      stack.push(link.target())
    }

    if is_hot { hot_objects.push(object) }
  }

  hot_objects
}
