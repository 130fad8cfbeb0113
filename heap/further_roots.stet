// Chooses which strong handles count as roots.
//
// A root is laid out ahead of whatever else leads to it. So a bookmark in the middle of a series
// would tear that series apart, unless it's passed over.

import ./marks { Marks }
import ./scout { Scout }
import ./words { Address, Memory }

// Adds each held object to the roots in turn, unless the roots so far lead to it.
pub fn add(memory: Memory, edit roots: List<Address>, held: [Address]) {
  if held.is_empty() { return }
  var reach = Reach { seen: Marks.new(memory.size()), stack: [], scout: Scout.new() }
  for root in reverse roots { reach.meet(memory, root) }
  for object in held {
    if not reach.finds(memory, object) {
      roots.push(object)
      reach.meet(memory, object)
    }
  }
}

// A search from the roots. The stack has the objects that it has seen but not yet looked inside.
type Reach { seen: Marks, stack: List<Address>, scout: Scout }

inline fn Reach.meet(edit self, memory: Memory, object: Address) {
  if @seen.add(object) and memory.outline.may_have_links(object) {
    memory.prefetch(object)
    @stack.push(object)
  }
}

// It searches only until it meets the object, and the next call goes on from there.
fn Reach.finds(edit self, memory: Memory, object: Address) -> Bool {
  while not @seen.contains(object) {
    parent = @stack.pop() else return false
    @scout.visit(memory, @seen, parent)
    for field in reverse 0..memory.header(parent).link_count() {
      link = memory.link(words.link_address(parent, field))
      if not link.is_empty() { @meet(memory, link.target()) }
    }
  }

  true
}
