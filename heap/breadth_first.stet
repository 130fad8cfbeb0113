// Plans the layout that ordinary breadth-first copying gives.

import ./grain { Grain }
import ./marks { Marks }
import ./runs { Run, Runs }
import ./words { Address, Memory }

// How many places ahead in the queue an object starts to load.
const lookahead = 16

pub fn plan(memory: Memory, roots: [Address], grain: Grain) -> List<Run> {
  var queued = Marks.new(memory.size()), queue = Deque<Address>()
  for root in roots {
    if queued.add(root) { queue.push_back(root) }
  }

  var layout = Runs.new(grain.piece_size)
  while queue.pop_front() is some(object) {
    if queue.get(lookahead) is some(later) { memory.prefetch(later) }
    header = memory.header(object)
    layout.add(object, header.size())
    for field in 0..header.link_count() {
      link = memory.link(words.link_address(object, field))
      if not link.is_empty() and queued.add(link.target()) { queue.push_back(link.target()) }
    }
  }

  layout.finish()
}
