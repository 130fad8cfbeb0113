// Plans the layout that ordinary breadth-first copying gives.

import ./grain { Grain }
import ./graph { Graph }
import ./marks { Marks }
import ./runs { Run, Runs }
import ./words { Address, Memory }

// How many places ahead in the queue an object starts to load.
const lookahead = 16

pub fn plan(memory: Memory, roots: [Address], grain: Grain) -> List<Run> {
  spec heap = Graph { memory, roots }
  claim if heap.is_valid() {
    runs.are_live(heap, result) and heap.has_survivors(runs.objects_in(heap, result))
  }

  proof graph.roots_are_live(heap)
  var queue = Queue.new(memory.size())
  for index, root in roots {
    invariant queue.done == [] and every earlier in roots[..index] { queue.all().has(earlier) }
    invariant if heap.is_valid() { heap.are_live(queue.all()) }

    queue.add(root)
  }

  var layout = Runs.new(grain.piece_size, proof_only(heap))
  while queue.next() is some(object) {
    invariant every root in roots { queue.all().has(root) }
    invariant if heap.is_valid() {
      heap.are_live(queue.all()) and layout.is_live() and layout.objects() == queue.done
    }

    invariant every parent in queue.done { heap.has_children_in(parent, queue.all()) }

    if queue.waiting.get(lookahead) is some(later) { memory.prefetch(later) }
    header = memory.header(object)
    layout.add(object, header.size())
    spec before = queue
    for field in 0..header.link_count() {
      invariant queue.done == before.done and every other in before.all() { queue.all().has(other) }
      invariant if heap.is_valid() { heap.are_live(queue.all()) }
      invariant every earlier in 0..field {
        heap.child(object, earlier) == words.nowhere or queue.all().has(heap.child(object, earlier))
      }

      link = memory.link(words.link_address(object, field))
      proof graph.child_is_live(heap, object, field)
      if not link.is_empty() { queue.add(link.target()) }
    }
  }

  layout.finish()
}

// Lets each object in just once.
type Queue { queued: Marks, waiting: Deque<Address>, done: ProofOnly<List<Int>> }
  claim every at: Int { @queued.has(at) == (@done + @waiting.items()).has(at) }
  claim graph.are_distinct(@done + @waiting.items())

// Every object that has been let in.
spec fn Queue.all(self) -> [Int] { @done + @waiting.items() }

fn Queue.new(heap_size: Size) -> Queue {
  claim result.all() == []

  Queue { queued: Marks.new(heap_size), waiting: Deque(), done: proof_only([]) }
}

inline fn Queue.add(edit self, object: Address) {
  claim @done == old @done
  claim @all()
    == if (old self).all().has(object) { (old self).all() } else { (old self).all() + [object] }

  if @queued.add(object) { @waiting.push_back(object) }
}

inline fn Queue.next(edit self) -> Address? {
  claim @all() == (old self).all()
  claim if result is some(object) {
    @done == old @done + [object]
  } else {
    @done == old @done and @done == @all()
  }

  object = try @waiting.pop_front()
  @done = proof_only(@done + [object])
  object
}
