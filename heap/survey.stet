// Finds the hot objects that are still alive.
//
// Following hot links from the roots wouldn't find them all. A program may follow one link once,
// keep what it found, and then spend hours below it.

import ./grain { Grain }
import ./graph { Graph }
import ./marks { Marks }
import ./runs { Run }
import ./scout { Scout }
import ./search { Search, Visitor }
import ./words { Address, Heat, Memory }

// Returns the live objects that have a hot link, depth first and in field order. An object may be
// listed again later.
pub fn find_hot_objects(
  memory: Memory,
  roots: [Address],
  hot_threshold: Heat,
  grain: Grain,
) -> List<Address> {
  // However hot an object is, it's only found if a root leads to it.
  claim if (Graph { memory, roots }).is_valid() { (Graph { memory, roots }).are_live(result) }

  heap: ProofOnly<Graph> = proof_only(Graph { memory, roots })
  proof graph.roots_are_live(heap)
  start = Search { seen: Marks.new(memory.size()), stack: roots.reversed() }
  outcome = search.finish(start, Survey { hot_threshold }, memory, grain, heap)
  (outcome.stretches + outcome.shares).flat_map(found => found.map(run => run.from))
}

// Finds each hot object as a run of its own.
data Survey { hot_threshold: Heat }

Survey is Visitor {
  is_placing = false

  spec fn put_off(self) -> Marks { Marks.empty() }

  fn advance(
    edit self,
    edit own: Search,
    memory: Memory,
    limit: Int,
    heap: ProofOnly<Graph>,
  ) -> List<Run> {
    find_some(edit own.seen, edit own.stack, memory, @hot_threshold, limit, heap)
  }
}

fn find_some(
  edit seen: Marks,
  edit stack: List<Address>,
  memory: Memory,
  hot_threshold: Heat,
  limit: Int,
  heap: ProofOnly<Graph>,
) -> List<Run> {
  spec is_sound = identical(heap.memory, memory) and heap.are_live(old stack)
  claim if is_sound { runs.are_live(heap, result) and heap.are_live(stack) }
  claim every at: Int { seen.has(at) or not (old seen).has(at) }

  var hot_objects = List<Run>(), scout = Scout.new(), left = limit
  while left > 0 and stack.pop() is some(object) {
    invariant if is_sound { runs.are_live(heap, hot_objects) and heap.are_live(stack) }

    if not seen.add(object) { continue }
    prove if is_sound { heap.is_live(object) }
    scout.visit(memory, seen, object)
    header = memory.header(object)
    left -= header.size()
    var is_hot = false
    for field in reverse 0..header.link_count() {
      invariant if is_sound { heap.are_live(stack) }

      link = memory.link(words.link_address(object, field))
      if link.is_empty() { continue }
      if link.is_hot(hot_threshold) { is_hot = true }
      if not memory.outline.may_have_links(link.target()) { continue }
      memory.prefetch(link.target())
      seen.prefetch(link.target())
      proof graph.child_is_live(heap, object, field)
      stack.push(link.target())
    }

    proof if is_sound { runs.one_object(heap, object) }
    if is_hot {
      hot_objects.push(Run.between(object, Int(object) + header.size()))
    }
  }

  hot_objects
}
