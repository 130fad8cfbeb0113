// Chooses which strong handles count as roots.
//
// Breadth first, a root is laid out ahead of whatever else leads to it. So a bookmark in the middle
// of a series would be taken out of it, unless it's passed over.

part proofs/further_roots

import ./graph { Graph }
import ./marks { Marks }
import ./scout { Scout }
import ./words { Address, Memory, nowhere }

// The roots, and then each held object in turn, unless the roots so far lead to it.
pub spec fn extended(memory: Memory, roots: [Int], held: [Int]) -> [Int] {
  claim roots.is_prefix_of(result) and every root in result { roots.has(root) or held.has(root) }

  last = held.last() else return roots
  earlier = extended(memory, roots, held[..held.size - 1])
  if (Graph { memory, roots: earlier }).is_live(last) { earlier } else { earlier + [last] }
}

pub fn add(memory: Memory, edit roots: List<Address>, held: [Address]) {
  spec is_sound = (Graph { memory, roots: old roots }).is_valid()
    and every object in held { memory.is_object(object) }
  claim if is_sound { roots == extended(memory, old roots, held) }

  // No object is lost by being passed over.
  claim if is_sound { (Graph { memory, roots }).are_live(held) }

  if held.is_empty() { return }
  var reach = Reach { seen: Marks.new(memory.size()), stack: [], scout: Scout.new() }
  proof graph.roots_are_live(Graph { memory, roots })
  for index, root in reverse roots {
    invariant if is_sound {
      reach.is_in(Graph { memory, roots }, nowhere)
        and every met in roots[index..] { reach.seen.has(met) }
    }

    reach.meet(memory, root, proof_only(Graph { memory, roots }))
  }

  for index, object in held {
    invariant if is_sound {
      roots == extended(memory, old roots, held[..index])
        and reach.is_from(Graph { memory, roots })
        and every earlier in held[..index] { reach.seen.has(earlier) }
    }

    if not reach.finds(memory, object, proof_only(Graph { memory, roots })) {
      proof if is_sound { one_more_root(reach, Graph { memory, roots }, object) }
      roots.push(object)
      reach.meet(memory, object, proof_only(Graph { memory, roots }))
    }
  }
}

// A search from the roots. The stack has the objects that it has seen but not yet looked inside.
type Reach { seen: Marks, stack: List<Address>, scout: Scout }

inline fn Reach.meet(edit self, memory: Memory, object: Address, heap: ProofOnly<Graph>) {
  claim every at: Int { @seen.has(at) == ((old @seen).has(at) or at == object) }
  claim every open: Int {
    if identical(heap.memory, memory) and heap.is_live(object) and (old self).is_in(heap, open) {
      @is_in(heap, open)
    }
  }

  proof words.field_facts(memory, object, 0)
  if @seen.add(object) and memory.outline.may_have_links(object) {
    memory.prefetch(object)
    @stack.push(object)
  }
}

// It searches only until it meets the object, and the next call goes on from there.
fn Reach.finds(edit self, memory: Memory, object: Address, heap: ProofOnly<Graph>) -> Bool {
  spec is_sound = identical(heap.memory, memory) and (old self).is_from(heap)
  claim if is_sound {
    @is_from(heap) and result == heap.is_live(object) and result == @seen.has(object)
  }

  claim every at: Int { @seen.has(at) or not (old @seen).has(at) }

  while not @seen.contains(object) {
    invariant if is_sound { @is_from(heap) }

    proof unfold @is_in(heap, nowhere)
    proof if is_sound and @stack.is_empty() { all_is_seen(heap, @seen, object) }
    parent = @stack.pop() else return false
    @scout.visit(memory, @seen, parent)
    spec before = self
    for field in reverse 0..memory.header(parent).link_count() {
      invariant every at: Int { @seen.has(at) or not before.seen.has(at) }
      invariant if is_sound {
        @is_in(heap, parent) and every later in field..memory.links_of(parent) {
          heap.child(parent, later) == nowhere or @seen.has(heap.child(parent, later))
        }
      }

      link = memory.link(words.link_address(parent, field))
      proof graph.child_is_live(heap, parent, field)
      if not link.is_empty() { @meet(memory, link.target(), heap) }
    }
  }

  true
}
