// Plans a layout with the hot chains first, and everything else after them. Here and in the rest of
// heap/, a hot link is what README.md calls heavily used, and a cold link is any other.
//
// chains.stet chooses the order of the front.
//
// The far end is what's left, in the order in which a search from the roots meets it. That search
// goes by field order, and right through the front, so that heat on the way to an index doesn't let
// the index get to a series before the catalog does. Heat changes the far end in just two ways:
// - An object's hottest child still goes next, with its chain. That's `draw_ahead`.
// - An object's children go by rank if none of them has links. That's children.stet.

import ./chains
import ./children
import ./grain { Grain }
import ./graph { Graph }
import ./marks { Marks }
import ./rank { RankedLink }
import ./repeats
import ./runs { Run, Runs }
import ./scout { Scout }
import ./search { Search, Visitor }
import ./survey
import ./walks { Walk }
import ./words { Address, Heat, Memory, nowhere }

// Returns lists of runs, to be laid end to end. The first list is the front.
pub fn plan(
  memory: Memory,
  roots: [Address],
  hot_threshold: Heat,
  grain: Grain,
) -> List<List<Run>> {
  spec before = Graph { memory, roots }
  claim if before.is_valid() {
    objects = runs.all_objects(before, result)
    runs.are_all_live(before, result)
      and before.has_survivors(objects)
      and before.has_hottest_next(objects)
  }

  heap: ProofOnly<Graph> = proof_only(before)
  proof graph.roots_are_live(heap)
  hot_objects = survey.find_hot_objects(memory, roots, hot_threshold, grain)
  heads = chains.find_heads(memory, hot_objects, hot_threshold, heap)
  (front, placed) = place_front(memory, heads, grain, heap)
  spec first_walk = walk_from_nothing(heap)

  visitor = FarEnd { grain, unsearched: copy placed }
  start = Search { seen: placed, stack: roots.reversed() }
  prove if heap.is_valid() {
    heap.are_live(start.stack) and repeats.marks_objects(heap, start.seen)
  }

  spec second_walk = start.progress(visitor).walk(heap)
  var far_end = search.finish(start, visitor, memory, grain, heap)
  repeats.remove(edit far_end.shares, far_end.workers, memory, heap)
  spec far = runs.all_objects(heap, far_end.stretches) + runs.all_objects(heap, far_end.shares)
  proof if heap.is_valid() {
    walks.make_a_layout(first_walk, runs.objects_in(heap, front), second_walk, far)
  }

  var lists: List<List<Run>> = [front]
  lists.append(far_end.stretches)
  lists.append(far_end.shares)
  lists
}

// Places each head, then its hottest child and so on, until one is already placed. Returns the
// front, and a mark for each object in it.
fn place_front(
  memory: Memory,
  heads: [Address],
  grain: Grain,
  heap: ProofOnly<Graph>,
) -> (List<Run>, Marks) {
  spec walk = walk_from_nothing(heap)
  spec is_sound = identical(heap.memory, memory) and heap.are_live(heads)
  claim if is_sound {
    found = runs.objects_in(heap, result.0)
    runs.are_live(heap, result.0)
      and walk.has_placed(found, [])
      and walk.is_shown_by(found, result.1)
  }

  var layout = Runs.new(grain.piece_size, heap), placed = Marks.new(memory.size())
  for head in heads {
    invariant if is_sound { has_laid_out(walk, layout, placed, []) }

    proof if is_sound { walks.restarted(walk, layout.objects(), [head]) }
    var object = head
    while object != nowhere and placed.add(object) {
      invariant if is_sound { has_laid_out(walk, layout, placed, stack_of(object)) }

      object = place(edit layout, memory, object, proof_only(walk))
    }

    proof if is_sound and object != nowhere {
      walks.skipped(walk, layout.objects(), [], object, [])
    }
  }

  (layout.finish(), placed)
}

// Places an object, and returns its hottest child, which has to go next.
fn place(edit layout: Runs, memory: Memory, object: Address, walk: ProofOnly<Walk>) -> Address {
  spec heap = walk.heap
  spec found = (old layout).objects()
  spec is_sound = identical(heap.memory, memory)
    and is_laid_out_to(walk, old layout, [object])
    and not walk.is_placed(found, object)
  claim if is_sound {
    is_laid_out_to(walk, layout, stack_of(result)) and layout.objects() == found + [object]
  }

  layout.add(object, memory.header(object).size())
  hottest = rank.hottest_link(memory, object).target()
  proof if is_sound { walks.placed(walk, found, [], object, stack_of(hottest)) }
  hottest
}

spec fn walk_from_nothing(heap: Graph) -> Walk { Walk { heap, seen: Marks.empty(), stack: [] } }

spec fn stack_of(object: Int) -> [Int] {
  if object == nowhere { [] } else { [object] }
}

spec fn has_laid_out(walk: Walk, layout: Runs, placed: Marks, rest: [Int]) -> Bool {
  is_laid_out_to(walk, layout, rest) and walk.is_shown_by(layout.objects(), placed)
}

spec fn is_laid_out_to(walk: Walk, layout: Runs, rest: [Int]) -> Bool {
  identical(layout.heap, walk.heap) and layout.is_live() and walk.has_placed(layout.objects(), rest)
}

// Its search marks what's placed as seen. `unsearched` has those that were placed before the search
// came to them, in the front or drawn ahead, so that it has yet to look inside.
data FarEnd { grain: Grain, unsearched: Marks }

FarEnd is Visitor {
  is_placing = true

  spec fn put_off(self) -> Marks { @unsearched }

  fn advance(
    edit self,
    edit own: Search,
    memory: Memory,
    limit: Int,
    heap: ProofOnly<Graph>,
  ) -> List<Run> {
    @place_some(edit own, memory, limit, heap)
  }
}

// Searches all that the stack leads to, or about `limit` words of it, and places what's new. It's
// `simd` for the quicker shifts and bit counts that come with AVX2, and has no vectors.
simd fn FarEnd.place_some(
  edit self,
  edit own: Search,
  memory: Memory,
  limit: Int,
  heap: ProofOnly<Graph>,
) -> List<Run> {
  spec start = (old own).progress(old self)
  spec walk = start.walk(heap)
  spec is_sound = search.can_search(heap, memory, start)
  claim if is_sound {
    runs.are_live(heap, result)
      and search.has_advanced(heap, true, start, runs.objects_in(heap, result), own.progress(self))
  }

  var layout = Runs.new(@grain.piece_size, heap), ranked = List<RankedLink>()
  var scout = Scout.new(), left = limit
  spec var before = start
  while left > 0 and own.stack.pop() is some(object) {
    invariant identical(before, own.progress(self))
    invariant if is_sound {
      has_laid_out(walk, layout, own.seen, own.stack)
        and before.is_valid()
        and before.goes_on_from(heap, start)
    }

    left -= @visit(edit layout, edit own, memory, object, edit scout, edit ranked, proof_only(walk))
    proof if is_sound {
      search.searched(heap, start, before, object, own.progress(self))
    }

    spec before = own.progress(self)
  }

  layout.finish()
}

// Places an object if it's new, and looks inside it unless that's been done. Returns the words that
// it looked at.
inline fn FarEnd.visit(
  edit self,
  edit layout: Runs,
  edit own: Search,
  memory: Memory,
  object: Address,
  edit scout: Scout,
  edit ranked: List<RankedLink>,
  walk: ProofOnly<Walk>,
) -> Int {
  spec heap = walk.heap
  spec found = (old layout).objects()
  spec rest = old own.stack
  spec before = (old own).progress(old self)
  spec is_sound = identical(heap.memory, memory)
    and before.is_valid()
    and has_laid_out(walk, old layout, old own.seen, rest + [object])
  claim if is_sound {
    has_laid_out(walk, layout, own.seen, own.stack) and own.progress(self).is_valid()
  }

  claim if is_sound {
    rest.is_prefix_of(own.stack)
      and (before.has_searched(object) or heap.has_children_in(object, own.stack))
      and every at: Int {
        own.progress(self).has_searched(at) == (before.has_searched(at) or at == object)
      }
  }

  prove if is_sound { heap.is_live(object) and heap.are_live(rest) }
  is_new = own.seen.add(object)
  if not is_new and not @unsearched.remove(object) {
    proof if is_sound { walks.skipped(walk, found, rest, object, rest) }
    return 0
  }

  if memory.leaf_size(object) is some(size) {
    if is_new { layout.add(object, size) }
    proof if is_sound { graph.none_is_hottest(heap, object) }
    return size
  }

  scout.visit(memory, own.seen, object)
  header = memory.header(object)
  hottest =
    children.push(edit own.stack, memory, object, header, own.seen, edit ranked, proof_only(heap))
  if is_new {
    layout.add(object, header.size())
    proof if is_sound { walks.placed(walk, found, rest, object, stack_of(hottest)) }
    @draw_ahead(edit layout, edit own, memory, hottest, walk)
  }

  header.size()
}

// Places a hottest child, then its own and so on, until one is already placed or is the next that
// the search comes to. Most are, and to place them here too would read each of them twice.
inline fn FarEnd.draw_ahead(
  edit self,
  edit layout: Runs,
  edit own: Search,
  memory: Memory,
  hottest: Address,
  walk: ProofOnly<Walk>,
) {
  spec before = (old own).progress(old self)
  spec is_sound = identical(walk.heap.memory, memory)
    and walk.heap.are_live(old own.stack)
    and has_laid_out(walk, old layout, old own.seen, stack_of(hottest))
  claim own.stack == old own.stack and if before.is_valid() { own.progress(self).is_valid() }
  claim every at: Int {
    own.progress(self).has_searched(at) == before.has_searched(at)
  }

  claim if is_sound { has_laid_out(walk, layout, own.seen, own.stack) }

  next = own.stack.last() else nowhere
  var object = hottest
  while object != next and object != nowhere and own.seen.add(object) {
    invariant if is_sound { has_laid_out(walk, layout, own.seen, stack_of(object)) }

    @unsearched.add(object)
    object = place(edit layout, memory, object, walk)
  }

  proof if is_sound {
    walks.handed_over(walk, layout.objects(), stack_of(object), own.stack)
  }
}
