// Plans a layout with the heavily used chains first, and everything else after them.
//
// chains.stet chooses the order of the front.
//
// The far end is what's left, in the order in which a search from the roots meets it. That search
// goes by field order, and right through the front, so that heat on the way to an index doesn't let
// the index get to a series before the catalog does.

import ./chains
import ./grain { Grain }
import ./graph { Graph }
import ./marks { Marks }
import ./rank { RankedLink }
import ./repeats
import ./runs { Run, Runs }
import ./scout { Scout }
import ./search { Search, Visitor }
import ./survey
import ./walks { Walk }
import ./words { Address, Header, Heat, Memory, nowhere }

// Returns lists of runs, to be laid end to end. The first list is the front.
pub fn plan(
  memory: Memory,
  roots: [Address],
  hot_threshold: Heat,
  grain: Grain,
) -> List<List<Run>> {
  spec before = Graph { memory, roots }
  claim if before.is_valid() {
    objects = runs.all_objects(before, result)
    runs.are_all_live(before, result)
      and before.has_survivors(objects)
      and before.has_hottest_next(objects)
  }

  heap: ProofOnly<Graph> = proof_only(before)
  proof graph.roots_are_live(heap)
  hot_objects = survey.find_hot_objects(memory, roots, hot_threshold, grain)
  heads = chains.find_heads(memory, hot_objects, hot_threshold, heap)
  var start = Search {
    seen: Marks.new(memory.size()),
    unsearched: Marks.new(memory.size()),
    stack: roots.reversed(),
  }

  first_walk: ProofOnly<Walk> = proof_only(Walk { heap, seen: start.seen, stack: [] })
  var layout = Runs.new(grain.piece_size, heap)
  for head in heads {
    place_chain(edit layout, edit start, memory, head, first_walk)
  }

  front = layout.finish()
  prove if heap.is_valid() {
    heap.are_live(start.stack) and repeats.marks_objects(heap, start.seen)
  }

  spec second_walk = start.walk(heap)
  var far_end = search.finish(start, FarEnd { grain }, memory, grain, heap)
  repeats.remove(edit far_end.shares, far_end.workers, memory, heap)
  spec far = runs.all_objects(heap, far_end.stretches) + runs.all_objects(heap, far_end.shares)
  proof if heap.is_valid() {
    walks.make_a_layout(first_walk, runs.objects_in(heap, front), second_walk, far)
  }

  var lists: List<List<Run>> = [front]
  lists.append(far_end.stretches)
  lists.append(far_end.shares)
  lists
}

// Places an object, then its hottest child and so on, until one is already placed.
fn place_chain(
  edit layout: Runs,
  edit own: Search,
  memory: Memory,
  first: Address,
  walk: ProofOnly<Walk>,
) {
  spec heap = walk.heap
  spec is_sound =
    identical(heap.memory, memory) and has_laid_out(walk, old layout, old own.seen, [first])
  claim own.stack == old own.stack
  claim every at: Int { own.has_searched(at) == (old own).has_searched(at) }
  claim if is_sound { has_laid_out(walk, layout, own.seen, []) }

  var object = first
  while object != nowhere and own.seen.add(object) {
    own.unsearched.add(object)
    layout.add(object, memory.header(object).size())
    object = rank.hottest_link(memory, object).target()
  }
}

spec fn has_laid_out(walk: Walk, layout: Runs, placed: Marks, rest: [Int]) -> Bool {
  identical(layout.heap, walk.heap)
    and layout.is_live()
    and walk.has_placed(layout.objects(), rest)
    and walk.is_shown_by(layout.objects(), placed)
}

data FarEnd { grain: Grain }

FarEnd is Visitor {
  spec fn is_placing(self) -> Bool { true }

  fn advance(
    self,
    edit own: Search,
    memory: Memory,
    limit: Int,
    heap: ProofOnly<Graph>,
  ) -> List<Run> {
    place_far(edit own, memory, @grain, limit, heap)
  }
}

// Searches all that the stack leads to, or about `limit` words of it, and places what's new.
fn place_far(
  edit own: Search,
  memory: Memory,
  grain: Grain,
  limit: Int,
  heap: ProofOnly<Graph>,
) -> List<Run> {
  spec start = old own
  spec walk = start.walk(heap)
  spec is_sound = search.can_search(heap, memory, start)
  claim if is_sound {
    runs.are_live(heap, result)
      and search.has_advanced(heap, true, start, runs.objects_in(heap, result), own)
  }

  var layout = Runs.new(grain.piece_size, heap), ranked = List<RankedLink>()
  var scout = Scout.new(), left = limit
  while left > 0 and own.stack.pop() is some(object) {
    is_new = own.seen.add(object)
    if not is_new and not own.unsearched.remove(object) { continue }
    if memory.leaf_size(object) is some(size) {
      if is_new { layout.add(object, size) }
      left -= size
      continue
    }

    scout.visit(memory, own.seen, object)
    header = memory.header(object)
    left -= header.size()
    is_by_rank = push_far(edit own.stack, memory, object, header, own.seen, edit ranked)
    if not is_new { continue }
    layout.add(object, header.size())
    if is_by_rank { continue }
    hottest = rank.hottest_link(memory, object).target()
    place_chain(edit layout, edit own, memory, hottest, proof_only(walk))
  }

  layout.finish()
}

// Pushes all of an object's children, and leaves the first on top. They go in field order, unless
// none of them has links. Such children can't lead into a series, so they go by rank. Returns
// whether they're in order of rank, as they nearly always are.
inline fn push_far(
  edit stack: List<Address>,
  memory: Memory,
  object: Address,
  header: Header,
  placed: Marks,
  edit ranked: List<RankedLink>,
) -> Bool {
  height = stack.size
  var later_heat = 0, is_by_rank = true
  for field in reverse 0..header.link_count() {
    link = memory.link(words.link_address(object, field))
    if link.is_empty() { continue }
    if link.heat() < later_heat { is_by_rank = false }
    later_heat = link.heat()
    placed.prefetch(link.target())
    if memory.outline.may_have_links(link.target()) { memory.prefetch(link.target()) }
    stack.push(link.target())
  }

  if is_by_rank or stack[height..].any(child => memory.header(child).link_count() > 0) {
    return is_by_rank
  }

  stack.truncate(height)
  rank.rank_links(memory, object, edit ranked)
  push_children(edit stack, memory, ranked)
  true
}

// Leaves the first link's target on top.
fn push_children(edit stack: List<Address>, memory: Memory, links: [RankedLink]) {
  claim stack == old stack + rank.targets(memory, rank.addresses(links)).reversed()

  for link in reverse links {
    child = memory.link(link.address()).target()
    memory.prefetch(child)
    stack.push(child)
  }
}
