// Plans a layout with the heavily used chains first, and everything else after them.
//
// chains.stet chooses the order of the front.
//
// The far end is what's left, in the order in which a search from the roots meets it. That search
// goes by field order, and right through the front, so that heat on the way to an index doesn't let
// the index get to a series before the catalog does.

import ./chains
import ./grain { Grain }
import ./graph { Graph }
import ./marks { Marks }
import ./rank { RankedLink }
import ./repeats
import ./runs { Run, Runs }
import ./scout { Scout }
import ./search { Search, Visitor }
import ./survey
import ./walks { Walk }
import ./words { Address, Header, Heat, Memory, nowhere }

// Returns lists of runs, to be laid end to end. The first list is the front.
pub fn plan(
  memory: Memory,
  roots: [Address],
  hot_threshold: Heat,
  grain: Grain,
) -> List<List<Run>> {
  spec before = Graph { memory, roots }
  claim if before.is_valid() {
    objects = runs.all_objects(before, result)
    runs.are_all_live(before, result)
      and before.has_survivors(objects)
      and before.has_hottest_next(objects)
  }

  heap: ProofOnly<Graph> = proof_only(before)
  proof graph.roots_are_live(heap)
  hot_objects = survey.find_hot_objects(memory, roots, hot_threshold, grain)
  heads = chains.find_heads(memory, hot_objects, hot_threshold, heap)
  var start = Search {
    seen: Marks.new(memory.size()),
    unsearched: Marks.new(memory.size()),
    stack: roots.reversed(),
  }

  first_walk: ProofOnly<Walk> = proof_only(Walk { heap, seen: start.seen, stack: [] })
  var layout = Runs.new(grain.piece_size, heap)
  for head in heads {
    invariant identical(layout.heap, heap) and every at: Int { not start.has_searched(at) }
    invariant start.stack == roots.reversed() and start.is_valid()
    invariant if heap.is_valid() { has_laid_out(first_walk, layout, start.seen, []) }

    proof if heap.is_valid() { walks.restarted(first_walk, layout.objects(), [head]) }
    place_chain(edit layout, edit start, memory, head, first_walk)
  }

  front = layout.finish()
  prove if heap.is_valid() {
    heap.are_live(start.stack) and repeats.marks_objects(heap, start.seen)
  }

  spec second_walk = start.walk(heap)
  var far_end = search.finish(start, FarEnd { grain }, memory, grain, heap)
  repeats.remove(edit far_end.shares, far_end.workers, memory, heap)
  spec far = runs.all_objects(heap, far_end.stretches) + runs.all_objects(heap, far_end.shares)
  proof if heap.is_valid() {
    walks.make_a_layout(first_walk, runs.objects_in(heap, front), second_walk, far)
  }

  var lists: List<List<Run>> = [front]
  lists.append(far_end.stretches)
  lists.append(far_end.shares)
  lists
}

// Places an object, then its hottest child and so on, until one is already placed.
fn place_chain(
  edit layout: Runs,
  edit own: Search,
  memory: Memory,
  first: Address,
  walk: ProofOnly<Walk>,
) {
  spec heap = walk.heap
  spec is_sound =
    identical(heap.memory, memory) and has_laid_out(walk, old layout, old own.seen, stack_of(first))
  claim own.stack == old own.stack and if (old own).is_valid() { own.is_valid() }
  claim every at: Int { own.has_searched(at) == (old own).has_searched(at) }
  claim if is_sound { has_laid_out(walk, layout, own.seen, []) }

  var object = first
  while object != nowhere and own.seen.add(object) {
    invariant if is_sound { has_laid_out(walk, layout, own.seen, stack_of(object)) }

    spec (found, placing) = (layout.objects(), object)
    own.unsearched.add(object)
    layout.add(object, memory.header(object).size())
    object = rank.hottest_link(memory, object).target()
    proof if is_sound { walks.placed(walk, found, [], placing, stack_of(object)) }
  }

  proof if is_sound and object != nowhere { walks.skipped(walk, layout.objects(), [], object, []) }
}

spec fn stack_of(object: Int) -> [Int] {
  if object == nowhere { [] } else { [object] }
}

spec fn has_laid_out(walk: Walk, layout: Runs, placed: Marks, rest: [Int]) -> Bool {
  identical(layout.heap, walk.heap)
    and layout.is_live()
    and walk.has_placed(layout.objects(), rest)
    and walk.is_shown_by(layout.objects(), placed)
}

data FarEnd { grain: Grain }

FarEnd is Visitor {
  spec fn is_placing(self) -> Bool { true }

  fn advance(
    self,
    edit own: Search,
    memory: Memory,
    limit: Int,
    heap: ProofOnly<Graph>,
  ) -> List<Run> {
    place_far(edit own, memory, @grain, limit, heap)
  }
}

// Searches all that the stack leads to, or about `limit` words of it, and places what's new.
fn place_far(
  edit own: Search,
  memory: Memory,
  grain: Grain,
  limit: Int,
  heap: ProofOnly<Graph>,
) -> List<Run> {
  spec start = old own
  spec walk = start.walk(heap)
  spec is_sound = search.can_search(heap, memory, start)
  claim if is_sound {
    runs.are_live(heap, result)
      and search.has_advanced(heap, true, start, runs.objects_in(heap, result), own)
  }

  var layout = Runs.new(grain.piece_size, heap), ranked = List<RankedLink>()
  var scout = Scout.new(), left = limit
  spec var before = own
  while left > 0 and own.stack.pop() is some(object) {
    invariant identical(before, own)
    invariant if is_sound {
      has_laid_out(walk, layout, own.seen, own.stack)
        and own.is_valid()
        and own.goes_on_from(heap, start)
    }

    left -= visit(edit layout, edit own, memory, object, edit scout, edit ranked, proof_only(walk))
    proof if is_sound { search.searched(heap, start, before, object, own) }
    spec before = own
  }

  layout.finish()
}

// Places an object if it's new, and looks inside it unless that's been done. Returns the words that
// it looked at.
inline fn visit(
  edit layout: Runs,
  edit own: Search,
  memory: Memory,
  object: Address,
  edit scout: Scout,
  edit ranked: List<RankedLink>,
  walk: ProofOnly<Walk>,
) -> Int {
  spec heap = walk.heap
  spec found = (old layout).objects()
  spec rest = old own.stack
  spec is_sound = identical(heap.memory, memory)
    and (old own).is_valid()
    and has_laid_out(walk, old layout, old own.seen, rest + [object])
  claim if is_sound {
    has_laid_out(walk, layout, own.seen, own.stack) and own.is_valid()
  }

  claim if is_sound {
    rest.is_prefix_of(own.stack)
      and ((old own).has_searched(object) or heap.has_children_in(object, own.stack))
      and every at: Int {
        own.has_searched(at) == ((old own).has_searched(at) or at == object)
      }
  }

  prove if is_sound { heap.is_live(object) and heap.are_live(rest) }
  is_new = own.seen.add(object)
  if not is_new and not own.unsearched.remove(object) {
    proof if is_sound { walks.skipped(walk, found, rest, object, rest) }
    return 0
  }

  if memory.leaf_size(object) is some(size) {
    if is_new { layout.add(object, size) }
    proof if is_sound { graph.none_is_hottest(heap, object) }
    return size
  }

  scout.visit(memory, own.seen, object)
  header = memory.header(object)
  is_by_rank =
    push_far(edit own.stack, memory, object, header, own.seen, edit ranked, proof_only(heap))
  if not is_new { return header.size() }

  layout.add(object, header.size())
  if is_by_rank {
    proof if is_sound { walks.placed(walk, found, rest, object, own.stack) }
  } else {
    hottest = rank.hottest_link(memory, object).target()
    proof if is_sound { walks.placed(walk, found, rest, object, stack_of(hottest)) }
    place_chain(edit layout, edit own, memory, hottest, walk)
    proof if is_sound { walks.restarted(walk, layout.objects(), own.stack) }
  }

  header.size()
}

// Pushes all of an object's children, and leaves the first on top. They go in field order, unless
// none of them has links. Such children can't lead into a series, so they go by rank. Returns
// whether they're in order of rank, as they nearly always are.
inline fn push_far(
  edit stack: List<Address>,
  memory: Memory,
  object: Address,
  header: Header,
  placed: Marks,
  edit ranked: List<RankedLink>,
  heap: ProofOnly<Graph>,
) -> Bool {
  proved require header == memory.header_at(object)
  spec is_sound =
    identical(heap.memory, memory) and heap.is_live(object) and heap.are_live(old stack)
  claim (old stack).is_prefix_of(stack)
  claim if is_sound {
    heap.are_live(stack)
      and heap.has_children_in(object, stack)
      and if result {
        [Int(nowhere), walks.top(stack)].has(heap.hottest_child(object))
      }
  }

  height = stack.size
  var later_heat = 0, is_by_rank = true
  spec var links: [Int] = []
  for field in reverse 0..header.link_count() {
    invariant stack == old stack + rank.targets(memory, links).reversed()
    invariant if is_by_rank {
      rank.ranks_between(memory, object + 1 + field, object + 1 + header.link_count(), links)
        and every at in links { memory.link_at(at).heat() <= later_heat }
    }

    invariant if is_sound {
      heap.are_live(stack) and every later in field..header.link_count() {
        heap.child(object, later) == nowhere or stack.has(heap.child(object, later))
      }
    }

    link = memory.link(words.link_address(object, field))
    if link.is_empty() { continue }
    if link.heat() < later_heat { is_by_rank = false }
    later_heat = link.heat()
    placed.prefetch(link.target())
    if memory.outline.may_have_links(link.target()) { memory.prefetch(link.target()) }
    proof graph.child_is_live(heap, object, field)
    stack.push(link.target())
    spec links = [object + 1 + field] + links
  }

  if is_by_rank or stack[height..].any(child => memory.header(child).link_count() > 0) {
    proof if is_sound and is_by_rank { rank.ranking_has_children(heap, object, links) }
    return is_by_rank
  }

  stack.truncate(height)
  rank.rank_links(memory, object, edit ranked)
  push_children(edit stack, memory, ranked)
  proof if is_sound {
    rank.ranking_has_children(heap, object, rank.addresses(ranked))
  }

  true
}

// Leaves the first link's target on top.
fn push_children(edit stack: List<Address>, memory: Memory, links: [RankedLink]) {
  claim stack == old stack + rank.targets(memory, rank.addresses(links)).reversed()

  for link in reverse links {
    child = memory.link(link.address()).target()
    memory.prefetch(child)
    stack.push(child)
  }
}
