// Plans a layout with the heavily used chains first, and everything else after them.
//
// Both parts are placed depth first, with each object's children in order of rank, which is what
// puts its hottest child directly after it. The first part passes over any other child whose link
// isn't hot, and leaves that branch for the second.

import ./chains
import ./grain { Grain }
import ./graph { Graph }
import ./marks { Marks }
import ./rank { RankedLink }
import ./repeats
import ./runs { Run, Runs }
import ./scout { Scout }
import ./search { Search, Visitor }
import ./survey
import ./walks { Walk }
import ./words { Address, Header, Heat, Memory }

// Returns lists of runs, to be laid end to end. The first list is the front.
pub fn plan(
  memory: Memory,
  roots: [Address],
  hot_threshold: Heat,
  grain: Grain,
) -> List<List<Run>> {
  spec before = Graph { memory, roots }
  claim if before.is_valid() {
    objects = runs.all_objects(before, result)
    runs.are_all_live(before, result)
      and before.has_survivors(objects)
      and before.has_hottest_next(objects)
  }

  heap: ProofOnly<Graph> = proof_only(before)
  proof graph.roots_are_live(heap)
  hot_objects = survey.find_hot_objects(memory, roots, hot_threshold, grain)
  var stack = chains.find_starts(memory, hot_objects, hot_threshold)
  stack.reverse()
  var placed = Marks.new(memory.size())
  spec first_walk = Walk { heap, seen: placed, stack }
  (front, deferred) = place_front(edit placed, edit stack, memory, hot_threshold, grain, heap)

  stack = deferred.reversed()
  stack.extend(roots.reversed())
  start = Search { seen: placed, stack }
  spec second_walk = start.walk(heap)
  prove if heap.is_valid() {
    heap.are_live(start.stack) and repeats.marks_objects(heap, start.seen)
  }

  var far_end = search.finish(start, FarEnd { grain }, memory, grain, heap)
  repeats.remove(edit far_end.shares, far_end.workers, memory, heap)
  spec far = runs.all_objects(heap, far_end.stretches) + runs.all_objects(heap, far_end.shares)
  proof if heap.is_valid() {
    walks.make_a_layout(first_walk, runs.objects_in(heap, front), deferred, second_walk, far)
  }

  var lists: List<List<Run>> = [front]
  lists.append(far_end.stretches)
  lists.append(far_end.shares)
  lists
}

// Places what the stack leads to, by hot links and each object's hottest. Returns the runs, and the
// children that were passed over.
fn place_front(
  edit placed: Marks,
  edit stack: List<Address>,
  memory: Memory,
  hot_threshold: Heat,
  grain: Grain,
  heap: ProofOnly<Graph>,
) -> (List<Run>, List<Address>) {
  spec walk = Walk { heap, seen: old placed, stack: old stack }
  proved require identical(heap.memory, memory)
  claim if heap.are_live(old stack) {
    found = runs.objects_in(heap, result.0)
    runs.are_live(heap, result.0)
      and walk.has_placed(found, [], result.1)
      and walk.is_shown_by(found, placed)
  }

  spec is_sound = heap.are_live(stack)
  var layout = Runs.new(grain.piece_size, heap)
  var deferred = List<Address>()
  var ranked = List<RankedLink>()
  while stack.pop() is some(object) {
    invariant if is_sound {
      layout.is_live()
        and walk.has_placed(layout.objects(), stack, deferred)
        and walk.is_shown_by(layout.objects(), placed)
    }

    spec (found, rest, aside) = (layout.objects(), stack, deferred)
    prove if is_sound {
      walk.has_placed(found, rest + [object], aside) and heap.is_live(object)
    }

    if not placed.add(object) {
      proof if is_sound { walks.skipped(walk, found, rest, aside, object) }
      continue
    }

    layout.add(object, memory.header(object).size())
    rank.rank_links(memory, object, edit ranked)
    kept = chains.count_links(ranked, hot_threshold)
    spec children = rank.targets(memory, rank.addresses(ranked))
    for index, link in ranked[kept..] {
      invariant deferred == aside + children[kept..kept + index]

      deferred.push(memory.link(link.address()).target())
    }

    push_children(edit stack, memory, ranked[..kept])
    proof if is_sound {
      prove rank.targets(memory, rank.addresses(ranked[..kept])) == children[..kept]
      rank.ranking_has_children(heap, object, rank.addresses(ranked))
      walks.placed(walk, found, rest, aside, object, children, kept)
    }
  }

  (layout.finish(), deferred)
}

data FarEnd { grain: Grain }

FarEnd is Visitor {
  spec fn is_placing(self) -> Bool { true }

  fn advance(
    self,
    edit own: Search,
    memory: Memory,
    limit: Int,
    heap: ProofOnly<Graph>,
  ) -> List<Run> {
    place_far(edit own.seen, edit own.stack, memory, @grain, limit, heap)
  }
}

// Places all that the stack leads to, or about `limit` words of it.
fn place_far(
  edit placed: Marks,
  edit stack: List<Address>,
  memory: Memory,
  grain: Grain,
  limit: Int,
  heap: ProofOnly<Graph>,
) -> List<Run> {
  spec walk = Walk { heap, seen: old placed, stack: old stack }
  spec is_sound = identical(heap.memory, memory) and heap.are_live(old stack)
  claim if is_sound {
    found = runs.objects_in(heap, result)
    runs.are_live(heap, result)
      and walk.has_placed(found, stack, [])
      and walk.is_shown_by(found, placed)
  }

  var layout = Runs.new(grain.piece_size, heap), ranked = List<RankedLink>()
  var scout = Scout.new(), left = limit
  while left > 0 and stack.pop() is some(object) {
    invariant if is_sound {
      layout.is_live()
        and walk.has_placed(layout.objects(), stack, [])
        and walk.is_shown_by(layout.objects(), placed)
    }

    spec (found, rest) = (layout.objects(), stack)
    prove if is_sound {
      walk.has_placed(found, rest + [object], []) and heap.is_live(object)
    }

    if not placed.add(object) {
      proof if is_sound { walks.skipped(walk, found, rest, [], object) }
      continue
    }

    if memory.leaf_size(object) is some(size) {
      layout.add(object, size)
      left -= size
      proof if is_sound {
        graph.none_is_hottest(heap, object)
        walks.placed(walk, found, rest, [], object, [], 0)
      }

      continue
    }

    scout.visit(memory, placed, object)
    header = memory.header(object)
    layout.add(object, header.size())
    left -= header.size()
    _ranking = push_by_rank(edit stack, memory, object, header, placed, edit ranked)
    proof if is_sound {
      rank.ranking_has_children(heap, object, _ranking)
      walks.placed(walk, found, rest, [], object, rank.targets(memory, _ranking), _ranking.size)
    }
  }

  layout.finish()
}

// Pushes all of an object's children, and leaves the hottest on top. At the far end, field order is
// nearly always the order of rank, so that's tried first.
inline fn push_by_rank(
  edit stack: List<Address>,
  memory: Memory,
  object: Address,
  header: Header,
  placed: Marks,
  edit ranked: List<RankedLink>,
) -> ProofOnly<List<Int>> {
  proved require header == memory.header_at(object)
  claim rank.is_ranking(memory, object, result)
  claim stack == old stack + rank.targets(memory, result).reversed()

  height = stack.size
  var later_heat = 0
  spec var links: [Int] = []
  for field in reverse 0..header.link_count() {
    invariant rank.ranks_between(
      memory,
      object + 1 + field,
      object + 1 + header.link_count(),
      links,
    )
    invariant every at in links { memory.link_at(at).heat() <= later_heat }

    link = memory.link(words.link_address(object, field))
    if link.is_empty() { continue }
    if link.heat() < later_heat {
      stack.truncate(height)
      rank.rank_links(memory, object, edit ranked)
      push_children(edit stack, memory, ranked)
      return proof_only(rank.addresses(ranked))
    }

    later_heat = link.heat()
    placed.prefetch(link.target())
    if memory.outline.may_have_links(link.target()) { memory.prefetch(link.target()) }
    stack.push(link.target())
    spec links = [object + 1 + field] + links
  }

  proof_only(links)
}

// Leaves the first link's target on top.
fn push_children(edit stack: List<Address>, memory: Memory, links: [RankedLink]) {
  claim stack == old stack + rank.targets(memory, rank.addresses(links)).reversed()

  for link in reverse links {
    child = memory.link(link.address()).target()
    memory.prefetch(child)
    stack.push(child)
  }
}
