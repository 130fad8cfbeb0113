// Pushes an object's children on the stack of the far end's search.

import ./graph { Graph }
import ./marks { Marks }
import ./rank { RankedLink }
import ./words { Address, Header, Link, Memory, nowhere }

// Pushes all of an object's children, and returns the hottest. They go in field order, unless none
// of them has links. Such children can't lead into a series, so they go by rank.
pub inline fn push(
  edit stack: List<Address>,
  memory: Memory,
  object: Address,
  header: Header,
  placed: Marks,
  edit ranked: List<RankedLink>,
  heap: ProofOnly<Graph>,
) -> Address {
  proved require header == memory.header_at(object)
  claim has_pushed(heap, memory, object, old stack, stack, result)

  // The first test spares loading any child, where both orders are the same.
  if rank.is_in_field_order(memory, object, header) or not has_only_leaves(memory, object) {
    push_by_field(edit stack, memory, object, header, placed, heap)
  } else {
    push_by_rank(edit stack, memory, object, edit ranked, heap)
  }
}

spec fn has_pushed(
  heap: Graph,
  memory: Memory,
  object: Int,
  before: [Int],
  after: [Int],
  hottest: Int,
) -> Bool {
  before.is_prefix_of(after)
    and if identical(heap.memory, memory) and heap.is_live(object) and heap.are_live(before) {
      heap.are_live(after)
        and heap.has_children_in(object, after)
        and hottest == heap.hottest_child(object)
        and (hottest == nowhere or heap.is_live(hottest))
    }
}

fn has_only_leaves(memory: Memory, object: Address) -> Bool {
  for field in 0..memory.header(object).link_count() {
    link = memory.link(words.link_address(object, field))
    if not link.is_empty() and memory.header(link.target()).link_count() > 0 { return false }
  }

  true
}

// Leaves the first child on top. It finds the hottest on the way, since another pass over the links
// would slow a collection by about 5%.
inline fn push_by_field(
  edit stack: List<Address>,
  memory: Memory,
  object: Address,
  header: Header,
  placed: Marks,
  heap: ProofOnly<Graph>,
) -> Address {
  proved require header == memory.header_at(object)
  spec is_sound =
    identical(heap.memory, memory) and heap.is_live(object) and heap.are_live(old stack)
  claim has_pushed(heap, memory, object, old stack, stack, result)

  var hottest = Link.to(nowhere)
  spec var best = -1
  for field in reverse 0..header.link_count() {
    invariant if best < 0 {
      hottest.is_empty() and hottest.heat() == 0
    } else {
      field <= best < header.link_count()
        and hottest == memory.link_at(object + 1 + best)
        and not hottest.is_empty()
    }

    invariant every later in field..header.link_count() {
      heap.child(object, later) == nowhere
        or not is_sound
        or (best >= 0
          and stack.has(heap.child(object, later))
          and (later == best or graph.is_preferred(memory, object + 1 + best, object + 1 + later)))
    }

    invariant if is_sound { heap.are_live(stack) }

    link = memory.link(words.link_address(object, field))
    if link.is_empty() { continue }
    placed.prefetch(link.target())
    if memory.outline.may_have_links(link.target()) { memory.prefetch(link.target()) }
    proof graph.child_is_live(heap, object, field)
    stack.push(link.target())
    if link.heat() >= hottest.heat() {
      hottest = link
      spec best = field
    }
  }

  proof if is_sound and best >= 0 { graph.hottest_is(heap, object, best) }
  hottest.target()
}

// Leaves the hottest child on top.
fn push_by_rank(
  edit stack: List<Address>,
  memory: Memory,
  object: Address,
  edit ranked: List<RankedLink>,
  heap: ProofOnly<Graph>,
) -> Address {
  claim has_pushed(heap, memory, object, old stack, stack, result)
  claim stack == old stack + rank.targets(memory, rank.addresses(ranked)).reversed()

  rank.rank_links(memory, object, edit ranked)
  for index, link in reverse ranked {
    invariant stack == old stack + rank.targets(memory, rank.addresses(ranked[index..])).reversed()

    stack.push(memory.link(link.address()).target())
  }

  proof if identical(heap.memory, memory) and heap.is_live(object) {
    rank.ranking_has_children(heap, object, rank.addresses(ranked))
  }

  hottest = ranked.first() else return nowhere
  memory.link(hottest.address()).target()
}
