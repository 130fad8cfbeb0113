// Ranks the links of one object: hotter first, and equal heat in field order.

import ./graph { Graph }
import ./words { Address, Header, Heat, Link, Memory, nowhere }

// A link's heat and its address in one number, so that ranking two links is one comparison.
pub data RankedLink { bits: u64 }

pub fn RankedLink.new(heat: Heat, at: Address) -> RankedLink {
  claim result.heat() == heat and result.address() == at

  RankedLink { bits: (u64(heat) << 32) | u64(~at) }
}

pub fn RankedLink.heat(self) -> Int { Int(@bits >> 32) }
pub fn RankedLink.address(self) -> Address { ~u32.wrap(@bits) }

// An earlier field has a lower address.
pub fn RankedLink.outranks(self, other: RankedLink) -> Bool {
  claim if @heat() != other.heat() { result == (@heat() > other.heat()) }
  claim if @heat() == other.heat() { result == (@address() < other.address()) }

  @bits > other.bits
}

// This is an empty link if all of the object's are.
pub inline fn hottest_link(memory: Memory, object: Address) -> Link {
  claim every heap: Graph {
    if identical(heap.memory, memory) and heap.is_live(object) {
      result.target() == heap.hottest_child(object)
        and (result.is_empty() or heap.is_live(result.target()))
    }
  }

  var hottest = Link.to(nowhere), heat = -1
  spec var best = -1
  for field in 0..memory.header(object).link_count() {
    invariant if best < 0 {
      hottest.is_empty() and heat == -1
    } else {
      best < field
        and hottest == memory.link_at(object + 1 + best)
        and not hottest.is_empty()
        and heat == hottest.heat()
    }

    invariant every earlier in 0..field {
      other = memory.link_at(object + 1 + earlier)
      other.is_empty() or other.heat() < heat or (other.heat() == heat and best <= earlier)
    }

    link = memory.link(words.link_address(object, field))
    if not link.is_empty() and link.heat() > heat {
      (hottest, heat) = (link, link.heat())
      spec best = field
    }
  }

  prove every heap: Graph {
    if identical(heap.memory, memory) and heap.is_live(object) {
      hottest.target() == heap.hottest_child(object)
        and (hottest.is_empty() or heap.is_live(hottest.target()))
    }
  } by {
    if best >= 0 {
      graph.hottest_is(heap, object, best)
      graph.child_is_live(heap, object, best)
    }
  }

  hottest
}

// If this is true, the links' field order is also their order of rank, as it nearly always is.
pub inline fn is_in_field_order(memory: Memory, object: Address, header: Header) -> Bool {
  for field in 1..header.link_count() {
    at = words.link_address(object, field)
    if memory.link(at).heat() > memory.link(at - 1).heat() { return false }
  }

  true
}

// Puts some of an object's links in order of rank. They have to start in field order, which the
// sort keeps among equals.
pub fn sort(edit links: [Link]) {
  claim links == (old links).sorted_by(link => -link.heat())
  claim links.size == (old links).size and every link in links { (old links).has(link) }

  for at in 1..links.size {
    invariant every j in 0..min(at, links.size) {
      every i in 0..j { links[i].heat() >= links[j].heat() }
    }

    if links[at].heat() > links[at - 1].heat() {
      links.sort_by(link => -link.heat())
      return
    }
  }
}

// The list has the addresses of the object's links that aren't empty, from the highest rank down.
pub spec fn is_ranking(memory: Memory, object: Int, links: [Int]) -> Bool {
  opaque

  ranks_between(memory, object + 1, object + 1 + memory.links_of(object), links)
}

// The same, of the links from `start` up to `end`.
pub spec fn ranks_between(memory: Memory, start: Int, end: Int, links: [Int]) -> Bool {
  (every at in links { start <= at < end and not memory.link_at(at).is_empty() })
    and (every at in start..end { memory.link_at(at).is_empty() or links.has(at) })
    and every j in 0..links.size {
      every i in 0..j { graph.is_preferred(memory, links[i], links[j]) }
    }
}

pub spec fn addresses(ranked: [RankedLink]) -> [Int] { ranked.map(link => Int(link.address())) }

pub spec fn targets(memory: Memory, links: [Int]) -> [Int] {
  links.map(at => Int(memory.link_at(at).target()))
}

// Fills `ranked` with the object's links that aren't empty, from the highest rank down.
pub fn rank_links(memory: Memory, object: Address, edit ranked: List<RankedLink>) {
  claim is_ranking(memory, object, addresses(ranked))
  claim every link in ranked { link.heat() == memory.link_at(link.address()).heat() }

  ranked.clear()
  var is_in_order = true
  for field in 0..memory.header(object).link_count() {
    invariant has_links_up_to(memory, object, field, ranked)
    invariant ranked.all_distinct(link => link.address())
    invariant if is_in_order {
      every j in 0..ranked.size {
        every i in 0..j { ranked[i].bits >= ranked[j].bits }
      }
    }

    at = words.link_address(object, field)
    link = memory.link(at)
    if link.is_empty() { continue }
    next = RankedLink.new(link.heat(), Address(at))
    if ranked.last() is some(last) and next.outranks(last) { is_in_order = false }
    ranked.push(next)
  }

  spec unsorted = ranked
  if not is_in_order { ranked.sort_with((a, b) => a.outranks(b)) }
  proof {
    permutation_distinct(ranked, unsorted, link => link.address())
    sorted_is_ranking(memory, object, ranked)
  }
}

spec fn has_links_up_to(memory: Memory, object: Int, fields: Int, ranked: [RankedLink]) -> Bool {
  (every link in ranked {
    object < link.address() <= object + fields
      and not memory.link_at(link.address()).is_empty()
      and link.heat() == memory.link_at(link.address()).heat()
  })
    and every at in object + 1..object + 1 + fields {
      memory.link_at(at).is_empty() or any link in ranked { link.address() == at }
    }
}

proof fn sorted_is_ranking(memory: Memory, object: Int, ranked: [RankedLink]) {
  require has_links_up_to(memory, object, memory.links_of(object), ranked)
  require ranked.all_distinct(link => link.address())
  require every j in 0..ranked.size {
    every i in 0..j { ranked[i].bits >= ranked[j].bits }
  }

  claim is_ranking(memory, object, addresses(ranked))
}

// A ranking leads to all of an object's children and no others, and to the hottest first.
pub proof fn ranking_has_children(heap: Graph, object: Int, links: [Int]) {
  spec children = targets(heap.memory, links)

  require is_ranking(heap.memory, object, links), heap.is_live(object)

  claim heap.are_live(children) and heap.has_children_in(object, children)
  claim heap.hottest_child(object) == (children.first() else nowhere)

  prove every i in 0..links.size { heap.is_live(children[i]) } by {
    graph.child_is_live(heap, object, links[i] - object - 1)
  }

  prove every field in 0..heap.memory.links_of(object) {
    heap.child(object, field) == nowhere or links.has(object + 1 + field)
  }

  if links.size > 0 { graph.hottest_is(heap, object, links[0] - object - 1) }
}
