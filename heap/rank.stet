// Ranks the links of one object: hotter first, and equal heat in field order.

import ./words { Address, Heat, Memory }

// A link's heat and its address in one number, so that ranking two links is one comparison.
pub data RankedLink { bits: u64 }

pub fn RankedLink.new(heat: Heat, at: Address) -> RankedLink {
  claim result.heat() == heat and result.address() == at

  RankedLink { bits: (u64(heat) << 32) | u64(~at) }
}

pub fn RankedLink.heat(self) -> Int { Int(@bits >> 32) }
pub fn RankedLink.address(self) -> Address { ~u32.wrap(@bits) }

// An earlier field has a lower address.
pub fn RankedLink.outranks(self, other: RankedLink) -> Bool {
  claim if @heat() != other.heat() { result == (@heat() > other.heat()) }
  claim if @heat() == other.heat() { result == (@address() < other.address()) }

  @bits > other.bits
}

// Fills `ranked` with the object's links that aren't empty, from the highest rank down.
pub fn rank_links(memory: Memory, object: Address, edit ranked: List<RankedLink>) {
  ranked.clear()
  var is_in_order = true
  for field in 0..memory.header(object).link_count() {
    at = words.link_address(object, field)
    link = memory.link(at)
    if link.is_empty() { continue }
    next = RankedLink.new(link.heat(), Address(at))
    if ranked.last() is some(last) and next.outranks(last) { is_in_order = false }
    ranked.push(next)
  }

  if not is_in_order { ranked.sort_with((a, b) => a.outranks(b)) }
}
