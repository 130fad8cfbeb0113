// Ranks the links of one object: hotter first, and equal heat in field order.

import ./words { Address, Heat }

// A link's heat and its address in one number, so that ranking two links is one comparison.
pub data RankedLink { bits: u64 }

pub fn RankedLink.new(heat: Heat, at: Address) -> RankedLink {
  claim result.heat() == heat and result.address() == at

  RankedLink { bits: (u64(heat) << 32) | u64(~at) }
}

pub fn RankedLink.heat(self) -> Int { Int(@bits >> 32) }
pub fn RankedLink.address(self) -> Address { ~u32.wrap(@bits) }

// An earlier field has a lower address.
pub fn RankedLink.outranks(self, other: RankedLink) -> Bool {
  claim if @heat() != other.heat() { result == (@heat() > other.heat()) }
  claim if @heat() == other.heat() { result == (@address() < other.address()) }

  @bits > other.bits
}

// Puts the highest rank last, where a stack gives it back first.
pub fn sort_for_stack(edit links: [RankedLink]) { links.sort_with((a, b) => b.outranks(a)) }
