// The chains that can't be placed in their turn, since the last object's hottest child belongs to a
// chain that isn't placed yet. That child would have to go next, and so be torn from its own.
// These are steps 3 and 4 of the front's order in README.md.

import ./words { Address }

// A chain's last link. It `would_cut` if it's cold, and its target is in the middle of a hot chain.
pub data Ending { target: Address, would_cut: Bool }

data Chain { head: Address, ending: Ending }

// `positions` says which of the chains each of their objects is in.
pub type Waiting { chains: List<Chain> = [], positions: Map<Address, Int> = Map() }

pub spec fn Waiting.has_head(self, object: Int) -> Bool {
  any chain in @chains { chain.head == object }
}

pub fn Waiting.new() -> Waiting { Waiting {} }

pub fn Waiting.has(self, object: Address) -> Bool { @positions.has(object) }

pub fn Waiting.add(edit self, objects: [Address], ending: Ending) {
  claim every head: Int {
    @has_head(head) == ((old self).has_head(head) or objects.first() == head)
  }

  for object in objects { @positions[object] = @chains.size }
  @chains.push(Chain { head: objects[0], ending })
}

// Their heads, once each, in the order in which they were added, except that each comes after the
// one that it waits for. The one that takes a ring can't, and goes before the rest of that ring.
pub fn Waiting.heads(self) -> List<Address> {
  claim every head in result { @has_head(head) }

  var heads = List<Address>(), is_listed = List.filled(@chains.size, false), trail = List<Int>()
  for first in 0..@chains.size {
    // Each chain on the trail waits for the next. If the last waits for one of them, that's a ring.
    trail.clear()
    var next: Int? = first
    while next is some(at) and not is_listed[at] {
      is_listed[at] = true
      trail.push(at)
      next = @awaited_by(at)
    }

    if next is some(at) and trail.find(at) is some(start) {
      taker = @taker_of(trail[start..])
      heads.push(@chains[taker].head)
      trail.retain(other => other != taker)
    }

    for at in reverse trail { heads.push(@chains[at].head) }
  }

  heads
}

fn Waiting.awaited_by(self, at: Int) -> Int? { @positions.get(@chains[at].ending.target) }

// Where chains wait for each other, hottest links form a ring. Whichever goes first takes all of
// it, and the others are cut where they join it. That's the first that a cold link would otherwise
// cut.
fn Waiting.taker_of(self, ring: [Int]) -> Int {
  threatened = ring.filter(at => @chains[at].ending.would_cut).filter_map(at => @awaited_by(at))
  threatened.min() else ring.min() else panic("a ring has a chain")
}
