// Remembers where recent walks went, so that a walk that's repeated can load its objects together
// and not one by one. It never changes an answer, so a trail may be out of date.

import ./words { Address, Memory, nowhere }

// A trail fills one line of the cache, and they take 1 MiB in all.
const trail_size = 16
const index_bits = 14

// Each trail is the object where it starts, and then those that came next, up to a `nowhere`. The
// current walk's next object goes at `at`.
pub type Trails { slots: List<Address>, at: Size }

pub fn Trails.new() -> Trails {
  Trails { slots: List.filled(trail_size << index_bits, nowhere), at: 0 }
}

// Notes that a walk has got to an object. One that outgrows its trail starts another.
pub fn Trails.note(edit self, memory: Memory, object: Address, is_new_walk: Bool) {
  if not is_new_walk and @at % trail_size != 0 {
    @slots[@at] = object
    @at += 1
    return
  }

  start = Int((object *% 0x9e37_79b1) >> (32 - index_bits)) * trail_size
  @at = start + 1
  edit trail = @slots[start..start + trail_size]
  if trail[0] != object {
    trail.fill(nowhere)
    trail[0] = object
  }

  for later in trail {
    if later == nowhere { return }

    // Even a small object often spans two lines.
    memory.prefetch(later)
    memory.prefetch(Int(later) + 6)
  }
}
