// Draws the steps and the grains that model.tests runs with.

import random
import ../heap/grain { Grain }
import ../locality { Order }
import ./harness { Step }

// Generated lists are too short to build much of a graph, so this grows one, links it densely and
// browses it, several times over.
pub fn busy_steps(edit rng: random.Rng, has_handles: Bool) -> List<Step> {
  var steps = List<Step>()
  for _ in 0..4 {
    count = rng.between(1, 25)
    for _ in 0..count {
      links = if rng.chance(0.05) { rng.below(60) } else { rng.below(5) }
      steps.push(:allocate(u8(links), rng.below(if rng.chance(0.1) { 600 } else { 20 })))
    }

    for _ in 0..count * 8 {
      (from, field, other) = (any_byte(edit rng), any_byte(edit rng), any_byte(edit rng))
      steps.push(match rng.below(16) {
        0 => :unlink(from, field)
        1..=9 => :link(from, field, other)
        else => :follow(from, field, other)
      })

      // Half of the swaps are within one object.
      if rng.chance(0.15) {
        steps.push(
          :swap(from, field, if rng.chance(0.5) { from } else { other }, any_byte(edit rng))
        )
      }
    }

    if has_handles {
      for _ in 0..rng.below(16) {
        number = any_byte(edit rng)
        steps.push(if rng.chance(0.7) { :hold(number, rng.chance(0.6)) } else { :release(number) })
      }

      if rng.chance(0.3) { steps.push(:duplicate) }
    }

    order: Order = if rng.chance(0.2) { :breadth_first } else { :hot_first }
    steps.push(:collect(rng.bytes(rng.between(if has_handles { 0 } else { 1 }, 6)), order))
  }

  steps
}

fn any_byte(edit rng: random.Rng) -> u8 { u8(rng.below(256)) }

// Divides a heap of a few hundred words as finely as a large one is divided.
pub fn fine_grain(edit rng: random.Rng) -> Grain {
  Grain {
    piece_size: rng.between(1, 40),
    wave_size: rng.between(1, 100),
    gap: rng.below(100),
    stretch_size: rng.between(1, 20),
    min_stack_to_share: rng.between(1, 4),
    max_shares: rng.between(1, 12),
    max_share_size: if rng.chance(0.2) { rng.between(1, 40) } else { 10_000 },
  }
}
