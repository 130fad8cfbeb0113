// Chooses which follows to sample.

import random

pub type Interval = Int where 1 <= it <= 1 << 32

// The gaps between samples are random. With a fixed gap, a loop that follows a few fields in turn
// could have the same one sampled every time.
pub type Sampler { countdown: Int, interval: Interval, rng: random.Rng }
  // No follow is ever far from a sample, and an interval of 1 leaves none out.
  claim 1 <= @countdown < 2 * @interval

pub fn Sampler.new(interval: Interval, seed: Int) -> Sampler {
  var rng = random.new(seed)
  countdown = draw_gap(edit rng, interval)
  Sampler { countdown, interval, rng }
}

// Counts a follow, and says whether to sample it.
pub fn Sampler.is_due(edit self) -> Bool {
  claim result == (old @countdown == 1)
  claim if @interval == 1 { result }

  if @countdown > 1 {
    @countdown -= 1
    return false
  }

  @countdown = draw_gap(edit @rng, @interval)
  true
}

// The mean gap is the interval.
fn draw_gap(edit rng: random.Rng, interval: Interval) -> Int { 1 + rng.below(2 * interval - 1) }
