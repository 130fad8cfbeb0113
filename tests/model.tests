// Compares the collector with the plain version, on generated steps, graphs and catalogs.

import random
import ../heap/grain { Grain }
import ../locality { Options, Order }
import ./generators { busy_steps, fine_grain }
import ./harness { Pair, Step }

fn run(options: Options, grain: Grain, steps: [Step]) {
  var pair = Pair.new(options, grain)
  for step in steps { pair.apply(step) }
  pair.collect(pair.objects.keys(), :hot_first)
}

test "generated steps agree with the plain version" (steps: List<Step>) {
  run(Options { sample_interval: 1 }, Grain.for_heap(0), steps)
}

test "busy graphs agree with the plain version, whatever the options" (seed: Int) {
  var rng = random.new(seed)
  options = Options {
    sample_interval: [1, 1, 3][rng.below(3)],
    seed,
    hot_threshold: rng.between(1, 5),
    line_size: [1, 8, 24, 64, 4096][rng.below(5)],
  }

  steps = busy_steps(edit rng, has_handles: each(false, true))
  run(options, Grain.for_heap(0), steps)
  run(options, fine_grain(edit rng), steps)
}

// With few links to an object, hottest links often join and form rings.
test "sparse graphs agree with the plain version" (seed: Int) {
  var rng = random.new(seed)
  var pair = Pair.new(Options { sample_interval: 1 }, fine_grain(edit rng))
  ids = List.filled_by(rng.between(2, 16), _ => pair.allocate(1 + rng.below(4) / 3, 0))
  for id in ids {
    for field in 0..pair.graph.nodes[id].edges.size {
      pair.set_link(id, field, rng.choice(ids))
      for _ in 0..rng.below(5) { pair.follow(id, field) }
    }
  }

  pair.collect(rng.sample(ids, ids.size), :hot_first)
}

fn Pair.add_child(edit self, parent: Int, field: Int, links: Size, size: Size) -> Int {
  child = @allocate(links, size)
  @set_link(parent, field, child)
  child
}

// A series links to its first episode and to an actor. An episode links to the next, to its
// subtitles, and back to its series.
test "a catalog that's browsed and corrected agrees with the plain version" (seed: Int) {
  var rng = random.new(seed)
  var pair = Pair.new(Options { sample_interval: 2, seed }, fine_grain(edit rng))
  catalog = pair.allocate(10, 0)
  actors = List.filled_by(4, _ => pair.allocate(0, 8))
  all_series = List.filled_by(10, field => pair.add_child(catalog, field, 2, 8))
  for series in all_series { pair.set_link(series, 1, rng.choice(actors)) }
  var latest = copy all_series, episodes = List<Int>()
  for _ in 0..3 {
    for number, series in all_series {
      latest[number] = pair.add_child(latest[number], 0, 3, 4)
      _ = pair.add_child(latest[number], 1, 0, rng.below(40))
      pair.set_link(latest[number], 2, series)
      episodes.push(latest[number])
    }
  }

  for round in 0..4 {
    for _ in 0..12 {
      number = if rng.chance(0.7) { round } else { rng.below(10) }
      pair.follow(catalog, number)
      pair.follow(all_series[number], if rng.chance(0.2) { 1 } else { 0 })
      for week in 0..rng.below(4) { pair.follow(episodes[10 * week + number], rng.below(5) / 4) }
    }

    for episode in rng.sample(episodes, 2) { _ = pair.add_child(episode, 1, 0, rng.below(40)) }
    pair.collect([catalog], :hot_first)
  }
}

// This compares the heap with itself, so it holds whatever the plain version makes of handles.
test "weak handles, and strong ones on what's kept anyway, change no layout or report" (seed: Int) {
  var rng = random.new(seed)
  var pair = Pair.new(Options { sample_interval: 1 }, fine_grain(edit rng))
  steps = busy_steps(edit rng, has_handles: true)
  for step in steps[..steps.size - 1] { pair.apply(step) }
  root_ids = rng.sample(pair.objects.keys(), min(rng.below(3), pair.objects.size))
  kept = pair.graph.live(root_ids + pair.strongly_held())

  var crowded = pair.duplicate()
  for id in rng.sample(pair.objects.keys(), pair.objects.size) {
    crowded.hold(id, is_strong: kept.has(id) and rng.chance(0.5))
  }

  order = each(Order.all)
  expect crowded.collect(root_ids, order) == pair.collect(root_ids, order)
  expect crowded.offsets(kept) == pair.offsets(kept)
}
