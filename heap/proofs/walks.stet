// Why each step of a walk keeps its claims true.

part of walks

pub proof fn begun(walk: Walk) {
  claim if walk.heap.are_live(walk.stack) { walk.has_placed([], walk.stack, []) }

  unfold walk.has_placed([], walk.stack, [])
  unfold walk.is_chained([], top(walk.stack))
}

// If what was to come next is already placed, then anything may come next.
pub proof fn chain_is_free(walk: Walk, found: [Int], next: Int, other: Int) {
  require walk.is_chained(found, next), next == nowhere or walk.is_placed(found, next)
  claim walk.is_chained(found, other)

  unfold walk.is_chained(found, next)
  unfold walk.is_chained(found, other)
}

pub proof fn skipped(walk: Walk, found: [Int], rest: [Int], aside: [Int], object: Int) {
  require walk.has_placed(found, rest + [object], aside), walk.is_placed(found, object)
  claim walk.has_placed(found, rest, aside)

  unfold walk.has_placed(found, rest + [object], aside)
  chain_is_free(walk, found, object, top(rest))
  unfold walk.has_placed(found, rest, aside)
}

// An object is placed. The first `kept` of its children go on the stack, and the others aside.
pub proof fn placed(
  walk: Walk,
  found: [Int],
  rest: [Int],
  aside: [Int],
  object: Int,
  children: [Int],
  kept: Int,
) {
  require walk.has_placed(found, rest + [object], aside), not walk.is_placed(found, object)
  require walk.heap.are_live(children), walk.heap.has_children_in(object, children)
  require walk.heap.hottest_child(object) == (children.first() else nowhere)
  require min(1, children.size) <= kept <= children.size

  spec now_rest = rest + children[..kept].reversed()
  spec now_aside = aside + children[kept..]
  claim walk.has_placed(found + [object], now_rest, now_aside)

  unfold walk.has_placed(found, rest + [object], aside)
  prove walk.is_chained(found + [object], top(now_rest)) by {
    prove (found + [object])[..found.size] == found
    unfold walk.is_chained(found + [object], top(now_rest))
  }

  prove (rest + [object]).has(object)
  prove every child in children { (now_rest + now_aside).has(child) }
  prove every other in rest + [object] + aside {
    other == object or (now_rest + now_aside).has(other)
  }

  prove walk.loses_no_child(found + [object], now_rest + now_aside)
  prove walk.is_fresh(found + [object])
  unfold walk.has_placed(found + [object], now_rest, now_aside)
}
