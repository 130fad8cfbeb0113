// Divides the front into chains, and puts them in order.
//
// A chain goes from an object to its hottest child, and on to that one's. The chains are found
// depth first, by way of hot links and hottest ones. A cold link mustn't take the target of a hot
// one, so a chain that would do so stops short, and waits until that target is placed.

import ./graph { Graph }
import ./marks { Marks }
import ./rank { RankedLink }
import ./waiting { Ending, Waiting }
import ./words { Address, Heat, Memory }

// Returns the first object of each chain. Each is to be placed in turn, with its hottest child and
// so on, until one is already placed.
pub fn find_heads(
  memory: Memory,
  hot_objects: [Address],
  hot_threshold: Heat,
  heap: ProofOnly<Graph>,
) -> List<Address> {
  spec is_sound = identical(heap.memory, memory) and heap.are_live(hot_objects)
  claim if is_sound { heap.are_live(result) }

  var targets = HotTargets.new(memory, hot_objects, hot_threshold)
  var stack = find_starts(memory, hot_objects, targets).reversed()
  var heads = List<Address>(), postponed = Waiting.new(), seen = Marks.new(memory.size())
  var chain = List<Address>(), ranked = List<RankedLink>()
  while stack.pop() is some(head) {
    if not seen.add(head) { continue }
    chain.clear()
    var object = head, ending: Ending? = none
    loop {
      chain.push(object)
      rank.rank_links(memory, object, edit ranked)
      hottest = ranked.first() else break
      for link in reverse ranked[1..count_links(ranked, hot_threshold)] {
        child = memory.link(link.address()).target()
        targets.meet(child)
        memory.prefetch(child)
        stack.push(child)
      }

      object = memory.link(hottest.address()).target()
      if targets.can_take(hottest, object) and seen.add(object) { continue }
      if not seen.contains(object) or postponed.has(object) {
        ending = Ending { target: object, would_cut: targets.would_cut(hottest, object) }
      }

      break
    }

    if ending is some(found) { postponed.add(chain, found) } else { heads.push(head) }
  }

  heads + postponed.heads()
}

// How many of an object's ranked links the front follows: the hottest, and any others that are hot.
fn count_links(ranked: [RankedLink], hot_threshold: Heat) -> Size {
  claim min(1, ranked.size) <= result <= ranked.size

  var count = min(1, ranked.size)
  while count < ranked.size and ranked[count].heat() >= hot_threshold { count += 1 }
  count
}

// The objects that hot links lead to.
type HotTargets {
  hot_threshold: Heat,

  // Those of links that are their objects' hottest. Each is in the middle of a hot chain.
  chained: Marks,

  // Those that a cold link may not take.
  reserved: Marks,
}

fn HotTargets.new(memory: Memory, hot_objects: [Address], hot_threshold: Heat) -> HotTargets {
  var chained = Marks.new(memory.size()), reserved = Marks.new(memory.size())
  for object in hot_objects {
    chained.add(rank.hottest_child(memory, object))
    for field in 0..memory.header(object).link_count() {
      link = memory.link(words.link_address(object, field))
      if link.heat() >= hot_threshold { reserved.add(link.target()) }
    }
  }

  HotTargets { hot_threshold, chained, reserved }
}

fn HotTargets.can_take(self, link: RankedLink, target: Address) -> Bool {
  link.heat() >= @hot_threshold or not @reserved.contains(target)
}

fn HotTargets.would_cut(self, link: RankedLink, target: Address) -> Bool {
  link.heat() < @hot_threshold and @chained.contains(target)
}

// The search has come to a hot link that isn't its object's hottest. From here on, a cold link that
// gets to the target first is on a nearby branch, as when a series links to its latest episode too.
fn HotTargets.meet(edit self, target: Address) {
  if not @chained.contains(target) { _ = @reserved.remove(target) }
}

// Keeps the hot objects that no other leads to, in their order. To start anywhere else, such as
// where an index leads, would tear the rest of a chain from what leads to it. Of those that only
// lead to each other, it keeps the first that isn't in the middle of a hot chain, or else the
// first.
fn find_starts(memory: Memory, hot_objects: [Address], targets: HotTargets) -> List<Address> {
  claim every start in result { hot_objects.has(start) }

  preferred = hot_objects.filter(object => not targets.chained.contains(object))
    + hot_objects.filter(object => targets.chained.contains(object))
  candidates = drop_led_to(memory, preferred, targets)
  var starts = Marks.new(memory.size())
  for start in drop_led_to(memory, candidates.reversed(), targets) { starts.add(start) }
  hot_objects.filter(object => starts.contains(object))
}

// Leaves out each object that an earlier one leads to.
fn drop_led_to(memory: Memory, objects: [Address], targets: HotTargets) -> List<Address> {
  var kept = List<Address>(), seen = Marks.new(memory.size())
  var stack = List<Address>(), ranked = List<RankedLink>()
  for object in objects {
    // An object is searched from only when another comes after it, which spares the last search.
    while stack.pop() is some(parent) {
      rank.rank_links(memory, parent, edit ranked)
      for link in ranked[..count_links(ranked, targets.hot_threshold)] {
        child = memory.link(link.address()).target()
        if memory.outline.may_have_links(child)
            and targets.can_take(link, child)
            and seen.add(child) {
          memory.prefetch(child)
          stack.push(child)
        }
      }
    }

    if seen.add(object) {
      kept.push(object)
      stack.push(object)
    }
  }

  kept
}
