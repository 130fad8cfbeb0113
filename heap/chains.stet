// Finds where the hot chains start.
//
// A search from the roots can meet a chain in its middle, as it does through an index that lists
// every episode. To start placing there would tear the rest of the chain from what leads to it.

import ./marks { Marks }
import ./rank { RankedLink }
import ./words { Address, Heat, Memory }

// How many of an object's ranked links carry a chain on: the hottest, and any others that are hot.
pub fn count_links(ranked: [RankedLink], hot_threshold: Heat) -> Size {
  claim min(1, ranked.size) <= result <= ranked.size

  var count = min(1, ranked.size)
  while count < ranked.size and ranked[count].heat() >= hot_threshold { count += 1 }
  count
}

// Keeps the hot objects that no other leads to, in their order. Of those that only lead to each
// other, round a cycle, it keeps the first.
pub fn find_starts(memory: Memory, hot_objects: [Address], hot_threshold: Heat) -> List<Address> {
  claim every start in result { hot_objects.has(start) }

  candidates = drop_led_to(memory, hot_objects, hot_threshold)
  drop_led_to(memory, candidates.reversed(), hot_threshold).reversed()
}

// Leaves out each object that an earlier one leads to.
fn drop_led_to(memory: Memory, objects: [Address], hot_threshold: Heat) -> List<Address> {
  claim every object in result { objects.has(object) }

  var kept = List<Address>(), seen = Marks.new(memory.size())
  var stack = List<Address>(), ranked = List<RankedLink>()
  for object in objects {
    invariant every earlier in kept { objects.has(earlier) }

    // An object is searched from only when another comes after it, which spares the last search.
    while stack.pop() is some(parent) {
      rank.rank_links(memory, parent, edit ranked)
      for link in ranked[..count_links(ranked, hot_threshold)] {
        child = memory.link(link.address()).target()
        if memory.outline.may_have_links(child) and seen.add(child) {
          memory.prefetch(child)
          stack.push(child)
        }
      }
    }

    if seen.add(object) {
      kept.push(object)
      stack.push(object)
    }
  }

  kept
}
