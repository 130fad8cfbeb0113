// Says which links lead on within the front, which is step 2 of its order in README.md.

import ./graph { Graph }
import ./marks { Marks }
import ./rank
import ./words { Address, Heat, Link, Memory }

// The objects that hot links lead to.
pub data HotTargets {
  all: Marks,

  // Those of links that are their objects' hottest. Each is in the middle of a hot chain.
  chained: Marks,
}

pub fn HotTargets.new(memory: Memory, hot_objects: [Address], hot_threshold: Heat) -> HotTargets {
  var all = Marks.new(memory.size()), chained = Marks.new(memory.size())
  for object in hot_objects {
    chained.add(rank.hottest_link(memory, object).target())
    for field in 0..memory.header(object).link_count() {
      link = memory.link(words.link_address(object, field))
      if link.is_hot(hot_threshold) { all.add(link.target()) }
    }
  }

  HotTargets { all, chained }
}

// Fills `links` with those of an object's links that lead on, in field order. Every hot link does.
// So does a hottest link that's cold, unless its target is reserved for a hot one.
pub inline fn find_links(
  memory: Memory,
  object: Address,
  hot_threshold: Heat,
  reserved: Marks,
  edit links: List<Link>,
) {
  claim every heap: Graph { lead_to_live(heap, memory, object, links) }

  links.clear()
  for field in 0..memory.header(object).link_count() {
    link = memory.link(words.link_address(object, field))
    if link.is_empty() or not link.is_hot(hot_threshold) { continue }
    prove every heap: Graph { lead_to_live(heap, memory, object, [link]) } by {
      graph.child_is_live(heap, object, field)
    }

    links.push(link)
  }

  if not links.is_empty() { return }
  hottest = rank.hottest_link(memory, object)
  if not hottest.is_empty() and not reserved.contains(hottest.target()) { links.push(hottest) }
}

// If the object is live in that heap, so are the links' targets.
spec fn lead_to_live(heap: Graph, memory: Memory, object: Int, links: [Link]) -> Bool {
  if identical(heap.memory, memory) and heap.is_live(object) {
    every link in links { heap.is_live(link.target()) }
  }
}
