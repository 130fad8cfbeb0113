// Plans a layout with the heavily used chains first, and everything else after them.
//
// Both parts are placed depth first, with each object's children in order of rank, which is what
// puts its hottest child directly after it. The first part passes over any other child whose link
// isn't hot, and leaves that branch for the second.

import ./grain { Grain }
import ./marks { Marks }
import ./rank { RankedLink }
import ./runs { Run, Runs }
import ./survey
import ./words { Address, Heat, Memory }

pub data Plan { front: List<Run>, far_end: List<Run> }

pub fn plan(memory: Memory, roots: [Address], hot_threshold: Heat, grain: Grain) -> Plan {
  stack = survey.find_hot_objects(memory, roots, hot_threshold).reversed()
  var walk = Walk { placed: Marks.new(memory.size()), layout: Runs.new(grain.piece_size), stack }
  front = walk.place_all(memory, hot_threshold)

  walk.stack = walk.deferred.reversed()
  walk.stack.extend(roots.reversed())
  Plan { front, far_end: walk.place_all(memory, 0) }
}

type Walk {
  placed: Marks,
  layout: Runs,
  stack: List<Address>,
  deferred: List<Address> = [],

  // Scratch space for ranking one object's links.
  ranked: List<RankedLink> = [],
}

// Places what the stack leads to. A link with less than `min_heat` is deferred, unless it's the
// hottest of its object.
fn Walk.place_all(edit self, memory: Memory, min_heat: Heat) -> List<Run> {
  while @stack.pop() is some(object) {
    if not @placed.add(object) { continue }
    header = memory.header(object)
    @layout.add(object, header.size())
    if header.link_count() == 0 { continue }

    rank.rank_links(memory, object, edit @ranked)
    var kept = min(1, @ranked.size)
    while kept < @ranked.size and @ranked[kept].heat() >= min_heat { kept += 1 }
    for link in @ranked[kept..] { @deferred.push(memory.link(link.address()).target()) }
    for link in reverse @ranked[..kept] {
      child = memory.link(link.address()).target()
      memory.prefetch(child)
      @stack.push(child)
    }
  }

  @layout.take_all()
}
