// Carries what's proved of a collection's words over to the views of its objects.

part of locality

spec fn ObjectHeap.can_collect(self, roots: [Object]) -> Bool {
  @is_valid() and every root in roots { @has(root) }
}

// The graph's roots are all held, and they lead to all the others that are.
spec fn ObjectHeap.has_graph(self, roots: [Object], links: Graph) -> Bool {
  identical(links.memory, @memory)
    and links.is_valid()
    and (every at in links.roots {
      0 <= at <= nowhere and @is_held(roots, @object_at(Address(at)))
    })
    and every object: Object {
      if @is_held(roots, object) { object.stamp == @stamp and links.is_live(object.address) }
    }
}

proof fn roots_are_chosen(heap: ObjectHeap, roots: [Object], held: [Address], links: Graph) {
  require heap.can_collect(roots), identical(links.memory, heap.memory), links.are_live(held)
  require links.roots
    == further_roots.extended(heap.memory, roots.map(root => Int(root.address)), held)
  require every at in held { heap.handles.keeps(at) }
  require every handle: Handle {
    if heap.handles.find(handle) is some(:strong(at)) { held.has(at) }
  }

  claim heap.has_graph(roots, links)

  graph.roots_are_live(links)
}

proof fn held_ones_survive(heap: ObjectHeap, roots: [Object], job: Transfer) {
  require heap.has_graph(roots, job.heap), job.is_valid()
  claim every object: Object {
    if heap.is_held(roots, object) { job.survivors.has(object.address) }
  }

  claim every handle: Handle {
    if heap.handles.find(handle) is some(:strong(at)) { job.survivors.has(at) }
  }

  prove every object: Object {
    if heap.is_held(roots, object) { job.survivors.has(object.address) }
  } by {
    graph.live_is_listed(job.heap, job.survivors, object.address)
  }
}

// The heap's last transfer began from this heap and these roots, and is done.
spec fn ObjectHeap.has_transferred(self, before: ObjectHeap, roots: [Object]) -> Bool {
  before.can_collect(roots)
    and before.has_graph(roots, @last_transfer.heap)
    and @last_transfer.is_valid()
    and @last_transfer.is_done_in(@memory)
}

proof fn path_survives(
  before: ObjectHeap,
  after: ObjectHeap,
  roots: [Object],
  object: Object,
  steps: Int,
) {
  require after.has_transferred(before, roots), before.leads_to(roots, object, steps)
  decreases steps
  claim object.stamp == before.stamp and after.last_transfer.survivors.has(object.address)

  job = after.last_transfer
  unfold job.is_valid()
  held_ones_survive(before, roots, job)
  if steps > 0 {
    prove every parent: Object {
      if before.leads_to(roots, parent, steps - 1) and before.view(parent).links.has(object) {
        object.stamp == before.stamp and job.survivors.has(object.address)
      }
    } by {
      path_survives(before, after, roots, parent, steps - 1)
    }
  }
}

proof fn reached_survives(before: ObjectHeap, after: ObjectHeap, roots: [Object], object: Object) {
  require after.has_transferred(before, roots), before.reaches(roots, object)

  spec survives = object.stamp == before.stamp and after.last_transfer.survivors.has(object.address)
  claim survives

  prove every steps: graph.Steps {
    if before.leads_to(roots, object, steps.count) { survives }
  } by {
    path_survives(before, after, roots, object, steps.count)
  }
}

proof fn path_is_in_view(heap: ObjectHeap, roots: [Object], links: Graph, at: Address, steps: Int) {
  require heap.has_graph(roots, links), heap.memory.is_object(at), links.reaches(at, steps)
  decreases steps
  claim heap.leads_to(roots, heap.object_at(at), steps)

  memory = heap.memory
  if steps > 0 {
    prove every parent in 0..memory.roles.size {
      every field in 0..memory.links_of(parent) {
        if memory.is_object(parent)
            and links.reaches(parent, steps - 1)
            and links.child(parent, field) == at {
          heap.leads_to(roots, heap.object_at(at), steps)
        }
      }
    } by {
      path_is_in_view(heap, roots, links, Address(parent), steps - 1)
    }
  }
}

proof fn live_is_reached(heap: ObjectHeap, roots: [Object], links: Graph, at: Address) {
  require heap.has_graph(roots, links), links.is_live(at)
  claim heap.reaches(roots, heap.object_at(at))

  prove every steps: graph.Steps {
    if links.reaches(at, steps.count) { heap.reaches(roots, heap.object_at(at)) }
  } by {
    path_is_in_view(heap, roots, links, at, steps.count)
  }
}

proof fn values_are_kept(before: ObjectHeap, after: ObjectHeap, roots: [Object]) {
  require after.has_transferred(before, roots)
  claim after.keeps_values(before, roots)

  job = after.last_transfer
  prove every object: Object {
    if before.reaches(roots, object) {
      (was, now) = (before.view(object), after.view(after.moved(object)))
      after.has(after.moved(object))
        and now.bytes == was.bytes
        and now.heats == was.heats.map(heat => heat / 2)
        and now.links == was.links.map(link => if link is some(child) {
          some(after.moved(child))
        } else {
          none
        })
    }
  } by {
    reached_survives(before, after, roots, object)
    if job.survivors.find(object.address) is some(index) {
      transfer.survivor_is_kept(job, after.memory, index)
    }
  }
}

proof fn sharing_is_kept(before: ObjectHeap, after: ObjectHeap, roots: [Object]) {
  require after.has_transferred(before, roots)
  claim after.keeps_sharing(before, roots)

  job = after.last_transfer
  prove every object: Object {
    if before.reaches(roots, object) {
      object.stamp == before.stamp
        and job.sources().get(job.new_address(object.address)) == Int(object.address)
    }
  } by {
    reached_survives(before, after, roots, object)
    transfer.survivor_has_source(job, object.address)
  }
}

proof fn nothing_else_is_kept(before: ObjectHeap, after: ObjectHeap, roots: [Object]) {
  require after.has_transferred(before, roots)
  claim after.keeps_nothing_else(before, roots)

  job = after.last_transfer
  prove every object: Object {
    if after.has(object) {
      any was: Object { before.reaches(roots, was) and after.moved(was) == object }
    }
  } by {
    transfer.object_is_survivor(job, after.memory, object.address)
    transfer.survivor_goes_there(job, job.owner(object.address))
    at = Address(job.survivors[job.owner(object.address)])
    live_is_reached(before, roots, job.heap, at)
  }
}

proof fn handles_are_kept(before: ObjectHeap, after: ObjectHeap, roots: [Object]) {
  spec job = after.last_transfer

  require after.has_transferred(before, roots), after.handles.has_followed(before.handles, job)

  claim after.keeps_handles(before, roots) and after.handles.are_in(after.memory)

  unfold job.is_valid()
  held_ones_survive(before, roots, job)
  prove every at: Address {
    if job.survivors.has(at) {
      before.reaches(roots, before.object_at(at)) and after.memory.is_object(job.new_address(at))
    }
  } by {
    live_is_reached(before, roots, job.heap, at)
    if job.survivors.find(at) is some(index) { transfer.survivor_is_kept(job, after.memory, index) }
  }

  prove every object: Object {
    if before.reaches(roots, object) { job.survivors.has(object.address) }
  } by {
    reached_survives(before, after, roots, object)
  }

  handle_table.all_are_moved(before.handles, after.handles, job, after.memory)
}

proof fn hottest_child_is_next(
  before: ObjectHeap,
  after: ObjectHeap,
  roots: [Object],
  object: Object,
  field: Int,
) {
  spec (job, was) = (after.last_transfer, before.view(object))

  require after.has_transferred(before, roots), job.heap.has_hottest_next(job.survivors)
  require before.reaches(roots, object), was.is_hottest(field)

  spec (start, child_start) =
    (job.new_address(object.address), job.new_address(job.heap.child(object.address, field)))
  claim child_start == start + after.memory.size_of(start) or child_start <= start

  reached_survives(before, after, roots, object)
  prove every other in 0..was.links.size {
    was.heats[other] == before.memory.link_at(object.address + 1 + other).heat()
      and (was.links[other] is none) == (job.heap.child(object.address, other) == nowhere)
  }

  graph.hottest_is(job.heap, object.address, field)
  child = job.heap.child(object.address, field)
  if job.survivors.find(object.address) is some(index) {
    transfer.survivor_is_kept(job, after.memory, index)
    if job.survivors[..index + 1].find(child) is some(earlier) {
      transfer.survivor_goes_there(job, earlier)
      transfer.starts_rise(job, earlier, index)
    } else {
      transfer.survivor_goes_there(job, index + 1)
    }
  }
}

proof fn collection_is_right(
  before: ObjectHeap,
  after: ObjectHeap,
  old_roots: [Object],
  roots: [Object],
  order: Order,
) {
  spec job = after.last_transfer

  require after.has_transferred(before, old_roots),
    roots == old_roots.map(root => after.moved(root))
  require order != :hot_first or job.heap.has_hottest_next(job.survivors)
  require after.handles.has_followed(before.handles, job)

  claim after.is_collection_of(before, old_roots, roots, order)

  transfer.outcome_is_valid(job, after.memory)
  values_are_kept(before, after, old_roots)
  sharing_is_kept(before, after, old_roots)
  nothing_else_is_kept(before, after, old_roots)
  handles_are_kept(before, after, old_roots)
  if order == :hot_first {
    prove every object: Object {
      every field in 0..before.view(object).links.size {
        if before.reaches(old_roots, object) and before.view(object).is_hottest(field) {
          (start, child_start) = (
            job.new_address(object.address),
            job.new_address(job.heap.child(object.address, field)),
          )
          child_start == start + after.memory.size_of(start) or child_start <= start
        }
      }
    } by {
      hottest_child_is_next(before, after, old_roots, object, field)
    }

    prove after.has_hottest_next(before, old_roots)
  }
}
