// References to objects that last across collections.

part handle_terms, proofs/handle_table

import ./forwarding { Forwarding }
import ./graph { Graph }
import ./marks { Marks }
import ./runs { Run }
import ./transfer { Transfer }
import ./words { Address, Memory }

// `serial` counts the handles that its table made before it. No number is used twice, so a released
// handle is never mistaken for a later one.
pub type Handle { owner: Int, serial: Int }

Handle is Equal

// What a handle refers to.
pub type Target = strong(Address) | weak(Address) | empty

// A heap's unreleased handles, by their serial numbers. A release disturbs the map's order.
pub type Handles { owner: Int, made: Int = 0, targets: Map<Int, Target> = Map() }
  claim every serial, _ in @targets { serial < @made }

pub fn Handles.new(owner: Int) -> Handles { Handles { owner } }

pub fn Handles.count(self) -> Size { @targets.size }

pub fn Handles.add(edit self, target: Target) -> Handle {
  claim @has_made(result) and not (old self).has_made(result) and @find(result) == target
  claim every other: Handle {
    if other != result {
      @find(other) == (old self).find(other) and @has_made(other) == (old self).has_made(other)
    }
  }

  claim every other: Handle {
    if (old self).has_made(other) { other.is_older_than(result) }
  }

  handle = Handle { owner: @owner, serial: @made }
  @targets[handle.serial] = target
  @made += 1
  handle
}

pub fn Handles.target(self, handle: Handle) -> Target {
  if handle.owner != @owner { panic("the Handle is from another heap") }
  @targets.get(handle.serial) else panic("the Handle has been released")
}

pub fn Handles.release(edit self, handle: Handle) {
  _ = @target(handle)
  @targets.swap_remove(handle.serial)
}

// The same handles, for another heap.
pub fn Handles.duplicate(self, owner: Int) -> Handles { Handles { ..self, owner } }

// What one of this table's handles is called in a duplicate.
pub fn Handles.counterpart(self, handle: Handle, duplicate: Handles) -> Handle {
  claim @find(handle) is not none and result == duplicate.adopted(handle)

  _ = @target(handle)
  Handle { ..handle, owner: duplicate.owner }
}

// The objects of the strong handles, oldest first.
pub fn Handles.strong_objects(self) -> List<Address> {
  claim every object in result { @keeps(object) }
  claim every handle: Handle {
    if @find(handle) is some(:strong(object)) { result.has(object) }
  }

  var found = @targets.filter_map((serial, target) => {
    if target is :strong(object) { (serial, object) } else { none }
  })

  found.sort_by_int(((serial, _)) => serial)
  prove every pair in found { @keeps(pair.1) } by {
    prove @find(Handle { owner: @owner, serial: pair.0 }) == :strong(pair.1)
  }

  found.map(((_, object)) => object)
}

// The weak handles whose objects have been freed, oldest first.
pub fn Handles.empty_ones(self) -> List<Handle> {
  claim every handle: Handle { result.has(handle) == (@find(handle) == :empty) }
  claim result.strictly_sorted((a, b) => a.is_older_than(b))

  var found = @targets.filter_map((serial, target) => {
    if target is :empty { Handle { owner: @owner, serial } } else { none }
  })

  found.sort_by_int(handle => handle.serial)
  found
}

// Empties each weak handle whose object is in none of a plan's runs.
pub fn Handles.empty_freed(
  edit self,
  plan: [List<Run>],
  heap_size: Size,
  job: ProofOnly<Transfer>,
) {
  spec is_sound =
    (old self).are_in(job.heap.memory) and job.survivors == runs.all_objects(job.heap, plan)
  claim @has_handles_of(old self)
  claim if is_sound {
    every serial, was in old @targets { @targets[serial] == was.unless_freed(job) }
  }

  if not @targets.any((_, target) => target is :weak(_)) { return }
  freed = @find_freed(plan, heap_size, proof_only(job.heap))
  for index in 0..@targets.size {
    invariant @has_handles_of(old self)
    invariant if is_sound {
      every at in 0..@targets.size {
        was = (old @targets).value_at(at)
        @targets.value_at(at) == if at < index { was.unless_freed(job) } else { was }
      }
    }

    edit target = @targets.value_at(index)
    if target is :weak(object) and freed.contains(object) { target = :empty }
  }
}

// Marks the weak handles' objects, and then unmarks those that the plan keeps.
fn Handles.find_freed(self, plan: [List<Run>], heap_size: Size, heap: ProofOnly<Graph>) -> Marks {
  claim every _, target in @targets {
    if target is :weak(object) and heap.memory.is_object(object) {
      result.has(object) == not runs.all_objects(heap, plan).has(object)
    }
  }

  var freed = Marks.new(heap_size)
  for _, target in @targets {
    // The proof holds without this, but takes many times as long.
    invariant every serial, done in @targets {
      if done is :weak(object) and not _rest.has(serial) { freed.has(object) }
    }

    if target is :weak(object) { freed.add(object) }
  }

  spec watched = freed
  for index, list in plan {
    invariant every at: Int {
      if heap.memory.is_object(at) {
        freed.has(at) == (watched.has(at) and not runs.all_objects(heap, plan[..index]).has(at))
      }
    }

    unmark_runs(edit freed, list, heap)
  }

  freed
}

fn unmark_runs(edit marks: Marks, list: [Run], heap: ProofOnly<Graph>) {
  claim every at: Int {
    if heap.memory.is_object(at) {
      marks.has(at) == ((old marks).has(at) and not runs.objects_in(heap, list).has(at))
    }
  }

  for index, run in list {
    invariant every at: Int {
      if heap.memory.is_object(at) {
        marks.has(at) == ((old marks).has(at) and not runs.objects_in(heap, list[..index]).has(at))
      }
    }

    spec before = marks
    var start = Int(run.from)
    while marks.first_in(start, Int(run.from) + run.size) is some(object) {
      invariant run.from <= start <= run.from + run.size
      invariant every at: Int {
        marks.has(at) == (before.has(at) and not run.from <= at < start)
      }

      _ = marks.remove(object)
      start = Int(object) + 1
    }
  }
}

// Points each handle at its object's new place. The objects all have to be survivors.
pub fn Handles.forward(edit self, table: Forwarding, job: ProofOnly<Transfer>) {
  spec is_sound = job.is_valid() and table.is_for(job) and (old self).survive(job)
  claim @has_handles_of(old self)
  claim if is_sound {
    every serial, was in old @targets { @targets[serial] == was.moved(job) }
  }

  for index in 0..@targets.size {
    invariant @has_handles_of(old self)
    invariant if is_sound {
      every at in 0..@targets.size {
        was = (old @targets).value_at(at)
        @targets.value_at(at) == if at < index { was.moved(job) } else { was }
      }
    }

    edit target = @targets.value_at(index)
    target = match target {
      :strong(object) => :strong(table.new_address(object, job))
      :weak(object) => :weak(table.new_address(object, job))
      :empty => :empty
    }
  }
}
