// References to objects that last across collections.

import ./forwarding { Forwarding }
import ./marks { Marks }
import ./runs { Run }
import ./transfer { Transfer }
import ./words { Address }

// `serial` counts the handles that its table made before it. No number is used twice, so a released
// handle is never mistaken for a later one.
pub type Handle { owner: Int, serial: Int }

Handle is Equal

// What a handle refers to.
pub type Target = strong(Address) | weak(Address) | empty

// A heap's unreleased handles, by their serial numbers. A release disturbs the map's order.
pub type Handles { owner: Int, made: Int = 0, targets: Map<Int, Target> = Map() }

pub fn Handles.new(owner: Int) -> Handles { Handles { owner } }

pub fn Handles.count(self) -> Size { @targets.size }

pub fn Handles.add(edit self, target: Target) -> Handle {
  handle = Handle { owner: @owner, serial: @made }
  @targets[handle.serial] = target
  @made += 1
  handle
}

pub fn Handles.target(self, handle: Handle) -> Target {
  if handle.owner != @owner { panic("the Handle is from another heap") }
  @targets.get(handle.serial) else panic("the Handle has been released")
}

pub fn Handles.release(edit self, handle: Handle) {
  _ = @target(handle)
  @targets.swap_remove(handle.serial)
}

// The same handles, for another heap.
pub fn Handles.duplicate(self, owner: Int) -> Handles { Handles { ..self, owner } }

// What one of this table's handles is called in a duplicate.
pub fn Handles.counterpart(self, handle: Handle, duplicate: Handles) -> Handle {
  _ = @target(handle)
  Handle { ..handle, owner: duplicate.owner }
}

// The objects of the strong handles, oldest first.
pub fn Handles.strong_objects(self) -> List<Address> {
  var found = @targets.filter_map((serial, target) => {
    if target is :strong(object) { (serial, object) } else { none }
  })

  found.sort_by_int(((serial, _)) => serial)
  found.map(((_, object)) => object)
}

// The weak handles whose objects have been freed, oldest first.
pub fn Handles.empty_ones(self) -> List<Handle> {
  var found = @targets.filter_map((serial, target) => {
    if target is :empty { Handle { owner: @owner, serial } } else { none }
  })

  found.sort_by_int(handle => handle.serial)
  found
}

// Empties each weak handle whose object is in none of a plan's runs.
pub fn Handles.empty_freed(edit self, plan: [List<Run>], heap_size: Size) {
  if not @targets.any((_, target) => target is :weak(_)) { return }
  var freed = Marks.new(heap_size)
  for _, target in @targets {
    if target is :weak(object) { freed.add(object) }
  }

  for list in plan { unmark_runs(edit freed, list) }
  for _, edit target in @targets {
    if target is :weak(object) and freed.contains(object) { target = :empty }
  }
}

fn unmark_runs(edit marks: Marks, list: [Run]) {
  for run in list {
    var start = Int(run.from)
    while marks.first_in(start, Int(run.from) + run.size) is some(object) {
      _ = marks.remove(object)
      start = Int(object) + 1
    }
  }
}

// Points each handle at its object's new place.
pub fn Handles.forward(edit self, table: Forwarding, job: ProofOnly<Transfer>) {
  for _, edit target in @targets {
    target = match target {
      :strong(object) => :strong(table.new_address(object, job))
      :weak(object) => :weak(table.new_address(object, job))
      :empty => :empty
    }
  }
}
