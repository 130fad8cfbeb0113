// References to objects that last across collections.

import ./forwarding { Forwarding }
import ./transfer { Transfer }
import ./words { Address }

// `serial` counts the handles that its table made before it. No number is used twice, so a released
// handle is never mistaken for a later one.
pub type Handle { owner: Int, serial: Int }

Handle is Equal

// What a handle refers to.
pub type Target = strong(Address)

// A heap's unreleased handles, by their serial numbers. A release disturbs the map's order.
pub type Handles { owner: Int, made: Int = 0, targets: Map<Int, Target> = Map() }

pub fn Handles.new(owner: Int) -> Handles { Handles { owner } }

pub fn Handles.count(self) -> Size { @targets.size }

pub fn Handles.add(edit self, target: Target) -> Handle {
  handle = Handle { owner: @owner, serial: @made }
  @targets[handle.serial] = target
  @made += 1
  handle
}

pub fn Handles.target(self, handle: Handle) -> Target {
  if handle.owner != @owner { panic("the Handle is from another heap") }
  @targets.get(handle.serial) else panic("the Handle has been released")
}

pub fn Handles.release(edit self, handle: Handle) {
  _ = @target(handle)
  @targets.swap_remove(handle.serial)
}

// The objects of the strong handles, oldest first.
pub fn Handles.strong_objects(self) -> List<Address> {
  var found = @targets.filter_map((serial, target) => {
    if target is :strong(object) { (serial, object) } else { none }
  })

  found.sort_by_int(((serial, _)) => serial)
  found.map(((_, object)) => object)
}

// Points each handle at its object's new place.
pub fn Handles.forward(edit self, table: Forwarding, job: ProofOnly<Transfer>) {
  for _, edit target in @targets {
    target = match target {
      :strong(object) => :strong(table.new_address(object, job))
    }
  }
}
