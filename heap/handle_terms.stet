// The terms in which claims about a table of handles are written. None of this is compiled.

part of handle_table

pub spec fn Handle.is_older_than(self, other: Handle) -> Bool { @serial < other.serial }

// This is none for a handle that's released, or isn't from this table.
pub spec fn Handles.find(self, handle: Handle) -> Target? {
  if handle.owner == @owner { @targets.get(handle.serial) } else { none }
}

// Whether it has ever given out the handle, which may since have been released.
pub spec fn Handles.has_made(self, handle: Handle) -> Bool {
  handle.owner == @owner and handle.serial < @made
}

// The handle of this table that has the same number.
pub spec fn Handles.adopted(self, handle: Handle) -> Handle {
  Handle { owner: @owner, serial: handle.serial }
}

// Whether the handle's object is there, if it has one.
spec fn Target.is_in(self, memory: Memory) -> Bool {
  match self {
    :strong(object) | :weak(object) => memory.is_object(object)
    :empty => true
  }
}

pub spec fn Handles.are_in(self, memory: Memory) -> Bool {
  every _, target in @targets { target.is_in(memory) }
}

pub spec fn Handles.keeps(self, object: Address) -> Bool {
  any handle: Handle { @find(handle) == :strong(object) }
}

// It has the same handles, whatever they now refer to.
pub spec fn Handles.has_handles_of(self, before: Handles) -> Bool {
  @owner == before.owner and @made == before.made and @targets.keys() == before.targets.keys()
}

pub spec fn Target.survives(self, job: Transfer) -> Bool {
  match self {
    :strong(object) | :weak(object) => job.survivors.has(object)
    :empty => true
  }
}

pub spec fn Target.unless_freed(self, job: Transfer) -> Target {
  if self is :weak(_) and not @survives(job) { :empty } else { self }
}

pub spec fn Target.moved(self, job: Transfer) -> Target {
  match self {
    :strong(object) => :strong(job.new_address(object))
    :weak(object) => :weak(job.new_address(object))
    :empty => :empty
  }
}

// Each handle has been emptied if the transfer freed its object, and otherwise has moved with it.
pub spec fn Handles.has_followed(self, before: Handles, job: Transfer) -> Bool {
  @has_handles_of(before) and every serial, was in before.targets {
    @targets.get(serial) == was.unless_freed(job).moved(job)
  }
}

// The objects of its handles are all survivors.
pub spec fn Handles.survive(self, job: Transfer) -> Bool {
  every _, target in @targets { target.survives(job) }
}
