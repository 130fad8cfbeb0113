// A plan for a new layout lists the survivors in their new order. Most of them keep the neighbors
// that the last collection gave them, so it lists runs and not single objects.

import ./words { Address }

// Whole objects that lie side by side, and will stay so. The size is in words.
pub data Run { from: Address, size: u32 }

pub fn Run.between(start: Int, end: Int) -> Run {
  Run { from: Address(start), size: u32(end - start) }
}

// A run stops growing once it has `full_size` words, so that the runs can be shared out evenly.
pub type Runs { full_size: Int, closed: List<Run> = [], start: Int = 0, end: Int = 0 }

pub fn Runs.new(full_size: Int) -> Runs { Runs { full_size } }

// Puts an object next.
pub inline fn Runs.add(edit self, object: Address, size: Int) {
  if object != @end or @end - @start >= @full_size {
    @close()
    @start = object
  }

  @end = Int(object) + size
}

fn Runs.close(edit self) {
  if @end > @start { @closed.push(Run.between(@start, @end)) }
}

pub fn Runs.finish(take self) -> List<Run> {
  @close()
  take @closed
}
