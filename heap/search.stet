// A depth-first search that runs on several cores, and still finds objects in the exact order that
// one core would.
//
// Once the stack is wide, it's cut into shares, and each worker searches its shares in order, with
// marks of its own. A worker may then visit an object that belongs to another's earlier share. But
// all that such an object leads to belongs to earlier shares too, so the detour changes nothing
// else. Dropping every visit to an object but the first leaves the order of a plain search.

import parallel
import ./grain { Grain }
import ./marks { Marks }
import ./words { Address }

pub data Search { seen: Marks, stack: List<Address> }

// What a search found, in order: first in stretches on one core, and then in shares. An object is
// in two shares only if two of the workers marked it.
pub data Outcome<Found> {
  stretches: List<Found> = [],
  shares: List<Found> = [],
  workers: List<Marks> = [],
}

// Each worker costs a bit for each word of the heap.
const worker_count = 4

// Runs a search to its end. `advance` visits objects until the stack is empty or they add up to the
// given number of words, and returns what it found.
pub fn finish<Found: Owned>(
  take search: Search,
  grain: Grain,
  advance: pure fn(edit Search, Int) -> Found,
) -> Outcome<Found> {
  var stretches = List<Found>()
  while not search.stack.is_empty() {
    stretches.push(advance(edit search, grain.stretch_size))
    if search.stack.size < grain.min_stack_to_share { continue }
    match take share_out(search, grain, advance) {
      some(rest) => return Outcome { ..rest, stretches }
      none => stretches.push(advance(edit search, Int.max_value()))
    }
  }

  Outcome { stretches }
}

// Returns none if a share turns out to be large. Most objects then lead to most others, or lie
// below one link, and the workers would only repeat or wait for each other.
fn share_out<Found: Owned>(
  search: Search,
  grain: Grain,
  advance: pure fn(edit Search, Int) -> Found,
) -> Outcome<Found>? {
  height = search.stack.size
  share_count = min(height, grain.max_shares)
  var results = parallel.filled_by(worker_count, worker => {
    var own = Search { seen: copy search.seen, stack: [] }, found = List<Found>()
    for share in worker..share_count by worker_count {
      top = height - height * share / share_count
      own.stack.extend(search.stack[height - height * (share + 1) / share_count..top])
      found.push(advance(edit own, grain.max_share_size))
      if not own.stack.is_empty() { break }
    }

    found.reverse()
    (own, found)
  })

  if results.any(((own, _)) => not own.stack.is_empty()) { return none }
  shares = List.filled_by(share_count, share => {
    results[share % worker_count].1.pop() else panic("each share was searched")
  })

  var workers = List<Marks>()
  for (own, _) in take results { workers.push(own.seen) }
  Outcome { shares, workers }
}
