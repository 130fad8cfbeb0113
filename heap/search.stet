// A depth-first search that runs on several cores, and still finds objects in the exact order that
// one core would.
//
// Once the stack is wide, it's cut into shares, and each worker searches its shares in order, with
// marks of its own. A worker may then visit an object that belongs to another's earlier share. But
// all that such an object leads to belongs to earlier shares too, so the detour changes nothing
// else. Dropping every visit to an object but the first leaves the order of a plain search.

part proofs/search, proofs/coverage

import parallel
import ./grain { Grain }
import ./graph { Graph }
import ./marks { Marks }
import ./repeats
import ./runs { Run }
import ./walks { Walk }
import ./words { Address, Memory }

pub data Search { seen: Marks, stack: List<Address> }

// What claims know of a search and its visitor.
pub spec data Progress { seen: Marks, unsearched: Marks, stack: List<Address> }

pub spec fn Search.progress<V: Visitor>(self, visitor: V) -> Progress {
  Progress { seen: @seen, unsearched: visitor.put_off(), stack: @stack }
}

pub spec fn Progress.is_valid(self) -> Bool {
  every at: Int {
    if @unsearched.has(at) { @seen.has(at) }
  }
}

pub spec fn Progress.has_searched(self, at: Int) -> Bool {
  @seen.has(at) and not @unsearched.has(at)
}

pub spec fn Progress.has_met(self, at: Int) -> Bool { @has_searched(at) or @stack.has(at) }

// Since it was `before`, it has lost nothing from its stack, and no child of what it has searched.
pub spec fn Progress.goes_on_from(self, heap: Graph, before: Progress) -> Bool {
  (every at: Int {
    if before.has_searched(at) { @has_searched(at) }
  })
    and (every object in before.stack { @has_met(object) })
    and every at: Int {
      if @has_searched(at) and not before.has_searched(at) {
        every field in 0..heap.memory.links_of(at) {
          heap.child(at, field) == words.nowhere or @has_met(heap.child(at, field))
        }
      }
    }
}

// It has searched nothing yet, and has the roots on its stack.
pub spec fn Progress.is_at_roots(self, heap: Graph) -> Bool {
  (every at: Int { not @has_searched(at) }) and every root in heap.roots { @stack.has(root) }
}

// What a search does at each object. Each worker gets a copy.
pub trait Visitor: Copy {
  // Whether it finds every object that it visits, in the order of a layout.
  const is_placing: Bool

  // The objects that it has marked as seen, but has yet to look inside.
  spec put_off(self) -> Marks

  // Visits objects until the stack is empty or they add up to `limit` words.
  pure advance(
    edit self,
    edit search: Search,
    memory: Memory,
    limit: Int,
    heap: ProofOnly<Graph>,
  ) -> List<Run>
    claim if can_search(heap, memory, (old search).progress(old self)) {
      (before, after) = ((old search).progress(old self), search.progress(self))
      runs.are_live(heap, result)
        and has_advanced(heap, Self.is_placing, before, runs.objects_in(heap, result), after)
    }
}

pub spec fn can_search(heap: Graph, memory: Memory, search: Progress) -> Bool {
  identical(heap.memory, memory) and heap.are_live(search.stack) and search.is_valid()
}

pub spec fn Progress.walk(self, heap: Graph) -> Walk { Walk { heap, seen: @seen, stack: @stack } }

pub spec fn has_advanced(
  heap: Graph,
  is_placing: Bool,
  before: Progress,
  found: [Int],
  after: Progress,
) -> Bool {
  heap.are_live(after.stack)
    and after.is_valid()
    and if is_placing {
      before.walk(heap).has_placed(found, after.stack)
        and before.walk(heap).is_shown_by(found, after.seen)
        and after.goes_on_from(heap, before)
    }
}

// What a search found, in order: first in stretches on one core, and then in shares. An object is
// in two shares only if two of the workers marked it.
pub data Outcome {
  stretches: List<List<Run>> = [],
  shares: List<List<Run>> = [],
  workers: List<Marks> = [],
}

pub spec fn Outcome.is_live(self, heap: Graph) -> Bool {
  runs.are_all_live(heap, @stretches) and runs.are_all_live(heap, @shares)
}

// Without its repeats, it's a whole walk from the start.
pub spec fn Outcome.has_placed(self, heap: Graph, start: Progress) -> Bool {
  start.walk(heap).has_placed(@found(heap), []) and repeats.are_marked(heap, @shares, @workers)
}

pub spec fn Outcome.found(self, heap: Graph) -> [Int] {
  runs.all_objects(heap, @stretches) + repeats.firsts(runs.all_objects(heap, @shares))
}

// Each worker costs a bit for each word of the heap.
const worker_count = 4

// Runs a search to its end.
pub fn finish<V: Visitor>(
  take search: Search,
  take visitor: V,
  memory: Memory,
  grain: Grain,
  heap: ProofOnly<Graph>,
) -> Outcome {
  spec start = (old search).progress(old visitor)
  spec is_sound = can_search(heap, memory, start)
  claim if is_sound { result.is_live(heap) }
  claim if is_sound and V.is_placing and repeats.marks_objects(heap, start.seen) {
    result.has_placed(heap, start)
      and if start.is_at_roots(heap) { start.walk(heap).has_placed_all(result.found(heap)) }
  }

  var stretches = List<List<Run>>(), limit = grain.stretch_size
  while not search.stack.is_empty() {
    invariant if is_sound {
      runs.are_all_live(heap, stretches)
        and has_advanced(
          heap,
          V.is_placing,
          start,
          runs.all_objects(heap, stretches),
          search.progress(visitor),
        )
    }

    spec (middle, earlier) = (search.progress(visitor), runs.all_objects(heap, stretches))
    stretch = visitor.advance(edit search, memory, limit, heap)
    spec now = search.progress(visitor)
    proof if is_sound and V.is_placing {
      walks.joined(
        start.walk(heap),
        earlier,
        middle.walk(heap),
        runs.objects_in(heap, stretch),
        search.stack,
      )
      goes_on(heap, start, middle, now)
    }

    stretches.push(stretch)
    if search.stack.size < grain.min_stack_to_share { continue }
    match take share_out(search, visitor, memory, grain, heap) {
      some(rest) => {
        proof if is_sound and V.is_placing and repeats.marks_objects(heap, start.seen) {
          found = runs.all_objects(heap, stretches)
          prove repeats.marks_objects(heap, search.seen)
          walks.joined(
            start.walk(heap),
            found,
            now.walk(heap),
            repeats.firsts(runs.all_objects(heap, rest.shares)),
            [],
          )
        }

        return Outcome { ..rest, stretches }
      }

      // Another try would probably waste as much work, so one last stretch does all that's left.
      none => limit = Int.max_value()
    }
  }

  proof if is_sound and V.is_placing and start.is_at_roots(heap) {
    all_is_searched(heap, [search.progress(visitor)])
  }

  Outcome { stretches }
}

// Returns none if a share turns out to be large. Most objects then lead to most others, or lie
// below one link, and the workers would only repeat or wait for each other.
fn share_out<V: Visitor>(
  search: Search,
  visitor: V,
  memory: Memory,
  grain: Grain,
  heap: ProofOnly<Graph>,
) -> Outcome? {
  proved require search.stack.size > 0
  spec now = search.progress(visitor)
  spec is_sound = can_search(heap, memory, now)
  claim if is_sound and result is some(outcome) {
    outcome.stretches.size == 0
      and outcome.is_live(heap)
      and if V.is_placing and repeats.marks_objects(heap, search.seen) {
        outcome.has_placed(heap, now)
          and if now.leads_to_all(heap) { now.walk(heap).has_placed_all(outcome.found(heap)) }
      }
  }

  count = min(search.stack.size, grain.max_shares)
  var workers = parallel.filled_by(worker_count, number => {
    search_shares(search, visitor, memory, number, count, grain.max_share_size, heap)
  })

  if workers.any(worker => not worker.is_finished) { return none }
  spec done = workers

  var shares = List<List<Run>>()
  for share in 0..count {
    invariant every later in share..count { share_of(workers, later) == share_of(done, later) }

    shares.push(replace(edit workers[share % worker_count].shares[share / worker_count], []))
  }

  var marked = List<Marks>()
  for number, worker in take workers {
    invariant marked.size == number
      and every earlier in 0..number { identical(marked[earlier], done[earlier].seen) }

    marked.push(worker.seen)
  }

  proof if is_sound {
    shares_are_a_walk(heap, V.is_placing, now, done, shares, marked)
  }

  Outcome { shares, workers: marked }
}

// What one worker found in each of its shares, and the marks that it began each with.
data Worker {
  seen: Marks,
  shares: List<List<Run>>,
  end: ProofOnly<Progress>,
  starts: ProofOnly<List<Marks>>,
  is_finished: Bool,
}

// Searches every fourth share, and gives up at one that leads to more than `limit` words.
fn search_shares<V: Visitor>(
  search: Search,
  visitor: V,
  memory: Memory,
  number: Size,
  count: Int,
  limit: Int,
  heap: ProofOnly<Graph>,
) -> Worker {
  proved require 0 < count <= search.stack.size and number < worker_count
  spec now = search.progress(visitor)
  spec is_sound = can_search(heap, memory, now)
  claim if is_sound and result.is_finished {
    result.has_finished(heap, V.is_placing, now, number, count)
  }

  var own = Search { seen: copy search.seen, stack: [] }, own_visitor = copy visitor
  var shares = List<List<Run>>()
  spec var starts: [Marks] = []
  var share = number
  while share < count and own.stack.is_empty() {
    invariant share == number + worker_count * shares.size
    invariant if is_sound { own.progress(own_visitor).is_valid() }
    invariant if is_sound and own.stack.is_empty() {
      has_searched(
        heap,
        V.is_placing,
        now,
        number,
        count,
        shares,
        starts,
        own.progress(own_visitor),
      )
    }

    own.stack.extend(
      search.stack[cut(search.stack.size, count, share + 1)..cut(search.stack.size, count, share)]
    )
    spec (start, earlier) = (own.progress(own_visitor), shares)
    shares.push(own_visitor.advance(edit own, memory, limit, heap))
    proof if is_sound and own.stack.is_empty() {
      one_more_share(
        heap,
        V.is_placing,
        now,
        number,
        count,
        earlier,
        starts,
        start,
        shares[earlier.size],
        own.progress(own_visitor),
      )
    }

    spec starts = starts + [start.seen]
    share += worker_count
  }

  Worker {
    end: proof_only(own.progress(own_visitor)),
    is_finished: own.stack.is_empty(),
    seen: own.seen,
    shares,
    starts: proof_only(starts),
  }
}

// Where a share ends in the stack. The first share is on top, and each begins where the next ends.
fn cut(height: Size, count: Int, share: Int) -> Int { height - height * share / count }
