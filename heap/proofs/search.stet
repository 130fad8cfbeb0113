// Why the workers' shares, without their repeats, add up to one walk.

part of search

spec fn cut_at(height: Int, count: Int, share: Int) -> Int {
  claim 0 <= result <= max(height, 0)

  if height >= 0 and 0 <= share <= count and count > 0 {
    height - height * share / count
  } else {
    0
  }
}

// One share's part of the stack.
spec fn part_of(stack: [Int], count: Int, share: Int) -> [Int] {
  (start, end) = (cut_at(stack.size, count, share + 1), cut_at(stack.size, count, share))
  if start <= end { stack[start..end] } else { [] }
}

spec fn share_of(workers: [Worker], share: Int) -> [Run] {
  worker = workers.get(share % worker_count) else return []
  worker.shares.get(share / worker_count) else []
}

// The marks are the search's own, and what was found in the first few of some shares.
spec fn shows(
  heap: Graph,
  search: Progress,
  shares: [List<Run>],
  count: Int,
  marked: Marks,
) -> Bool {
  0 <= count <= shares.size
    and search.walk(heap).is_shown_by(runs.all_objects(heap, shares[..count]), marked)
}

spec fn share_walk(heap: Graph, search: Progress, count: Int, share: Int, seen: Marks) -> Walk {
  Walk { heap, seen, stack: part_of(search.stack, count, share) }
}

// Each of a worker's shares is a whole walk, which passes over what the worker found earlier.
spec fn has_searched(
  heap: Graph,
  is_placing: Bool,
  search: Progress,
  number: Int,
  count: Int,
  shares: [List<Run>],
  starts: [Marks],
  end: Progress,
) -> Bool {
  starts.size == shares.size
    and runs.are_all_live(heap, shares)
    and if is_placing {
      shows(heap, search, shares, shares.size, end.seen)
        and has_covered(heap, search, number, count, shares.size, end)
        and every turn in 0..shares.size {
          walk = share_walk(heap, search, count, number + worker_count * turn, starts[turn])
          shows(heap, search, shares, turn, starts[turn])
            and walk.has_placed(runs.objects_in(heap, shares[turn]), [])
        }
    }
}

// A worker has searched all that its first few shares lead to, but for what was searched before.
spec fn has_covered(
  heap: Graph,
  search: Progress,
  number: Int,
  count: Int,
  turns: Int,
  end: Progress,
) -> Bool {
  opaque

  (every at: Int {
    if search.has_searched(at) { end.has_searched(at) }
  })
    and (every at: Int {
      if end.has_searched(at) and not search.has_searched(at) {
        every field in 0..heap.memory.links_of(at) {
          heap.child(at, field) == words.nowhere or end.has_searched(heap.child(at, field))
        }
      }
    })
    and every turn in 0..turns {
      every object in part_of(search.stack, count, number + worker_count * turn) {
        end.has_searched(object)
      }
    }
}

spec fn Worker.has_finished(
  self,
  heap: Graph,
  is_placing: Bool,
  search: Progress,
  number: Int,
  count: Int,
) -> Bool {
  count <= number + worker_count * @shares.size < count + worker_count
    and identical(@seen, @end.seen)
    and has_searched(heap, is_placing, search, number, count, @shares, @starts, @end)
}

proof fn one_more_share(
  heap: Graph,
  is_placing: Bool,
  search: Progress,
  number: Int,
  count: Int,
  shares: [List<Run>],
  starts: [Marks],
  start: Progress,
  found: [Run],
  end: Progress,
) {
  require has_searched(heap, is_placing, search, number, count, shares, starts, start)
  require start.stack == part_of(search.stack, count, number + worker_count * shares.size)
  require runs.are_live(heap, found), end.stack.size == 0
  require has_advanced(heap, is_placing, start, runs.objects_in(heap, found), end)
  claim has_searched(
    heap,
    is_placing,
    search,
    number,
    count,
    shares + [found],
    starts + [start.seen],
    end,
  )

  if is_placing {
    prove has_covered(heap, search, number, count, shares.size + 1, end)
  }
}

// A share is a whole walk, which passes over nothing but what earlier shares found.
spec fn is_share(
  heap: Graph,
  search: Progress,
  shares: [List<Run>],
  share: Int,
  seen: Marks,
) -> Bool {
  0 <= share < shares.size
    and share_walk(heap, search, shares.size, share, seen)
      .has_placed(runs.objects_in(heap, shares[share]), [])
    and (every at: Int {
      if search.seen.has(at) { seen.has(at) }
    })
    and every at: Int {
      if seen.has(at) {
        search.walk(heap).is_placed(runs.all_objects(heap, shares[..share]), at)
      }
    }
}

spec fn start_of(workers: [Worker], share: Int, otherwise: Marks) -> Marks {
  worker = workers.get(share % worker_count) else return otherwise
  worker.starts.get(share / worker_count) else otherwise
}

spec fn are_done(heap: Graph, search: Progress, workers: [Worker], shares: [List<Run>]) -> Bool {
  0 < shares.size <= search.stack.size
    and workers.size == worker_count
    and (every number in 0..worker_count {
      workers[number].has_finished(heap, true, search, number, shares.size)
    })
    and every share in 0..shares.size { shares[share] == share_of(workers, share) }
}

proof fn share_facts(
  heap: Graph,
  search: Progress,
  workers: [Worker],
  shares: [List<Run>],
  share: Int,
) {
  require are_done(heap, search, workers, shares), 0 <= share < shares.size

  spec seen = start_of(workers, share, search.seen)
  spec objects = runs.objects_in(heap, shares[share])
  claim is_share(heap, search, shares, share, seen)
  claim graph.are_distinct(objects)
  claim every object in objects {
    workers[share % worker_count].end.seen.has(object) and not seen.has(object)
  }

  claim every earlier in 0..share {
    if earlier % worker_count == share % worker_count {
      every object in runs.objects_in(heap, shares[earlier]) { seen.has(object) }
    }
  }

  (number, turn) = (share % worker_count, share / worker_count)
  own = workers[number].shares
  prove workers[number].has_finished(heap, true, search, number, shares.size)
  prove turn < own.size
    and shares[share] == own[turn]
    and identical(seen, workers[number].starts[turn])
  prove shows(heap, search, own, turn, seen)
  unfold share_walk(heap, search, shares.size, share, seen).has_placed(objects, [])
  runs.members_of_all(heap, own, turn)
  runs.members_of_all(heap, own, own.size)
  runs.members_of_all(heap, shares, share)
  runs.objects_are_addresses(heap, shares[share])
  prove every earlier in 0..turn { own[earlier] == shares[number + worker_count * earlier] }
}

// The first few shares are a walk, except that they may repeat objects.
spec fn have_walked(heap: Graph, search: Progress, shares: [List<Run>], count: Int) -> Bool {
  if not 0 <= count <= shares.size { return false }
  (walk, found) = (search.walk(heap), runs.all_objects(heap, shares[..count]))
  (every object in found { heap.is_live(object) and not search.seen.has(object) })
    and walk.is_chained(found, if count == 0 { walks.top(search.stack) } else { words.nowhere })
}

proof fn walk_goes_on(heap: Graph, search: Progress, shares: [List<Run>], share: Int, seen: Marks) {
  require shares.size <= search.stack.size,
    is_share(heap, search, shares, share, seen),
    have_walked(heap, search, shares, share)
  claim have_walked(heap, search, shares, share + 1)

  (walk, next) = (search.walk(heap), share_walk(heap, search, shares.size, share, seen))
  (found, more) = (runs.all_objects(heap, shares[..share]), runs.objects_in(heap, shares[share]))

  walks.chains_join(walk, found, next, more, words.nowhere)
}

proof fn shares_have_walked(
  heap: Graph,
  search: Progress,
  workers: [Worker],
  shares: [List<Run>],
  count: Int,
) {
  require are_done(heap, search, workers, shares), 0 <= count <= shares.size
  decreases count
  claim have_walked(heap, search, shares, count)

  if count > 0 {
    shares_have_walked(heap, search, workers, shares, count - 1)
    share_facts(heap, search, workers, shares, count - 1)
    walk_goes_on(heap, search, shares, count - 1, start_of(workers, count - 1, search.seen))
  }
}

proof fn repeats_are_marked(
  heap: Graph,
  search: Progress,
  workers: [Worker],
  shares: [List<Run>],
  marked: [Marks],
) {
  require are_done(heap, search, workers, shares), repeats.marks_objects(heap, search.seen)
  require marked.size == worker_count,
    every number in 0..worker_count { identical(marked[number], workers[number].end.seen) }
  claim repeats.are_marked(heap, shares, marked)

  prove every share in 0..shares.size {
    graph.are_distinct(runs.objects_in(heap, shares[share]))
  } by {
    share_facts(heap, search, workers, shares, share)
  }

  prove every number in 0..worker_count { repeats.marks_objects(heap, marked[number]) } by {
    prove workers[number].has_finished(heap, true, search, number, shares.size)
    own = workers[number].shares
    runs.all_objects_are_live(heap, own)
  }

  prove every later in 0..shares.size {
    every earlier in 0..later {
      every object in runs.objects_in(heap, shares[earlier]) {
        if runs.objects_in(heap, shares[later]).has(object) {
          marked.count(worker => worker.has(object)) >= 2
        }
      }
    }
  } by {
    share_facts(heap, search, workers, shares, earlier)
    share_facts(heap, search, workers, shares, later)
  }
}

proof fn shares_are_a_walk(
  heap: Graph,
  is_placing: Bool,
  search: Progress,
  workers: [Worker],
  shares: [List<Run>],
  marked: [Marks],
) {
  require 0 < shares.size <= search.stack.size,
    workers.size == worker_count,
    marked.size == worker_count
  require every number in 0..worker_count {
    workers[number].has_finished(heap, is_placing, search, number, shares.size)
      and identical(marked[number], workers[number].end.seen)
  }

  require every share in 0..shares.size { shares[share] == share_of(workers, share) }

  spec found = runs.all_objects(heap, shares)
  claim runs.are_all_live(heap, shares)
  claim if is_placing and repeats.marks_objects(heap, search.seen) {
    search.walk(heap).has_placed(repeats.firsts(found), [])
      and repeats.are_marked(heap, shares, marked)
      and if search.leads_to_all(heap) { search.walk(heap).has_placed_all(repeats.firsts(found)) }
  } by {
    if search.leads_to_all(heap) { shares_have_all(heap, search, workers, shares) }
    repeats_are_marked(heap, search, workers, shares, marked)
    shares_have_walked(heap, search, workers, shares, shares.size)
    prove shares[..shares.size] == shares
      and cut_at(search.stack.size, shares.size, shares.size) == 0
    walks.firsts_are_chained(search.walk(heap), found, words.nowhere)
    unfold search.walk(heap).has_placed(repeats.firsts(found), [])
  }
}
