// Divides a plan into pieces of the new layout, which can be filled independently.

part proofs/pieces

import parallel
import ./runs { Run }
import ./transfer { Transfer }
import ./words { Address }

// A run, and where it's going.
pub data Move { from: Address, to: Address, size: u32 }

// The moves fill the words from `start` up to `end`, and are sorted by where they come from.
pub data Piece { start: Int, end: Int, moves: List<Move> }

// It takes whole objects to where the transfer puts them.
pub spec fn Move.is_part_of(self, job: Transfer) -> Bool {
  opaque

  claim if result { @size > 0 and @to + @size <= job.size() }

  @size > 0
    and @to + @size <= job.size()
    and job.sources()[@to..@to + @size] == range_list(@from, @from + @size)
    and runs.is_live_span(job.heap, @from, @from + @size)
}

// Each word from `start` up to `end` is filled by just one of the moves, and they fill no others.
pub spec fn fill(job: Transfer, moves: [Move], start: Int, end: Int) -> Bool {
  (every move in moves {
    move.is_part_of(job) and start <= move.to and move.to + move.size <= end
  })
    and (every at in start..end {
      any move in moves { move.to <= at < move.to + move.size }
    })
    and every j in 0..moves.size {
      every i in 0..j { land_apart(moves[i], moves[j]) }
    }
}

pub spec fn land_apart(a: Move, b: Move) -> Bool { a.to + a.size <= b.to or b.to + b.size <= a.to }

pub spec fn Piece.is_sorted(self) -> Bool {
  every j in 0..@moves.size {
    every i in 0..j { @moves[i].from <= @moves[j].from }
  }
}

pub spec fn Piece.is_part_of(self, job: Transfer) -> Bool {
  0 <= @start < @end <= job.size() and fill(job, @moves, @start, @end)
}

// The pieces lie end to end, and make up the whole of the new layout.
pub spec fn make_up(job: Transfer, all: [Piece]) -> Bool {
  job.is_valid()
    and (all.last()?.end else 0) == job.size()
    and (every piece in all { piece.is_part_of(job) and piece.is_sorted() })
    and every index in 0..all.size {
      all[index].start == if index == 0 { 0 } else { all[index - 1].end }
    }
}

// The plan lists the transfer's survivors.
pub spec fn is_plan_for(job: Transfer, plan: [List<Run>]) -> Bool {
  job.is_valid()
    and runs.are_all_live(job.heap, plan)
    and job.survivors == runs.all_objects(job.heap, plan)
}

// Lays the lists of runs end to end, leaving out empty runs. Each piece but a list's last has at
// least `piece_size` words.
pub fn divide(take plan: [List<Run>], piece_size: Int, job: ProofOnly<Transfer>) -> List<Piece> {
  claim if is_plan_for(job, plan) { make_up(job, result) }

  shares = group_runs(plan, piece_size)
  proof if is_plan_for(job, plan) {
    transfer.plan_has_sources(job, plan)
    prove every share in shares {
      has_sources(job, plan[share.list][share.first..][..share.count], share.start, share.end)
    } by {
      share_has_words(plan, share)
    }
  }

  parallel.map(
    shares,
    share => Piece.of(plan[share.list][share.first..][..share.count], share.start, share.end, job),
  )
}

// Where one piece's runs are in the plan, and where the piece starts and ends.
data Share { list: Int, first: Int, count: Int, start: Int, end: Int }

fn group_runs(plan: [List<Run>], piece_size: Int) -> List<Share> {
  claim are_shares(plan, result, transfer.all_words(plan).size)

  var shares = List<Share>(), end = 0
  for list, runs_in_list in plan {
    invariant end == transfer.all_words(plan[..list]).size and are_shares(plan, shares, end)

    var first = 0, start = end
    for index, run in runs_in_list {
      invariant 0 <= first <= index and start <= end and (index < runs_in_list.size or start == end)
      invariant start == words_before(plan, list, first) and end == words_before(plan, list, index)
      invariant are_shares(plan, shares, start)

      end += run.size
      if end == start or (end - start < piece_size and index < runs_in_list.size - 1) { continue }
      shares.push(Share { list, first, count: index + 1 - first, start, end })
      (first, start) = (index + 1, end)
    }
  }

  shares
}

fn Piece.of(list: [Run], start: Int, end: Int, job: ProofOnly<Transfer>) -> Piece {
  spec is_sound = has_sources(job, list, start, end)
  claim result.start == start and result.end == end and result.is_sorted()
  claim if is_sound { result.is_part_of(job) }

  var moves = List<Move>(), to = start
  moves.reserve_exact(list.size)
  for index, run in list {
    invariant to == start + transfer.words_in(list[..index]).size
    invariant if is_sound { fill(job, moves, start, to) }

    if run.size == 0 { continue }
    move = Move { from: run.from, to: Address(to), size: run.size }
    moves.push(move)
    to += run.size
  }

  spec unsorted = moves
  moves.sort_by_int(move => move.from)
  proof if is_sound { any_order_fills(job, unsorted, moves, start, end) }
  Piece { start, end, moves }
}

// The moves that come from a range of addresses.
pub fn Piece.moves_from(self, start: Int, end: Int) -> [Move] {
  claim if @is_sorted() {
    (every move in result { @moves.has(move) and start <= move.from < end })
      and every move in @moves {
        if start <= move.from < end { result.has(move) }
      }
  }

  @moves[@count_below(start)..@count_below(end)]
}

// How many of the moves come from below an address.
pub fn Piece.count_below(self, limit: Int) -> Int {
  claim 0 <= result <= @moves.size
  claim if @is_sorted() {
    every index in 0..@moves.size { (index < result) == (@moves[index].from < limit) }
  }

  @moves.partition_point(move => move.from < limit)
}
