// Why counting the starts up to an address finds the run that it's in.

part of forwarding

spec fn are_sorted(all: [Piece]) -> Bool {
  every piece in all { piece.is_sorted() }
}

spec fn starts_run(all: [Piece], at: Int) -> Bool {
  any piece in all {
    any move in piece.moves { move.from == at }
  }
}

spec fn has_start(blocks: [Block], at: Int) -> Bool {
  0 <= at < 64 * blocks.size and has_bit(blocks[at / 64].starts, at % 64)
}

// These blocks, from the one numbered `first`, have a bit for just the starts of the runs.
spec fn has_starts(all: [Piece], blocks: [Block], first: Int) -> Bool {
  every at in 64 * first..64 * (first + blocks.size) {
    has_start(blocks, at - 64 * first) == starts_run(all, at)
  }
}

spec fn Block.runs_through(self) -> Int { @runs_before + @starts.count_ones() }

spec fn are_counted(blocks: [Block]) -> Bool {
  every index in 1..blocks.size {
    blocks[index].runs_before == blocks[index - 1].runs_through()
  }
}

spec fn is_indexed(job: Transfer, all: [Piece], blocks: [Block]) -> Bool {
  pieces.make_up(job, all)
    and job.heap.memory.roles.size <= 64 * blocks.size
    and has_starts(all, blocks, 0)
    and are_counted(blocks)
}

spec fn index_at(blocks: [Block], at: Int) -> Int {
  opaque

  if not 0 <= at < 64 * blocks.size { return -1 }
  blocks[at / 64].runs_before + (blocks[at / 64].starts <<% (63 - at % 64)).count_ones() - 1
}

spec fn look_up(blocks: [Block], shifts: [u32], at: Int) -> Int {
  (at + (shifts.get(index_at(blocks, at)) else 0)) % (1 << 32)
}

spec fn has_shift(move: Move, blocks: [Block], part: [u32], first: Int) -> Bool {
  index = index_at(blocks, move.from) - first
  0 <= index < part.size and part[index] == move.to -% move.from
}

spec fn has_shifts(
  all: [Piece],
  blocks: [Block],
  start: Int,
  end: Int,
  part: [u32],
  first: Int,
) -> Bool {
  every piece in all {
    every move in piece.moves {
      if start <= move.from < end { has_shift(move, blocks, part, first) }
    }
  }
}

proof fn index_counts_starts(blocks: [Block], at: Int) {
  require are_counted(blocks), 0 < at < 64 * blocks.size
  claim index_at(blocks, at) == index_at(blocks, at - 1) + Int(has_start(blocks, at))

  unfold index_at(blocks, at)
  unfold index_at(blocks, at - 1)
  masks.ones_up_to(blocks[at / 64].starts, at % 64)
}

proof fn index_rises(blocks: [Block], low: Int, high: Int) {
  require are_counted(blocks), 0 <= low <= high < 64 * blocks.size
  decreases high - low
  claim index_at(blocks, low) + Int(low < high and has_start(blocks, high))
    <= index_at(blocks, high)
  claim if every at in low + 1..high + 1 { not has_start(blocks, at) } {
    index_at(blocks, low) == index_at(blocks, high)
  }

  if low < high {
    index_rises(blocks, low, high - 1)
    index_counts_starts(blocks, high)
  }
}

proof fn has_own_index(job: Transfer, all: [Piece], blocks: [Block], index: Int, move: Move) {
  require is_indexed(job, all, blocks), 0 <= index < all.size, all[index].moves.has(move)
  claim every number in 0..all.size {
    every other in all[number].moves {
      other == move or index_at(blocks, other.from) != index_at(blocks, move.from)
    }
  } by {
    prove all[index].is_part_of(job) and all[number].is_part_of(job)
    pieces.move_facts(job, move)
    pieces.moves_are_apart(job, all, index, move, number, other)
    index_rises(blocks, min(move.from, other.from), max(move.from, other.from))
  }
}

proof fn run_has_one_index(
  job: Transfer,
  all: [Piece],
  blocks: [Block],
  index: Int,
  move: Move,
  at: Int,
) {
  require is_indexed(job, all, blocks), 0 <= index < all.size, all[index].moves.has(move)
  require move.from <= at < move.from + move.size
  claim index_at(blocks, at) == index_at(blocks, move.from)

  prove all[index].is_part_of(job)

  prove every number in 0..all.size {
    every other in all[number].moves { not move.from < other.from <= at }
  } by {
    pieces.moves_are_apart(job, all, index, move, number, other)
  }

  index_rises(blocks, move.from, at)
}

proof fn table_is_right(job: Transfer, all: [Piece], table: Forwarding) {
  require is_indexed(job, all, table.blocks),
    has_shifts(all, table.blocks, 0, 64 * table.blocks.size, table.shifts, 0)
  claim table.is_for(job)

  transfer.never_grows(job)
  prove every index in 0..all.size {
    every move in all[index].moves {
      every at in move.to..move.to + move.size {
        at < job.size() and look_up(table.blocks, table.shifts, job.sources()[at]) == at
      }
    }
  } by {
    pieces.move_facts(job, move)
    run_has_one_index(job, all, table.blocks, index, move, move.from + at - move.to)
  }

  prove every at in 0..job.size() {
    look_up(table.blocks, table.shifts, job.sources()[at]) == at
  } by {
    pieces.word_has_piece(job, all, all.size, at)
  }
}
