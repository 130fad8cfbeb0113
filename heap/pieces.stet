// Divides a plan into pieces of the new layout, which can be filled independently.

import parallel
import ./runs { Run }
import ./words { Address }

// A run, and where it's going.
pub data Move { from: Address, to: Address, size: u32 }

// The moves fill the words from `start` up to `end`, and are sorted by where they come from.
pub data Piece { start: Int, end: Int, moves: List<Move> }

// Lays the lists of runs end to end, leaving out empty runs. Each piece but a list's last has at
// least `piece_size` words.
pub fn divide(take plan: [List<Run>], piece_size: Int) -> List<Piece> {
  var shares = List<Share>(), end = 0
  for list, runs in plan {
    var first = 0, start = end
    for index, run in runs {
      end += run.size
      if end == start or (end - start < piece_size and index < runs.size - 1) { continue }
      shares.push(Share { list, first, count: index + 1 - first, start })
      (first, start) = (index + 1, end)
    }
  }

  parallel.map(
    shares,
    share => Piece.of(plan[share.list][share.first..][..share.count], share.start),
  )
}

// Where one piece's runs are in the plan, and where the piece starts.
data Share { list: Int, first: Int, count: Int, start: Int }

fn Piece.of(runs: [Run], start: Int) -> Piece {
  var moves = List<Move>(), end = start
  moves.reserve_exact(runs.size)
  for run in runs {
    if run.size == 0 { continue }
    moves.push(Move { from: run.from, to: Address(end), size: run.size })
    end += run.size
  }

  moves.sort_by_int(move => move.from)
  Piece { start, end, moves }
}

// How many of the moves come from below an address.
pub fn Piece.count_below(self, limit: Int) -> Int {
  @moves.partition_point(move => move.from < limit)
}
