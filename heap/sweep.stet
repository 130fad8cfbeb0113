// The order in which a collection overwrites the old layout.
//
// A run has to be saved, and so copied twice, if it's overwritten before its own turn. Most runs
// move only a little, so a heap goes back and forth by a small gap. One collection shifts it up and
// sweeps from the far end, and the next shifts it down and sweeps from the front. Either way, the
// writing stays just behind the reading.

import parallel
import ./grain { Grain }
import ./pieces { Move, Piece }

// The starts are the words of room before the old layout and before the new.
pub data Sweep { is_backward: Bool, old_start: Size, new_start: Size }

pub fn Sweep.choose(all: [Piece], old_start: Size, grain: Grain) -> Sweep {
  claim result.old_start == old_start

  forward = Sweep { is_backward: false, old_start, new_start: 0 }
  if old_start > 0 or grain.gap == 0 { return forward }

  // With garbage all through the heap, the survivors already move down, and forward is better.
  backward = Sweep { is_backward: true, old_start, new_start: grain.gap }
  gains = parallel.map(all, piece => {
    piece.moves.sum(move => forward.risk(move, grain) - backward.risk(move, grain))
  })

  if gains.sum() > 0 { backward } else { forward }
}

// How far the sweep has gone when it first reaches some words, which count from the start of the
// room. Only the order of the results means anything.
fn Sweep.reach(self, start: Int, size: Int) -> Int {
  if @is_backward { -start - size } else { start }
}

pub fn Sweep.source_reach(self, move: Move) -> Int { @reach(@old_start + move.from, move.size) }

// How far the sweep has gone once it has filled a piece.
pub fn Sweep.reach_after(self, piece: Piece) -> Int {
  size = piece.end - piece.start
  @reach(@new_start + piece.start, size) + size
}

// The words that a move is likely to need saved.
fn Sweep.risk(self, move: Move, grain: Grain) -> Int {
  lead = @source_reach(move) - @reach(@new_start + move.to, move.size)
  if lead < grain.wave_size / 2 { move.size } else { 0 }
}
