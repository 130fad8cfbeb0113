// Why a piece is filled with the right bytes, if each of its runs is in a parcel or still intact.

part of mover

spec fn is_outline_of(job: Transfer, piece: Piece, part: Outline) -> Bool {
  origin = piece.start / 64 * 64
  every at: Int {
    part.has(at) == (piece.start <= at + origin < piece.end and job.is_outlined(at + origin))
  }
}

// The bytes of the new layout's words from `start` up to `end`.
spec fn Mover.image(self, start: Int, end: Int) -> [u8] {
  if 0 <= start <= end <= @job.size() { @job.image()[8 * start..8 * end] } else { [] }
}

spec fn joined(parcels: [List<u8>]) -> [u8] { parcels.flat_map(parcel => parcel) }

spec fn packed(job: Transfer, moves: [Move]) -> [u8] {
  moves.flat_map(move => job.old_bytes(move.from, move.size))
}

// The parcels hold just what the saved runs had, and the next run is the first that's due.
spec fn Mover.is_ready(self, delivery: Delivery) -> Bool {
  opaque

  claim if result {
    0 <= delivery.piece.start < delivery.piece.end <= @job.size()
      and delivery.saved <= delivery.piece.moves.size
  }

  moves = delivery.piece.moves
  @job.is_valid()
    and @table.is_for(@job)
    and delivery.piece.is_part_of(@job)
    and delivery.saved <= moves.size
    and joined(delivery.parcels) == packed(@job, moves[..delivery.saved])
    and (delivery.saved == moves.size
      or delivery.due_at == @course.source_reach(moves[delivery.saved]))
    and every j in 0..moves.size {
      every i in 0..j {
        @course.source_reach(moves[i]) <= @course.source_reach(moves[j])
      }
    }
}

// The run is as it was, in some bytes that begin at this position in the room.
spec fn Mover.has_run(self, bytes: [u8], position: Int, move: Move) -> Bool {
  start = @source(move) - position
  0 <= start
    and start + 8 * move.size <= bytes.size
    and bytes[start..start + 8 * move.size] == @job.old_bytes(move.from, move.size)
}

// Every run of the piece is either saved or hasn't been overwritten.
spec fn Mover.can_deliver(self, delivery: Delivery, bytes: [u8], position: Int) -> Bool {
  @is_ready(delivery) and every index in delivery.saved..delivery.piece.moves.size {
    @has_run(bytes, position, delivery.piece.moves[index])
  }
}

spec fn Mover.can_fill(self, wave: [Delivery], bytes: [u8], position: Int) -> Bool {
  wave.size > 0
    and (every delivery in wave { @can_deliver(delivery, bytes, position) })
    and every index in 1..wave.size { wave[index].piece.start == wave[index - 1].piece.end }
}

spec fn Mover.has_delivered(self, part: [u8], start: Int, move: Move) -> Bool {
  opaque

  at = 8 * (move.to - start)
  0 <= at
    and at + 8 * move.size <= part.size
    and part[at..at + 8 * move.size] == @image(move.to, move.to + move.size)
}

proof fn move_is_ready(mover: Mover, delivery: Delivery, index: Int) {
  require mover.is_ready(delivery), 0 <= index < delivery.piece.moves.size

  spec move = delivery.piece.moves[index]
  claim settling.can_settle(mover.job, move, mover.table) and delivery.piece.is_part_of(mover.job)
  claim mover.job.old_bytes(move.from, move.size).size == 8 * move.size
}

proof fn parcel_has_run(mover: Mover, delivery: Delivery, index: Int, parcel: Int, unpacked: Int) {
  spec (moves, parcels) = (delivery.piece.moves, delivery.parcels)

  require mover.is_ready(delivery), 0 <= index < delivery.saved, 0 <= parcel < parcels.size

  spec size = 8 * moves[index].size

  require 0 <= unpacked, unpacked + size <= parcels[parcel].size
  require joined(parcels[..parcel]).size + unpacked == packed(mover.job, moves[..index]).size

  claim parcels[parcel][unpacked..unpacked + size]
    == mover.job.old_bytes(moves[index].from, moves[index].size)
  claim packed(mover.job, moves[..index + 1]).size == packed(mover.job, moves[..index]).size + size
  claim joined(parcels[..parcel + 1]).size == joined(parcels[..parcel]).size + parcels[parcel].size

  move_is_ready(mover, delivery, index)
  prove moves[..index + 1] == moves[..index] + [moves[index]]
    and parcels[..parcel + 1] == parcels[..parcel] + [parcels[parcel]]
  prove parcels == parcels[..parcel] + [parcels[parcel]] + parcels[parcel + 1..]
}

proof fn one_more_delivered(mover: Mover, piece: Piece, index: Int, before: [u8], after: [u8]) {
  require piece.is_part_of(mover.job), 0 <= index < piece.moves.size

  spec move = piece.moves[index]
  spec (start, end) = (8 * (move.to - piece.start), 8 * (move.to + move.size - piece.start))

  require before.size == 8 * (piece.end - piece.start), after.size == before.size
  require every done in 0..index { mover.has_delivered(before, piece.start, piece.moves[done]) }
  require after[start..end] == mover.image(move.to, move.to + move.size)
  require every position in 0..before.size {
    start <= position < end or after[position] == before[position]
  }

  claim every done in 0..index + 1 { mover.has_delivered(after, piece.start, piece.moves[done]) }
}

proof fn piece_is_filled(mover: Mover, piece: Piece, part: [u8]) {
  require piece.is_part_of(mover.job), part.size == 8 * (piece.end - piece.start)
  require every index in 0..piece.moves.size {
    mover.has_delivered(part, piece.start, piece.moves[index])
  }

  claim part == mover.image(piece.start, piece.end)

  prove every position in 0..part.size {
    part[position] == mover.job.image()[8 * piece.start + position]
  } by {
    at = piece.start + position / 8
    if piece.moves.find_where(move => move.to <= at < move.to + move.size) is some(index) {
      move = piece.moves[index]
      unfold mover.has_delivered(part, piece.start, move)
      prove part[position]
        == mover.image(move.to, move.to + move.size)[position - 8 * (move.to - piece.start)]
    }
  }
}
