// Why every run is saved before the sweep overwrites it.

part of mover

// The pending pieces lie end to end, and the first of them is where the sweep will end.
spec fn Mover.are_in_turn(self, pending: [Delivery]) -> Bool {
  every index in 0..pending.size {
    if @course.is_backward {
      pending[index].piece.start == if index == 0 { 0 } else { pending[index - 1].piece.end }
    } else {
      pending[index].piece.end
        == if index == 0 { @job.size() } else { pending[index - 1].piece.start }
    }
  }
}

// The range of the new layout that's still to be filled.
spec fn Mover.unfilled(self, pending: [Delivery]) -> (Int, Int) {
  if @course.is_backward {
    (0, pending.last()?.piece.end else 0)
  } else {
    (pending.last()?.piece.start else @job.size(), @job.size())
  }
}

spec fn Mover.has_filled(self, room: [u8], start: Int, end: Int) -> Bool {
  (from, to) = (8 * (@course.new_start + start), 8 * (@course.new_start + end))
  0 <= start <= end <= @job.size() and to <= room.size and room[from..to] == @image(start, end)
}

// What has been filled is right, and each run that's still to be copied is either saved or intact.
spec fn Mover.is_under_way(self, room: [u8], pending: [Delivery]) -> Bool {
  opaque

  (start, end) = @unfilled(pending)
  @has_filled(room, 0, start)
    and @has_filled(room, end, @job.size())
    and @are_in_turn(pending)
    and every delivery in pending { @can_deliver(delivery, room, 0) }
}

proof fn starts_ready(mover: Mover, piece: Piece, delivery: Delivery) {
  spec moves = if mover.course.is_backward { piece.moves.reversed() } else { piece.moves }

  require mover.job.is_valid(),
    mover.table.is_for(mover.job),
    piece.is_part_of(mover.job),
    piece.is_sorted()
  require delivery.piece.start == piece.start,
    delivery.piece.end == piece.end,
    delivery.piece.moves == moves
  require delivery.saved == 0,
    delivery.parcels.size == 0,
    moves.size > 0,
    delivery.due_at == mover.course.source_reach(moves[0])

  claim mover.is_ready(delivery)

  prove every j in 0..piece.moves.size {
    every i in 0..j {
      piece.moves[i].from + piece.moves[i].size <= piece.moves[j].from
    }
  } by {
    pieces.overlaps_stay(mover.job, piece.moves[i], piece.moves[j])
  }
}

proof fn sweep_begins(mover: Mover, room: [u8], pending: [Delivery]) {
  spec memory = mover.job.heap.memory

  require mover.are_in_turn(pending), mover.unfilled(pending) == (0, mover.job.size())
  require every delivery in pending { mover.is_ready(delivery) }
  require 8 * mover.course.old_start == memory.start,
    8 * (mover.course.new_start + mover.job.size()) <= room.size
  require memory.bytes.size <= room.size, room[..memory.bytes.size] == memory.bytes

  claim mover.is_under_way(room, pending)
}

// The parcel has the piece's next few runs, and the sweep doesn't reach the one after them in time.
spec fn Mover.is_parcel(self, delivery: Delivery, limit: Int, parcel: [u8], count: Int) -> Bool {
  (moves, end) = (delivery.piece.moves, delivery.saved + count)
  0 <= count
    and end <= moves.size
    and parcel == packed(@job, moves[delivery.saved..end])
    and (end == moves.size or @course.source_reach(moves[end]) >= limit)
}

// No run that's still unsaved is reached before the limit.
spec fn Mover.is_saved(self, limit: Int, room: [u8], before: Delivery, after: Delivery) -> Bool {
  opaque

  claim if result {
    after.piece.start == before.piece.start
      and after.piece.end == before.piece.end
      and @is_ready(after)
  }

  after.piece == before.piece
    and @can_deliver(after, room, 0)
    and every index in after.saved..after.piece.moves.size {
      @course.source_reach(after.piece.moves[index]) >= limit
    }
}

spec fn Mover.are_saved(
  self,
  limit: Int,
  room: [u8],
  before: [Delivery],
  after: [Delivery],
) -> Bool {
  after.size == before.size
    and every index in 0..after.size { @is_saved(limit, room, before[index], after[index]) }
}

// The range of the new layout that the pieces from `first` on fill.
spec fn Mover.wave_range(self, pending: [Delivery], first: Int) -> (Int, Int) {
  if not 0 <= first < pending.size { return (0, 0) }
  (far, near) = (pending[first].piece, pending[pending.size - 1].piece)
  if @course.is_backward { (far.start, near.end) } else { (near.start, far.end) }
}

spec fn Mover.wave_size(self, pending: [Delivery], first: Int) -> Int {
  (start, end) = @wave_range(pending, first)
  end - start
}

// The wave takes the room from `start` up to `end`, and everything in its way has been saved.
spec fn Mover.is_wave(
  self,
  room: [u8],
  pending: [Delivery],
  saved: [Delivery],
  first: Int,
  limit: Int,
  start: Int,
  end: Int,
) -> Bool {
  (low, high) = @wave_range(pending, first)
  @is_under_way(room, pending)
    and @are_saved(limit, room, pending, saved)
    and 0 <= first < pending.size
    and start == 8 * (@course.new_start + low)
    and end == 8 * (@course.new_start + high)
    and 8 * limit == if @course.is_backward { -start } else { end }
}

spec fn Mover.can_overwrite(self, room: [u8], start: Int, end: Int, wave: [Delivery]) -> Bool {
  0 <= start <= end <= room.size
    and (if @course.is_backward {
      @can_fill(wave, room[..start], 0)
    } else {
      @can_fill(wave, room[end..], end)
    })
    and end - start == 8 * (wave[wave.size - 1].piece.end - wave[0].piece.start)
}

proof fn turns_are_in_order(mover: Mover, pending: [Delivery], first: Int) {
  require mover.are_in_turn(pending), every delivery in pending { mover.is_ready(delivery) }
  require 0 <= first < pending.size
  decreases pending.size - first
  claim mover.wave_size(pending, first) > 0

  if first < pending.size - 1 { turns_are_in_order(mover, pending, first + 1) }
}

// What's unsaved lies wholly on the side that the sweep hasn't reached.
proof fn unsaved_is_clear(
  mover: Mover,
  limit: Int,
  room: [u8],
  before: Delivery,
  after: Delivery,
  edge: Int,
) {
  require mover.is_saved(limit, room, before, after), 0 <= edge <= room.size
  require 8 * limit == if mover.course.is_backward { -edge } else { edge }
  claim if mover.course.is_backward {
    mover.can_deliver(after, room[..edge], 0)
  } else {
    mover.can_deliver(after, room[edge..], edge)
  }
}

proof fn wave_can_be_filled(
  mover: Mover,
  room: [u8],
  pending: [Delivery],
  saved: [Delivery],
  first: Int,
  wave: [Delivery],
  limit: Int,
  start: Int,
  end: Int,
) {
  require mover.is_wave(room, pending, saved, first, limit, start, end)
  require wave == if mover.course.is_backward { saved[first..] } else { saved[first..].reversed() }
  claim mover.can_overwrite(room, start, end, wave)
  claim mover.wave_range(pending, first) == (wave[0].piece.start, wave[wave.size - 1].piece.end)

  turns_are_in_order(mover, pending, first)
  prove every index in first..saved.size {
    if mover.course.is_backward {
      mover.can_deliver(saved[index], room[..start], 0)
    } else {
      mover.can_deliver(saved[index], room[end..], end)
    }
  } by {
    unsaved_is_clear(
      mover,
      limit,
      room,
      pending[index],
      saved[index],
      if mover.course.is_backward { start } else { end },
    )
  }
}

proof fn wave_was_filled(
  mover: Mover,
  before: [u8],
  after: [u8],
  pending: [Delivery],
  saved: [Delivery],
  first: Int,
  limit: Int,
  start: Int,
  end: Int,
) {
  spec low = mover.wave_range(pending, first).0
  spec high = mover.wave_range(pending, first).1

  require mover.is_wave(before, pending, saved, first, limit, start, end)
  require after.size == before.size, 0 <= start <= end <= after.size
  require after[..start] == before[..start],
    after[end..] == before[end..],
    after[start..end] == mover.image(low, high)

  claim mover.is_under_way(after, saved[..first])

  prove every index in 0..first { mover.can_deliver(saved[index], after, 0) } by {
    unsaved_is_clear(
      mover,
      limit,
      before,
      pending[index],
      saved[index],
      if mover.course.is_backward { start } else { end },
    )
  }
}
