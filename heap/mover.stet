// Copies the survivors to the places that a plan gives them, in the memory that they're in now.
//
// The new layout overwrites the old, a wave at a time. Just before each wave, the runs that are
// still in its way are saved in parcels, which are freed once they've been delivered.

part proofs/mover, proofs/waves

import parallel
import ./forwarding { Forwarding }
import ./grain { Grain }
import ./graph
import ./lines { LineSize, Lines }
import ./outline { Outline }
import ./pieces { Move, Piece }
import ./runs { Run }
import ./settling { Visits }
import ./sweep { Sweep }
import ./transfer { Transfer }
import ./words { Address, Memory, word_size }

// How many moves ahead a run starts to load.
const lookahead = 8

// The survivors, and the lines that the recorded visits to them touch.
pub data Tally { objects: Int, lines_before: Int, lines_after: Int }

// Moves the runs, which have to hold all that the roots reach, and updates the roots. It also
// returns the table of where the survivors went.
pub fn carry_out(
  edit memory: Memory,
  edit roots: [Address],
  take plan: List<List<Run>>,
  line_size: LineSize,
  grain: Grain,
  job: ProofOnly<Transfer>,
) -> (Tally, Forwarding) {
  spec is_sound = pieces.is_plan_for(job, old plan)
    and identical(job.heap.memory, old memory)
    and every root in old roots { job.survivors.has(root) }
  claim if is_sound {
    job.is_done_in(memory)
      and result.1.is_for(job)
      and every index in 0..roots.size { roots[index] == job.new_address((old roots)[index]) }
  }

  proof words.size_facts(memory)
  all = pieces.divide(plan, grain.piece_size, job)
  new_size = all.last()?.end else 0
  table = Forwarding.new(all, memory.size(), job)
  move_outline(edit memory.outline, all, job)
  for index, edit root in roots {
    invariant every later in index..roots.size { roots[later] == (old roots)[later] }
    invariant if is_sound {
      every done in 0..index { roots[done] == job.new_address((old roots)[done]) }
    }

    root = table.new_address(root, job)
  }

  mover = Mover {
    course: Sweep.choose(all, memory.start / word_size, grain),
    table,
    line_size,
    job,
  }

  var pending = mover.in_reverse_order(all), objects = 0
  var before = List<Lines>(), after = List<Lines>()
  memory.bytes.grow_to((mover.course.new_start + new_size) * word_size, 0)

  // From here on, each run that's still to be copied is either saved or intact.
  proof if is_sound { sweep_begins(mover, memory.bytes, pending) }
  spec outlined = memory.outline
  while not pending.is_empty() {
    invariant identical(memory.outline, outlined)
    invariant if is_sound { mover.is_under_way(memory.bytes, pending) }

    for (filled, visits) in take mover.fill_wave(edit memory.bytes, edit pending, grain) {
      objects += filled
      before.push(visits.before)
      after.push(visits.after)
    }
  }

  proof unfold mover.is_under_way(memory.bytes, pending)
  memory.set_extent(mover.course.new_start, new_size)
  memory.roles = proof_only(job.new_roles())
  (lines_before, lines_after) =
    parallel.both_complete(() => lines.count(before), () => lines.count(after))
  (Tally { objects, lines_before, lines_after }, take mover.table)
}

fn move_outline(edit bits: Outline, all: [Piece], job: ProofOnly<Transfer>) {
  spec is_sound = pieces.make_up(job, all) and identical(old bits, job.heap.memory.outline)
  claim if is_sound {
    every at: Int { bits.has(at) == job.is_outlined(at) }
  }

  parts = parallel.map(all, piece => outline_of(piece, bits, job))
  bits.clear()
  for index, part in parts {
    invariant if is_sound {
      end = if index == 0 { 0 } else { all[index - 1].end }
      every at: Int { bits.has(at) == (at < end and job.is_outlined(at)) }
    }

    bits.append(all[index].start, part)
  }
}

// A piece's part of the new outline, from the start of the block that the piece starts in.
fn outline_of(piece: Piece, bits: Outline, job: ProofOnly<Transfer>) -> Outline {
  spec is_sound = piece.is_part_of(job) and identical(bits, job.heap.memory.outline)
  claim if is_sound { is_outline_of(job, piece, result) }

  origin = piece.start / 64 * 64
  var part = Outline.new(piece.end - origin)
  for index, move in piece.moves {
    invariant if is_sound {
      every at: Int {
        part.has(at)
          == (job.is_outlined(at + origin)
            and any done in piece.moves[..index] { done.to <= at + origin < done.to + done.size })
      }
    }

    if piece.moves.get(index + lookahead) is some(later) { bits.prefetch(later.from) }
    part.copy_bits(bits, move.from, move.to - origin, move.size)
  }

  part
}

type Mover { course: Sweep, table: Forwarding, line_size: LineSize, job: ProofOnly<Transfer> }

// A piece that hasn't been filled, with its moves in the order in which the sweep reaches them. The
// parcels hold the runs of the first `saved`, and the sweep reaches the next at `due_at`.
type Delivery { piece: Piece, parcels: List<List<u8>> = [], saved: Size = 0, due_at: Int }

// The piece that the sweep fills first comes last.
fn Mover.in_reverse_order(self, take all: List<Piece>) -> List<Delivery> {
  spec is_sound = pieces.make_up(@job, old all) and @table.is_for(@job)
  claim if is_sound {
    @are_in_turn(result)
      and @unfilled(result) == (0, @job.size())
      and every delivery in result { @is_ready(delivery) and delivery.saved == 0 }
  }

  if @course.is_backward {
    all.parallel_each((_, edit piece) => piece.moves.reverse())
  } else {
    all.reverse()
  }

  spec turned = all
  prove turned.size == (old all).size and every index in 0..turned.size {
    piece = (old all)[if @course.is_backward { index } else { turned.size - 1 - index }]
    turned[index]
      == if @course.is_backward { Piece { ..piece, moves: piece.moves.reversed() } } else { piece }
  }

  var pending = List<Delivery>()
  for index, piece in take all {
    invariant pending.size == index
      and every done in 0..index { pending[done].piece == turned[done] }

    pending.push(Delivery { due_at: @course.source_reach(piece.moves[0]), piece })
    proof if is_sound {
      starts_ready(
        self,
        (old all)[if @course.is_backward { index } else { turned.size - 1 - index }],
        pending[index],
      )
    }
  }

  pending
}

// Fills the last few pending pieces, and removes them. Returns each one's objects and visits.
fn Mover.fill_wave(
  self,
  edit room: [u8],
  edit pending: List<Delivery>,
  grain: Grain,
) -> List<(Int, Visits)> {
  spec is_sound = @is_under_way(old room, old pending)
  claim if is_sound { @is_under_way(room, pending) }

  var first = pending.size, size = 0
  while first > 0 and size < grain.wave_size {
    invariant 0 <= first <= pending.size and (first < pending.size or size == 0)
    invariant if is_sound and first < pending.size { @wave_size(pending, first) == size }

    first -= 1
    size += pending[first].piece.end - pending[first].piece.start
  }

  limit = @course.reach_after(pending[first].piece)
  @save_before(limit, room, edit pending)
  spec saved = pending
  var wave = pending.split_off(first)
  if not @course.is_backward { wave.reverse() }
  start = (@course.new_start + wave[0].piece.start) * word_size
  end = start + size * word_size
  proof if is_sound {
    wave_can_be_filled(self, room, old pending, saved, first, wave, limit, start, end)
  }

  filled = @overwrite(edit room, start, end, wave)
  proof if is_sound {
    wave_was_filled(self, old room, room, old pending, saved, first, limit, start, end)
  }

  filled
}

// Fills a range of the room with a wave, and reads only the side that the sweep hasn't reached.
fn Mover.overwrite(
  self,
  edit room: [u8],
  start: Int,
  end: Int,
  wave: [Delivery],
) -> List<(Int, Visits)> {
  claim 0 <= start <= end <= room.size
    and room[..start] == (old room)[..start]
    and room[end..] == (old room)[end..]
  claim if @can_overwrite(old room, start, end, wave) {
    room[start..end] == @image(wave[0].piece.start, wave[wave.size - 1].piece.end)
  }

  if @course.is_backward {
    room[..end].edit_split(start, (edit intact, edit target) => @fill(wave, edit target, intact, 0))
  } else {
    room[start..].edit_split(end - start, (edit target, edit intact) => {
      @fill(wave, edit target, intact, end)
    })
  }
}

// Saves every run that the sweep reaches before the limit, unless it's saved already.
fn Mover.save_before(self, limit: Int, room: [u8], edit pending: [Delivery]) {
  spec is_sound = every delivery in old pending { @can_deliver(delivery, room, 0) }
  claim if is_sound { @are_saved(limit, room, old pending, pending) }

  var due = List<Int>()
  for index, delivery in pending {
    invariant every earlier in due { 0 <= earlier < index }
    invariant graph.are_distinct(due)
      and every earlier in 0..index { due.has(earlier) == (pending[earlier].due_at < limit) }

    if delivery.due_at < limit { due.push(index) }
  }

  parcels = parallel.map(due, index => @pack(pending[index], limit, room))
  for position, (parcel, count) in take parcels {
    invariant every later in position..due.size { pending[due[later]] == (old pending)[due[later]] }
    invariant if is_sound {
      every index in 0..pending.size {
        due[position..].has(index) or @is_saved(limit, room, (old pending)[index], pending[index])
      }
    }

    edit delivery = pending[due[position]]
    delivery.parcels.push(parcel)
    delivery.saved += count
    next = delivery.piece.moves.get(delivery.saved)
    delivery.due_at = next.map(move => @course.source_reach(move)) else Int.max_value()
  }
}

// Returns a parcel of one piece's runs that have to be saved, and their number.
fn Mover.pack(self, delivery: Delivery, limit: Int, room: [u8]) -> (List<u8>, Size) {
  claim if @can_deliver(delivery, room, 0) { @is_parcel(delivery, limit, result.0, result.1) }

  unsaved = delivery.piece.moves[delivery.saved..]
  var count = 0, size = 0
  while unsaved.get(count) is some(move) and @course.source_reach(move) < limit {
    if count < lookahead { room.prefetch(@source(move)) }
    size += move.size
    count += 1
  }

  var parcel = List<u8>()
  parcel.reserve_exact(size * word_size)
  for index, move in unsaved[..count] {
    invariant if @can_deliver(delivery, room, 0) { parcel == packed(@job, unsaved[..index]) }

    if index + lookahead < count { room.prefetch(@source(unsaved[index + lookahead])) }
    parcel.extend(room[@source(move)..][..Int(move.size) * word_size])
  }

  (parcel, count)
}

// Where a run is now, in bytes from the start of the room.
fn Mover.source(self, move: Move) -> Int { (@course.old_start + move.from) * word_size }

// Fills the target with a wave's pieces, from their parcels and from what's intact of the old
// layout, which begins `intact_start` bytes into the room.
fn Mover.fill(
  self,
  wave: [Delivery],
  edit target: [u8],
  intact: [u8],
  intact_start: Int,
) -> List<(Int, Visits)> {
  spec is_sound = @can_fill(wave, intact, intact_start)
    and (old target).size == 8 * (wave[wave.size - 1].piece.end - wave[0].piece.start)
  claim if is_sound {
    target == @image(wave[0].piece.start, wave[wave.size - 1].piece.end)
  }

  var bounds = wave.map(delivery => (delivery.piece.start - wave[0].piece.start) * word_size)
  bounds.push(target.size)
  parallel.map_parts(edit target, bounds, (index, edit part) => {
    invariant if is_sound and index > 0 {
      target[..bounds[index]] == @image(wave[0].piece.start, wave[index - 1].piece.end)
    }

    @fill_piece(wave[index], edit part, intact, intact_start)
  })
}

simd fn Mover.fill_piece(
  self,
  delivery: Delivery,
  edit part: [u8],
  intact: [u8],
  intact_start: Int,
) -> (Int, Visits) {
  spec start = delivery.piece.start
  spec end = delivery.piece.end
  spec is_sound =
    @can_deliver(delivery, intact, intact_start) and (old part).size == 8 * (end - start)
  claim if is_sound { part == @image(start, end) }

  var visits = Visits { before: Lines.new(@line_size), after: Lines.new(@line_size) }
  var objects = 0, parcel = 0, unpacked = 0
  moves = delivery.piece.moves
  for index, move in moves {
    invariant if is_sound and index <= delivery.saved {
      0 <= parcel <= delivery.parcels.size
        and 0 <= unpacked
        and joined(delivery.parcels[..parcel]).size + unpacked == packed(@job, moves[..index]).size
    }

    spec before = part
    if moves.get(index + lookahead) is some(later) {
      intact.prefetch(@source(later) - intact_start)
    }

    edit run = part[(move.to - delivery.piece.start) * word_size..][..Int(move.size) * word_size]
    if index < delivery.saved {
      run.copy_from(delivery.parcels[parcel][unpacked..][..run.size])
      proof if is_sound { parcel_has_run(self, delivery, index, parcel, unpacked) }
      unpacked += run.size
      if unpacked == delivery.parcels[parcel].size { (parcel, unpacked) = (parcel + 1, 0) }
    } else {
      run.copy_from(intact[@source(move) - intact_start..][..run.size])
    }

    objects += settling.settle(edit run, move, @table, edit visits, @job)
    proof if is_sound {
      one_more_delivered(self, delivery.piece, index, before, part)
    }
  }

  proof if is_sound { piece_is_filled(self, delivery.piece, part) }

  (objects, visits)
}
