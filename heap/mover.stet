// Copies the survivors to the places that a plan gives them, in the memory that they're in now.
//
// The new layout overwrites the old from the front, a wave at a time. Just before each wave, the
// runs that are still in its way are saved in parcels, which are freed once they've been delivered.
// So the only spare room that it needs is for runs on their way toward the far end.

import parallel
import ./forwarding { Forwarding }
import ./grain { Grain }
import ./lines { LineSize, Lines }
import ./outline { Outline }
import ./pieces { Move, Piece }
import ./runs { Run }
import ./words { Address, Header, Link, Memory, nowhere, word_size }

// The survivors, and the lines that the recorded visits to them touch.
pub data Tally { objects: Int, lines_before: Int, lines_after: Int }

// A piece that hasn't been filled. The parcels hold the runs of its first `saved` moves, in order,
// and `next_from` is where the next move comes from.
type Delivery { piece: Piece, parcels: List<List<u8>> = [], saved: Size = 0, next_from: Address }

// Moves the runs, which have to hold all that the roots reach, and updates the roots.
pub fn carry_out(
  edit memory: Memory,
  edit roots: [Address],
  take plan: List<List<Run>>,
  line_size: LineSize,
  grain: Grain,
) -> Tally {
  all = pieces.divide(plan, grain.piece_size)
  table = Forwarding.new(all, memory.size())
  memory.outline = moved_outline(memory.outline, all)
  for edit root in roots { root = table.new_address(root) }

  var deliveries = List<Delivery>()
  for piece in take all {
    deliveries.push(Delivery { next_from: piece.moves[0].from, piece })
  }

  var objects = 0, before = List<Lines>(), after = List<Lines>()
  var first = 0, end = 0
  while first < deliveries.size {
    var bounds: List<Int> = [end * word_size], count = 0
    start = end
    while first + count < deliveries.size and end - start < grain.wave_size {
      end = deliveries[first + count].piece.end
      bounds.push(end * word_size)
      count += 1
    }

    save_below(edit deliveries[first..], memory, end)
    wave = deliveries[first..first + count]
    findings = memory.bytes.edit_split(end * word_size, (edit below, edit above) => {
      parallel.map_parts(edit below, bounds, (index, edit part) => {
        wave[index].fill(edit part, above, end, table, line_size)
      })
    })

    for (filled, visits) in take findings {
      objects += filled
      before.push(visits.before)
      after.push(visits.after)
    }

    for edit delivery in deliveries[first..first + count] {
      delivery.parcels = []
      delivery.piece.moves = []
    }

    first += count
  }

  memory.truncate(end)
  (lines_before, lines_after) =
    parallel.both_complete(() => lines.count(before), () => lines.count(after))
  Tally { objects, lines_before, lines_after }
}

fn moved_outline(old_outline: Outline, all: [Piece]) -> Outline {
  parts = parallel.map(all, piece => {
    origin = piece.start / 64 * 64
    var part = Outline.new(piece.end - origin)
    for index, move in piece.moves {
      if piece.moves.get(index + lookahead) is some(later) { old_outline.prefetch(later.from) }
      part.copy_bits(old_outline, move.from, move.to - origin, move.size)
    }

    part
  })

  var moved = Outline.new(0)
  for index, part in parts { moved.append(all[index].start, part) }
  moved
}

// Saves every run that starts below the limit and hasn't been saved.
fn save_below(edit deliveries: [Delivery], memory: Memory, limit: Int) {
  var due = List<Int>()
  for index, delivery in deliveries {
    if delivery.next_from < limit { due.push(index) }
  }

  parcels = parallel.map(due, index => deliveries[index].pack(memory, limit))
  for position, (parcel, saved) in take parcels {
    edit delivery = deliveries[due[position]]
    delivery.parcels.push(parcel)
    delivery.saved = saved
    delivery.next_from = delivery.piece.moves.get(saved)?.from else nowhere
  }
}

// How many moves ahead a run starts to load.
const lookahead = 8

// Returns a parcel of the unsaved runs below the limit, and how many runs are saved with it.
fn Delivery.pack(self, memory: Memory, limit: Int) -> (List<u8>, Size) {
  moves = @piece.moves
  var saved = @saved, size = 0
  while saved < moves.size and moves[saved].from < limit {
    if saved - @saved < lookahead { memory.prefetch(moves[saved].from) }
    size += moves[saved].size
    saved += 1
  }

  var parcel = List<u8>()
  parcel.reserve_exact(size * word_size)
  for index in @saved..saved {
    if index + lookahead < saved { memory.prefetch(moves[index + lookahead].from) }
    move = moves[index]
    parcel.extend(memory.bytes[Int(move.from) * word_size..][..Int(move.size) * word_size])
  }

  (parcel, saved)
}

// Fills a piece from its parcels and from the old layout, which is intact from `above_start` on.
fn Delivery.fill(
  self,
  edit part: [u8],
  above: [u8],
  above_start: Int,
  table: Forwarding,
  line_size: LineSize,
) -> (Int, Visits) {
  var visits = Visits { before: Lines.new(line_size), after: Lines.new(line_size) }
  var objects = 0, parcel = 0, unpacked = 0
  moves = @piece.moves
  for index, move in moves {
    if moves.get(index + lookahead) is some(later) and later.from >= above_start {
      above.prefetch((Int(later.from) - above_start) * word_size)
    }

    edit run = part[(Int(move.to) - @piece.start) * word_size..][..Int(move.size) * word_size]
    if index < @saved {
      run.copy_from(@parcels[parcel][unpacked..][..run.size])
      unpacked += run.size
      if unpacked == @parcels[parcel].size { (parcel, unpacked) = (parcel + 1, 0) }
    } else {
      run.copy_from(above[(Int(move.from) - above_start) * word_size..][..run.size])
    }

    objects += settle(edit run, move, table, edit visits)
  }

  (objects, visits)
}

// Points a copied run's links at the new addresses, lets their heat fade, and takes out the marks
// of recorded visits. Returns the number of objects.
fn settle(edit run: [u8], move: Move, table: Forwarding, edit visits: Visits) -> Int {
  var at = 0, objects = 0
  while at < run.size {
    header = Header { bits: run.load_le64(at) }
    objects += 1
    if header.is_unvisited_leaf() {
      at += word_size + header.byte_count().round_up(word_size)
      continue
    }

    links_end = at + (1 + header.link_count()) * word_size
    if header.is_visited() {
      run.store_le64(at, header.without_flags().bits)
      visits.touch(move, at, word_size)
    }

    for link_at in at + word_size..links_end by word_size {
      link = Link { bits: run.load_le64(link_at) }

      // Most links have no samples, and lead to an object in the same run.
      within = link.bits -% u64(move.from)
      if within < move.size {
        run.store_le64(link_at, within + move.to)
        continue
      }

      if link.is_followed() {
        if not header.is_visited() { visits.touch(move, at, word_size) }
        visits.touch(move, link_at, word_size)
      }

      target = if link.is_empty() { nowhere } else { table.new_address(link.target()) }
      run.store_le64(link_at, link.aged(target).bits)
    }

    if header.is_visited() { visits.touch(move, links_end, header.byte_count()) }
    at = links_end + header.byte_count().round_up(word_size)
  }

  objects
}

// A visit reads the link that it follows and that object's header, and then the header and the
// bytes of the target.
data Visits { before: Lines, after: Lines }

// Touches the bytes that start `at` bytes into a run, at its old address and its new one.
fn Visits.touch(edit self, move: Move, at: Int, bytes: Int) {
  @before.touch(move.from + at / word_size, bytes)
  @after.touch(move.to + at / word_size, bytes)
}
