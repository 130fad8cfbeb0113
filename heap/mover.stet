// Copies the survivors to the places that a plan gives them, in the memory that they're in now.
//
// The new layout overwrites the old from the front, a wave at a time. Just before each wave, the
// runs that are still in its way are saved in parcels, which are freed once they've been delivered.
// So the only spare room that it needs is for runs on their way toward the far end.

import parallel
import ./forwarding { Forwarding }
import ./grain { Grain }
import ./lines { LineSize, Lines }
import ./outline { Outline }
import ./pieces { Move, Piece }
import ./runs { Run }
import ./words { Address, Header, Link, Memory, nowhere, word_size }

// The survivors, and the lines that the recorded visits to them touch.
pub data Tally { objects: Int, lines_before: Lines, lines_after: Lines }

// A piece that hasn't been filled. The parcels hold the runs of its first `saved` moves, in order,
// and `next_from` is where the next move comes from.
type Delivery { piece: Piece, parcels: List<List<u8>> = [], saved: Size = 0, next_from: Address }

// Moves the runs, which have to hold all that the roots reach, and updates the roots.
pub fn carry_out(
  edit memory: Memory,
  edit roots: [Address],
  take plan: List<List<Run>>,
  line_size: LineSize,
  grain: Grain,
) -> Tally {
  all = pieces.divide(plan, grain.piece_size)
  table = Forwarding.new(all, memory.size())
  for edit root in roots { root = table.new_address(root) }

  var deliveries = List<Delivery>()
  for piece in take all {
    deliveries.push(Delivery { next_from: piece.moves[0].from, piece })
  }

  var tally = Tally {
    objects: 0,
    lines_before: Lines.new(line_size),
    lines_after: Lines.new(line_size),
  }

  var first = 0, end = 0
  memory.outline.clear()
  while first < deliveries.size {
    var bounds: List<Int> = [end * word_size], count = 0
    start = end
    while first + count < deliveries.size and end - start < grain.wave_size {
      end = deliveries[first + count].piece.end
      bounds.push(end * word_size)
      count += 1
    }

    save_below(edit deliveries[first..], memory, end)
    wave = deliveries[first..first + count]
    findings = memory.bytes.edit_split(end * word_size, (edit below, edit above) => {
      parallel.map_parts(edit below, bounds, (index, edit part) => {
        wave[index].fill(edit part, above, end, table)
      })
    })

    for index, found in findings {
      tally.add(found)
      memory.outline.append(wave[index].piece.start, found.outline)
    }

    for edit delivery in deliveries[first..first + count] {
      delivery.parcels = []
      delivery.piece.moves = []
    }

    first += count
  }

  memory.truncate(end)
  tally
}

// Saves every run that starts below the limit and hasn't been saved.
fn save_below(edit deliveries: [Delivery], memory: Memory, limit: Int) {
  var due = List<Int>()
  for index, delivery in deliveries {
    if delivery.next_from < limit { due.push(index) }
  }

  parcels = parallel.map(due, index => deliveries[index].pack(memory, limit))
  for position, (parcel, saved) in take parcels {
    edit delivery = deliveries[due[position]]
    delivery.parcels.push(parcel)
    delivery.saved = saved
    delivery.next_from = delivery.piece.moves.get(saved)?.from else nowhere
  }
}

// How many moves ahead a run starts to load.
const lookahead = 8

// Returns a parcel of the unsaved runs below the limit, and how many runs are saved with it.
fn Delivery.pack(self, memory: Memory, limit: Int) -> (List<u8>, Size) {
  moves = @piece.moves
  var saved = @saved, size = 0
  while saved < moves.size and moves[saved].from < limit {
    if saved - @saved < lookahead { memory.prefetch(moves[saved].from) }
    size += moves[saved].size
    saved += 1
  }

  var parcel = List<u8>()
  parcel.reserve_exact(size * word_size)
  for index in @saved..saved {
    if index + lookahead < saved { memory.prefetch(moves[index + lookahead].from) }
    move = moves[index]
    parcel.extend(memory.bytes[Int(move.from) * word_size..][..Int(move.size) * word_size])
  }

  (parcel, saved)
}

// Fills a piece from its parcels and from the old layout, which is intact from `above_start` on.
fn Delivery.fill(
  self,
  edit part: [u8],
  above: [u8],
  above_start: Int,
  table: Forwarding,
) -> Findings {
  origin = @piece.start / 64 * 64
  var found = Findings { outline: Outline.new(@piece.end - origin) }, parcel = 0, unpacked = 0
  moves = @piece.moves
  for index, move in moves {
    if moves.get(index + lookahead) is some(later) and later.from >= above_start {
      above.prefetch((Int(later.from) - above_start) * word_size)
    }

    edit run = part[(Int(move.to) - @piece.start) * word_size..][..Int(move.size) * word_size]
    if index < @saved {
      run.copy_from(@parcels[parcel][unpacked..][..run.size])
      unpacked += run.size
      if unpacked == @parcels[parcel].size { (parcel, unpacked) = (parcel + 1, 0) }
    } else {
      run.copy_from(above[(Int(move.from) - above_start) * word_size..][..run.size])
    }

    settle(edit run, move, Int(move.to) - origin, table, edit found)
  }

  found
}

// Points a copied run's links at the new addresses, lets their heat fade, and takes out the marks
// of recorded visits. A visit reads the link that it follows and that object's header, and then the
// header and the bytes of the target.
inline fn settle(
  edit run: [u8],
  move: Move,
  outline_start: Size,
  table: Forwarding,
  edit found: Findings,
) {
  shift = move.to -% move.from
  var at = 0, objects = 0
  while at < run.size {
    header = Header { bits: run.load_le64(at) }
    found.outline.add_object(outline_start + at / word_size, header.link_count())
    links_end = at + (1 + header.link_count()) * word_size
    if header.is_visited() {
      run.store_le64(at, header.without_flags().bits)
      found.touch(move, at, word_size)
    }

    for link_at in at + word_size..links_end by word_size {
      link = Link { bits: run.load_le64(link_at) }
      if link.is_followed() {
        if not header.is_visited() { found.touch(move, at, word_size) }
        found.touch(move, link_at, word_size)
      }

      target = if link.target() -% move.from < move.size {
        link.target() +% shift
      } else if link.is_empty() {
        nowhere
      } else {
        table.new_address(link.target())
      }

      run.store_le64(link_at, link.aged(target).bits)
    }

    if header.is_visited() { found.touch(move, links_end, header.byte_count()) }
    at += header.size() * word_size
    objects += 1
  }

  found.objects += objects
}

// What one piece adds to the outline and the tally.
data Findings { outline: Outline, objects: Int = 0, touches: List<Touch> = [] }

// Some bytes that a visit read, at their old and new addresses.
data Touch { from: Address, to: Address, bytes: Int }

// Notes bytes that start `at` bytes into a run.
fn Findings.touch(edit self, move: Move, at: Int, bytes: Int) {
  word = u32(at / word_size)
  @touches.push(Touch { from: move.from + word, to: move.to + word, bytes })
}

fn Tally.add(edit self, found: Findings) {
  @objects += found.objects
  for touch in found.touches {
    @lines_before.touch(touch.from, touch.bytes)
    @lines_after.touch(touch.to, touch.bytes)
  }
}
