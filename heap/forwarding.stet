// Finds a survivor's new address from its old one, without reading the heap. It has a bit for the
// start of each run, and counting the bits up to an address tells which run that address is in.

import parallel
import ./pieces { Move, Piece }
import ./words { Address }

// `shifts` has how far each run moves, modulo 2^32, in the order of their old addresses.
pub type Forwarding { blocks: List<Block>, shifts: List<u32> }

// The runs that start in 64 words of the old layout, and how many start before those.
data Block { starts: u64, runs_before: Int }

// The table is built in this many regions of the old layout at once.
const region_count = 4

pub fn Forwarding.new(all: [Piece], heap_size: Size) -> Forwarding {
  region_blocks = heap_size / (64 * region_count) + 1
  var blocks = List.filled(region_count * region_blocks, Block { starts: 0, runs_before: 0 })
  bounds = parallel.filled_by(region_count + 1, region => {
    all.sum(piece => piece.count_below(region * region_blocks * 64))
  })

  var shifts = List.filled(bounds[region_count], u32(0))
  blocks.parallel_chunks(region_blocks, (first, edit region) => {
    each_move(all, first * 64, (first + region.size) * 64, move => {
      region[Int(move.from >> 6) - first].starts |= u64(1) << (move.from & 63)
    })

    var count = bounds[first / region_blocks]
    for edit block in region {
      block.runs_before = count
      count += block.starts.count_ones()
    }
  })

  parallel.parts(edit shifts, bounds, (region, edit part) => {
    each_move(all, region * region_blocks * 64, (region + 1) * region_blocks * 64, move => {
      part[run_index(blocks, move.from) - bounds[region]] = move.to -% move.from
    })
  })

  Forwarding { blocks, shifts }
}

// Visits the moves that come from a range of addresses.
fn each_move(all: [Piece], start: Int, end: Int, visit: fn(Move)) {
  for piece in all {
    for move in piece.moves_from(start, end) { visit(move) }
  }
}

inline fn run_index(blocks: [Block], object: Address) -> Int {
  block = blocks[object >> 6]
  block.runs_before + (block.starts <<% (63 - (object & 63))).count_ones() - 1
}

// The object has to be a survivor.
pub inline fn Forwarding.new_address(self, object: Address) -> Address {
  object +% @shifts[run_index(@blocks, object)]
}
