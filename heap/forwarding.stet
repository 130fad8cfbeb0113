// Finds a survivor's new address from its old one, without reading the heap. It has a bit for the
// start of each run, and counting the bits up to an address tells which run that address is in.

part proofs/forwarding

import parallel
import ./pieces { Move, Piece }
import ./proofs/masks
import ./transfer { Transfer }
import ./words { Address }

// `shifts` has how far each run moves, modulo 2^32, in the order of their old addresses.
pub type Forwarding { blocks: List<Block>, shifts: List<u32> }

// The runs that start in 64 words of the old layout, and how many start before those.
data Block { starts: u64, runs_before: Int }

// The table is built in this many regions of the old layout at once.
const region_count = 4

// It gives back the new address of every word that survives.
pub spec fn Forwarding.is_for(self, job: Transfer) -> Bool {
  opaque

  every at in 0..job.size() { look_up(@blocks, @shifts, job.sources()[at]) == at }
}

pub fn Forwarding.new(all: [Piece], heap_size: Size, job: ProofOnly<Transfer>) -> Forwarding {
  spec is_sound = pieces.make_up(job, all) and heap_size >= job.heap.memory.roles.size
  claim if is_sound { result.is_for(job) }

  region_blocks = heap_size / (64 * region_count) + 1
  bounds = parallel.filled_by(region_count + 1, region => {
    all.sum(piece => piece.count_below(region * region_blocks * 64))
  })

  blocks = find_starts(all, region_blocks, bounds)
  var shifts = List.filled(bounds[region_count], u32(0))
  parallel.parts(edit shifts, bounds, (region, edit part) => {
    invariant if is_sound and region > 0 {
      has_shifts(all, blocks, 0, region * region_blocks * 64, shifts[..bounds[region]], 0)
    }

    (start, end) = (region * region_blocks * 64, (region + 1) * region_blocks * 64)
    set_shifts(all, blocks, start, end, edit part, bounds[region], job)
  })

  table = Forwarding { blocks, shifts }
  proof if is_sound { table_is_right(job, all, table) }
  table
}

// `bounds` has the number of runs before each region, and then the number of them all.
fn find_starts(all: [Piece], region_blocks: Size, bounds: [Int]) -> List<Block> {
  require region_blocks > 0, bounds.size == region_count + 1
  claim result.size == region_count * region_blocks
  claim if are_sorted(all) { has_starts(all, result, 0) and are_counted(result) }

  var blocks = List.filled(region_count * region_blocks, Block { starts: 0, runs_before: 0 })
  parallel.each_index(region_count, number => {
    invariant every index in number * region_blocks..blocks.size { blocks[index].starts == 0 }
    invariant if are_sorted(all) { has_starts(all, blocks[..number * region_blocks], 0) }
    invariant are_counted(blocks[..number * region_blocks])
    invariant number == 0 or blocks[number * region_blocks - 1].runs_through() == bounds[number]

    edit region = blocks.chunk(number, region_blocks)
    mark_starts(all, edit region, number * region_blocks)

    // A region's count has to lead on to the next one's, since a run may cross into that.
    count = count_runs(edit region, bounds[number])
    if count != bounds[number + 1] { panic("two runs of the plan start at one address") }
  })

  blocks
}

// Sets a bit for each run that starts in the region, which begins at the block `first`.
fn mark_starts(all: [Piece], edit region: [Block], first: Int) {
  spec is_sound = are_sorted(all) and every block in old region { block.starts == 0 }
  claim if is_sound { has_starts(all, region, first) }

  for done, piece in all {
    invariant if is_sound { has_starts(all[..done], region, first) }

    moves = piece.moves_from(first * 64, (first + region.size) * 64)
    for index, move in moves {
      invariant if is_sound {
        every at in 64 * first..64 * (first + region.size) {
          has_start(region, at - 64 * first)
            == (starts_run(all[..done], at) or any earlier in moves[..index] { earlier.from == at })
        }
      }

      edit block = region[Int(move.from >> 6) - first]
      block.starts |= u64(1) << (move.from & 63)
    }
  }
}

// Gives each block the number of runs before it, and returns the number up to the region's end.
fn count_runs(edit region: [Block], runs_before: Int) -> Int {
  claim every index in 0..region.size { region[index].starts == (old region)[index].starts }
  claim are_counted(region)
  claim if region.size > 0 {
    region[0].runs_before == runs_before and region[region.size - 1].runs_through() == result
  }

  var count = runs_before
  for index, edit block in region {
    invariant if index == 0 {
      count == runs_before
    } else {
      region[0].runs_before == runs_before and region[index - 1].runs_through() == count
    }

    block.runs_before = count
    count += block.starts.count_ones()
  }

  count
}

// Sets the shifts of the runs from a range of addresses. The part begins at the run `first`.
fn set_shifts(
  all: [Piece],
  blocks: [Block],
  start: Int,
  end: Int,
  edit part: [u32],
  first: Int,
  job: ProofOnly<Transfer>,
) {
  spec is_sound = is_indexed(job, all, blocks)
  claim if is_sound { has_shifts(all, blocks, start, end, part, first) }

  for done, piece in all {
    moves = piece.moves_from(start, end)
    for index, move in moves {
      invariant if is_sound {
        has_shifts(all[..done], blocks, start, end, part, first)
          and every earlier in moves[..index] { has_shift(earlier, blocks, part, first) }
      }

      proof if is_sound { has_own_index(job, all, blocks, done, move) }
      part[run_index(blocks, move.from) - first] = move.to -% move.from
    }
  }
}

inline fn run_index(blocks: [Block], object: Address) -> Int {
  claim result == index_at(blocks, object)

  block = blocks[object >> 6]
  block.runs_before + (block.starts <<% (63 - (object & 63))).count_ones() - 1
}

// The object has to be a survivor.
pub inline fn Forwarding.new_address(self, object: Address, job: ProofOnly<Transfer>) -> Address {
  spec is_sound = job.is_valid() and @is_for(job) and job.survivors.has(object)
  claim if is_sound { result == job.new_address(object) }

  proof if is_sound { transfer.survivor_has_source(job, object) }

  object +% @shifts[run_index(@blocks, object)]
}
