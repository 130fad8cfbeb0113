// Loads the links that a search is likely to read next. It never changes an answer.
//
// A search mostly goes forward through memory, in one place or several, since that's the order in
// which objects were made or last placed. So when it enters a region, the scout loads the lines of
// that region and the next few that hold links.

import ./marks { Marks }
import ./words { Address, Memory }

const region_blocks = 16
const region_size = 64 * region_blocks
const regions_ahead = 2

// The lines that may be loaded for each object that's visited, which limits the waste where a
// search goes at random.
const lines_per_visit = 3

// `loaded` has the latest regions, each in the place that its number's low bits give.
pub type Scout { loaded: [u32; 512], credit: Int }

pub fn Scout.new() -> Scout { Scout { loaded: [words.nowhere; 512], credit: 0 } }

pub inline fn Scout.visit(edit self, memory: Memory, seen: Marks, object: Address) {
  @credit += lines_per_visit
  region = object / region_size
  if @credit > 0 and not @has_loaded(region + regions_ahead) { @load_from(memory, seen, region) }
}

fn Scout.has_loaded(self, region: u32) -> Bool { @loaded[region % @loaded.size] == region }

fn Scout.load_from(edit self, memory: Memory, seen: Marks, first: u32) {
  for region in first..=first + regions_ahead {
    if @has_loaded(region) { continue }
    @loaded[region % @loaded.size] = region
    for half in 0..2 {
      memory.outline.prefetch((Int(region) + regions_ahead) * region_size + half * 512)
      seen.prefetch(Int(region) * region_size + half * 512)
    }

    @credit -= 4
    for index in Int(region) * region_blocks..(Int(region) + 1) * region_blocks {
      bits = memory.outline.block(index) else return
      var linked = bits & ((bits >> 1) | (bits <<% 1))
      while linked != 0 {
        line_start = linked.trailing_zeros() & 56
        memory.prefetch(index * 64 + line_start)
        linked &= ~(u64(0xff) << line_start)
        @credit -= 1
      }
    }
  }
}
