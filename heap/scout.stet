// Loads the links that a search is likely to read next. It never changes an answer.
//
// A search mostly goes forward through memory, in one place or several, since that's the order in
// which objects were made or last placed. So when it enters a region, the scout loads the lines of
// that region and the next few that hold links.

import ./marks { Marks }
import ./words { Address, Memory }

// A block of the outline covers 64 words of the heap.
const block_size = 64
const region_blocks = 16
const region_size = block_size * region_blocks
const regions_ahead = 2
const remembered_regions = 512

// A cache line holds 8 words of the heap. In the outline or the marks, which have a bit for each
// word, it covers 512.
const line_words = 8
const line_bits: u64 = (1 << line_words) - 1
const bitmap_line_words = 64 * line_words
const bitmap_lines = region_size / bitmap_line_words

// The lines that may be loaded for each object that's visited, which limits the waste where a
// search goes at random.
const lines_per_visit = 3

// `loaded` has the latest regions, each in the place that its number's low bits give.
pub type Scout { loaded: [u32; remembered_regions], credit: Int }

pub fn Scout.new() -> Scout {
  Scout { loaded: [words.nowhere; remembered_regions], credit: 0 }
}

pub inline fn Scout.visit(edit self, memory: Memory, seen: Marks, object: Address) {
  @credit += lines_per_visit
  region = object / region_size
  if @credit > 0 and not @has_loaded(region + regions_ahead) { @load_from(memory, seen, region) }
}

fn Scout.has_loaded(self, region: u32) -> Bool { @loaded[region % @loaded.size] == region }

fn Scout.load_from(edit self, memory: Memory, seen: Marks, first: u32) {
  for region in first..=first + regions_ahead {
    if @has_loaded(region) { continue }
    @loaded[region % @loaded.size] = region

    // The search will read this region's marks, and the scout a later one's outline.
    for line in 0..bitmap_lines {
      at = Int(region) * region_size + line * bitmap_line_words
      memory.outline.prefetch(at + regions_ahead * region_size)
      seen.prefetch(at)
    }

    @credit -= 2 * bitmap_lines
    for index in Int(region) * region_blocks..(Int(region) + 1) * region_blocks {
      bits = memory.outline.block(index) else return

      // An object with links has several bits in a row. A lone bit is usually the header of one
      // with none, which a search needn't load, so this keeps the bits that have a neighbor.
      var linked = bits & ((bits >> 1) | (bits <<% 1))
      while linked != 0 {
        line_start = linked.trailing_zeros() / line_words * line_words
        memory.prefetch(index * block_size + line_start)
        linked &= ~(line_bits << line_start)
        @credit -= 1
      }
    }
  }
}
