// Counts distinct lines of memory.

import bitset { BitSet }
import ./words { word_size }

pub type LineSize = Int where it >= 1

pub type Lines { line_size: LineSize, touched: BitSet = BitSet.new(), pub readonly count: Int = 0 }

pub fn Lines.new(line_size: LineSize) -> Lines { Lines { line_size } }

// Touches some bytes, which begin at the start of a word.
pub fn Lines.touch(edit self, address: Int, bytes: Int) {
  if bytes == 0 { return }
  start = address * word_size
  @count += @touched.add_range(start / @line_size, (start + bytes - 1) / @line_size + 1)
}
