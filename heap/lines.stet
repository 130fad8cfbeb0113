// Counts distinct lines of memory.

import bitset { BitSet }
import ./words { word_size }

pub type LineSize = Int where it >= 1

// The lines from `start` up to `end`.
data Span { start: Int, end: Int }

// Lines that were touched. Each core notes its own, and `count` puts them together.
pub type Lines { line_size: LineSize, spans: List<Span> = [] }

pub fn Lines.new(line_size: LineSize) -> Lines { Lines { line_size } }

// Touches some bytes, which begin at the start of a word. Touch an object's parts in order, since
// going back to an earlier line takes a new span each time.
pub fn Lines.touch(edit self, address: Int, bytes: Int) {
  if bytes == 0 { return }
  first_byte = address * word_size
  (start, end) = (first_byte / @line_size, (first_byte + bytes - 1) / @line_size + 1)
  if edit @spans.last() is some(last) and last.start <= start <= last.end {
    last.end = max(last.end, end)
  } else {
    @spans.push(Span { start, end })
  }
}

pub fn count(all: [Lines]) -> Int {
  var touched = BitSet.new(), total = 0
  for lines in all {
    for span in lines.spans { total += touched.add_range(span.start, span.end) }
  }

  total
}
