// A bit for each word of a heap. Unlike a flag in a header, it can be set while other cores read
// the heap.

import ./words { Address }

pub type Marks { bits: List<u64> }

pub fn Marks.new(heap_size: Size) -> Marks { Marks { bits: List.filled(heap_size / 64 + 1, 0) } }

// Marks an object, and returns false if it was already marked.
pub fn Marks.add(edit self, object: Address) -> ignorable Bool {
  edit word = @bits[object >> 6]
  bit = u64(1) << (object & 63)
  if (word & bit) != 0 { return false }
  word |= bit
  true
}
