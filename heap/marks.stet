// A bit for each word of a heap. Unlike a flag in a header, it can be set while other cores read
// the heap.

import ./words { Address }

pub type Marks { bits: List<u64> }

pub fn Marks.new(heap_size: Size) -> Marks { Marks { bits: List.filled(heap_size / 64 + 1, 0) } }

pub fn Marks.prefetch(self, at: Int) { @bits.prefetch(at >> 6) }

// Marks an object, and returns false if it was already marked.
pub fn Marks.add(edit self, object: Address) -> ignorable Bool {
  edit word = @bits[object >> 6]
  bit = u64(1) << (object & 63)
  if (word & bit) != 0 { return false }
  word |= bit
  true
}

// Unmarks an object, and returns false if it wasn't marked.
pub fn Marks.remove(edit self, object: Address) -> Bool {
  edit word = @bits[object >> 6]
  bit = u64(1) << (object & 63)
  if (word & bit) == 0 { return false }
  word ^= bit
  true
}

// The objects that at least two of the sets have.
pub fn in_several(sets: [Marks]) -> Marks {
  var bits = List.filled(sets[0].bits.size, u64(0))
  bits.parallel_chunks(8192, (first, edit chunk) => {
    var once = List.filled(chunk.size, u64(0))
    for set in sets {
      part = set.bits[first..first + chunk.size]
      for index in 0..chunk.size {
        chunk[index] |= once[index] & part[index]
        once[index] |= part[index]
      }
    }
  })

  Marks { bits }
}

// The first marked address from `start` on, if it's before `end`.
pub fn Marks.first_in(self, start: Int, end: Int) -> Address? {
  var at = start
  while at < end {
    rest = @bits[at >> 6] >> (at & 63)
    if rest != 0 {
      found = at + rest.trailing_zeros()
      return if found < end { Address(found) } else { none }
    }

    at = (at | 63) + 1
  }

  none
}
