// A bit for each word of a heap. Unlike a flag in a header, it can be set while other cores read
// the heap.

part proofs/marks

import ./proofs/masks
import ./words { Address }

pub type Marks { bits: List<u64> }

pub spec fn Marks.has(self, at: Int) -> Bool {
  0 <= at < 64 * @bits.size and has_bit(@bits[at / 64], at % 64)
}

pub spec fn Marks.empty() -> Marks { Marks { bits: [] } }

pub fn Marks.new(heap_size: Size) -> Marks {
  claim every at: Int { not result.has(at) }

  Marks { bits: List.filled(heap_size / 64 + 1, 0) }
}

pub fn Marks.prefetch(self, at: Int) { @bits.prefetch(at >> 6) }

pub fn Marks.contains(self, object: Address) -> Bool {
  claim result == @has(object)

  (@bits[object >> 6] & (u64(1) << (object & 63))) != 0
}

// Marks an object, and returns false if it was already marked.
pub fn Marks.add(edit self, object: Address) -> ignorable Bool {
  claim result == not (old self).has(object)
  claim every at: Int { @has(at) == ((old self).has(at) or at == object) }

  edit word = @bits[object >> 6]
  bit = u64(1) << (object & 63)
  if (word & bit) != 0 { return false }
  word |= bit
  true
}

// Unmarks an object, and returns false if it wasn't marked.
pub fn Marks.remove(edit self, object: Address) -> Bool {
  claim result == (old self).has(object)
  claim every at: Int { @has(at) == ((old self).has(at) and at != object) }

  edit word = @bits[object >> 6]
  bit = u64(1) << (object & 63)
  if (word & bit) == 0 { return false }
  word ^= bit
  true
}

// The objects that at least two of the sets have.
pub fn in_several(sets: [Marks]) -> Marks {
  require every index in 0..sets.size { sets[index].bits.size == sets[0].bits.size }
  claim every at: Int { result.has(at) == (sets.count(set => set.has(at)) >= 2) }

  var bits = List.filled(sets[0].bits.size, u64(0))
  bits.parallel_chunks(8192, (first, edit chunk) => {
    invariant every word in first..bits.size { bits[word] == 0 }
    invariant every word in 0..min(first, bits.size) { is_in_at_least(2, sets, word, bits[word]) }

    find_several(sets, first, edit chunk)
  })

  Marks { bits }
}

inline fn find_several(sets: [Marks], first: Int, edit chunk: [u64]) {
  claim if every bits in old chunk { bits == 0 } {
    every index in 0..chunk.size { is_in_at_least(2, sets, first + index, chunk[index]) }
  }

  spec was_clear = every bits in chunk { bits == 0 }
  var once = List.filled(chunk.size, u64(0))
  for done, set in sets {
    invariant if was_clear {
      every index in 0..chunk.size {
        has_counts(sets[..done], first + index, once[index], chunk[index])
      }
    }

    part = set.bits[first..first + chunk.size]
    for index in 0..chunk.size {
      invariant if was_clear {
        every i in 0..index { has_counts(sets[..done + 1], first + i, once[i], chunk[i]) }
      }

      proof one_more_set(sets, done, first + index, once[index], chunk[index])
      chunk[index] |= once[index] & part[index]
      once[index] |= part[index]
    }
  }
}

// The first marked address from `start` on, if it's before `end`.
pub fn Marks.first_in(self, start: Int, end: Int) -> Address? {
  claim if result is some(found) { start <= found < end and @has(found) }
  claim every earlier in start..(if result is some(found) { Int(found) } else { end }) {
    not @has(earlier)
  }

  var at = start
  while at < end {
    invariant at >= start and every earlier in start..at { not @has(earlier) }

    rest = @bits[at >> 6] >> (at & 63)
    proof masks.shifted_down(@bits[at >> 6], at & 63)
    if rest != 0 {
      found = at + rest.trailing_zeros()
      return if found < end { Address(found) } else { none }
    }

    prove (at | 63) + 1 == at / 64 * 64 + 64
    at = (at | 63) + 1
  }

  none
}
