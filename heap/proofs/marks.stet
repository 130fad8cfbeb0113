// Why two words are enough to count up to two, for 64 addresses at once.

part of marks

// The bits are those that at least so many of the sets have in one of their words.
spec fn is_in_at_least(count: Int, sets: [Marks], word: Int, bits: u64) -> Bool {
  every k in 0..64 {
    has_bit(bits, k) == (sets.count(set => set.has(64 * word + k)) >= count)
  }
}

spec fn has_counts(sets: [Marks], word: Int, once: u64, twice: u64) -> Bool {
  is_in_at_least(1, sets, word, once) and is_in_at_least(2, sets, word, twice)
}

proof fn one_more_set(sets: [Marks], done: Int, word: Int, once: u64, twice: u64) {
  require 0 <= done < sets.size, 0 <= word < sets[done].bits.size

  spec bits = sets[done].bits[word]
  claim if has_counts(sets[..done], word, once, twice) {
    has_counts(sets[..done + 1], word, once | bits, twice | (once & bits))
  }
}
