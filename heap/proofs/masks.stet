// What masks and shifts do to the single bits of a word.

pub proof fn shifted_down(word: u64, shift: Int) {
  require 0 <= shift < 64
  claim every k in 0..64 { has_bit(word >> shift, k) == has_bit(word, k + shift) } by bits
}

pub proof fn joined_bits(low: u64, high: u64, shift: Int) {
  require 0 <= shift < 64
  claim every k in 0..64 {
    has_bit((low >> shift) | ((high <<% 1) <<% (63 - shift)), k)
      == (has_bit(low, k + shift) or has_bit(high, k + shift - 64))
  } by bits
}

pub proof fn lowest_bit(word: u64) {
  claim word == 0 or has_bit(word, word.trailing_zeros()) by bits
  claim every k in 0..64 { k >= word.trailing_zeros() or not has_bit(word, k) } by bits
}

// Shifting a word up drops the bits above `at`, so counting what's left counts those up to it.
pub proof fn ones_up_to(word: u64, at: Int) {
  require 0 <= at < 64

  spec below = if at == 0 { 0 } else { (word <<% (64 - at)).count_ones() }
  claim (word <<% (63 - at)).count_ones() == below + Int(has_bit(word, at))

  kept = word <<% (63 - at)
  top_bit_is_dropped(kept)
  prove has_bit(kept, 63) == has_bit(word, at) by bits
  prove kept <<% 1 == if at == 0 { 0 } else { word <<% (64 - at) } by bits
}

proof fn top_bit_is_dropped(word: u64) {
  claim word.count_ones() == (word <<% 1).count_ones() + Int(has_bit(word, 63))
}

pub proof fn same_bytes(a: u64, b: u64) {
  claim if every k in 0..8 { byte_of(a, k) == byte_of(b, k) } { a == b } by bits
}
