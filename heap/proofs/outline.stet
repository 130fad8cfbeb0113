// What loads and stores do to the single bits of some bytes.

part of outline

spec fn has_bit_at(bytes: [u8], at: Int) -> Bool {
  0 <= at < 8 * bytes.size and has_bit(u64(bytes[at / 8]), at % 8)
}

proof fn loaded_bits(bytes: [u8], byte: Int) {
  require 0 <= byte, byte + 8 <= bytes.size
  claim every k in 0..64 {
    has_bit(bytes.load_le64(byte), k) == has_bit_at(bytes, 8 * byte + k)
  }

  claim every at in 8 * byte..8 * byte + 64 {
    has_bit_at(bytes, at) == has_bit(bytes.load_le64(byte), at - 8 * byte)
  }
}

proof fn stored_bits(before: [u8], after: [u8], byte: Int, bits: u64) {
  require 0 <= byte, byte + 8 <= before.size, after.size == before.size
  require after.load_le64(byte) == before.load_le64(byte) | bits
  require every i in 0..before.size { byte <= i < byte + 8 or after[i] == before[i] }
  claim every at: Int {
    has_bit_at(after, at) == (has_bit_at(before, at) or has_bit(bits, at - 8 * byte))
  }

  loaded_bits(before, byte)
  loaded_bits(after, byte)
}
