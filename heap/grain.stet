// How finely a collection divides its work. No answer depends on it. Tests choose a fine grain, so
// that a small heap is divided as a large one would be.

pub data Grain {
  // One core fills about this many words of the new layout at a time.
  piece_size: Int where it >= 1,

  // About this many words are overwritten at a time.
  wave_size: Int where it >= 1,

  // How many words the heap shifts by, to keep the waves clear of what they copy.
  gap: Size,

  // A search goes this many words at a time, until its stack is tall enough to share out.
  stretch_size: Int where it >= 1,
  min_stack_to_share: Int where it >= 1,

  // The stack is then cut into at most this many shares. If one leads to more than `max_share_size`
  // words, the search goes on with one core.
  max_shares: Int where it >= 1,
  max_share_size: Int where it >= 1,
}

pub fn Grain.for_heap(size: Size) -> Grain {
  piece_size = max(32 * 1024, size / 1024)

  // Shifting by whole pages of 4 KiB leaves the report's lines where they are in real memory.
  gap = max(8 * piece_size, size / 32).round_up(512)
  Grain {
    piece_size,
    wave_size: max(4 * piece_size, size / 64),
    gap: if size < 16 * piece_size { 0 } else { gap },
    stretch_size: 4 * piece_size,
    min_stack_to_share: 64,
    max_shares: 1024,
    max_share_size: size / 16 + 1,
  }
}
