// How finely a collection divides its work. No answer depends on it. Tests choose a fine grain, so
// that a small heap is divided as a large one would be.

pub data Grain {
  // One core fills about this many words of the new layout at a time.
  piece_size: Int where it >= 1,

  // About this many words are overwritten at a time.
  wave_size: Int where it >= 1,
}

// A wave fits in the cores' own caches. In a very large heap it grows, because each wave has to
// look at every piece.
pub fn Grain.for_heap(size: Size) -> Grain {
  piece_size = max(32 * 1024, size / 4096)
  Grain { piece_size, wave_size: 8 * piece_size }
}
