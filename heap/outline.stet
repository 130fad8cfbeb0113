// A bit for each word of a heap, which is set for headers and links. Most of a heap is usually
// objects with no links, and with this a search can pass over those without loading them.

// The bits are kept in bytes so that they can be read from any position. They're set in aligned
// blocks of 64, and there's always a spare block after the last one that's in use.
pub type Outline { bytes: List<u8> }

const block_bytes = 8

pub fn Outline.new(heap_size: Size) -> Outline {
  Outline { bytes: List.filled(bytes_for(heap_size), 0) }
}

fn bytes_for(heap_size: Size) -> Size { (heap_size / 64 + 2) * block_bytes }

pub inline fn Outline.grow_to(edit self, heap_size: Size) {
  while @bytes.size < bytes_for(heap_size) { @bytes.put_le64(0) }
}

// The bits of words `64 * index` to `64 * index + 63`, or none past the end.
pub fn Outline.block(self, index: Int) -> u64? { @bytes.le64(index * block_bytes) }

pub fn Outline.prefetch(self, at: Int) { @bytes.prefetch(at >> 3) }

pub inline fn Outline.add_object(edit self, object: Size, links: Size) {
  var block = (object >> 6) * block_bytes, bits = ~u64(0) <<% (object & 63)
  var last = (object & 63) + links
  while last >= 64 {
    @bytes.store_le64(block, @bytes.load_le64(block) | bits)
    (block, bits, last) = (block + block_bytes, ~u64(0), last - 64)
  }

  @bytes.store_le64(block, @bytes.load_le64(block) | (bits & (~u64(0) >> (63 - last))))
}

// If this is false, the object has no links.
pub inline fn Outline.may_have_links(self, object: u32) -> Bool {
  next = Int(object) + 1
  ((@bytes[next >> 3] >> (next & 7)) & 1) != 0
}

// The size of an object in words, if the outline alone shows it and that the object has no links.
// That's so when it has from 1 to about 450 bytes, and isn't the last.
pub inline fn Outline.leaf_size(self, object: u32) -> Int? {
  after = @bytes.load_le64(object >> 3) >> ((object & 7) + 1)
  if (after & 1) != 0 or after == 0 { none } else { 1 + after.trailing_zeros() }
}

// Empties it, and keeps its room.
pub fn Outline.clear(edit self) {
  @bytes.clear()
  @grow_to(0)
}

pub fn Outline.shrink_to_fit(edit self) { @bytes.shrink_to_fit() }

// Adds the outline of the words from `start` on, where this one ends. The part's bits count from
// the start of the block that `start` is in.
pub fn Outline.append(edit self, start: Size, part: Outline) {
  at = start / 64 * block_bytes
  earlier = @bytes.load_le64(at)
  @bytes.truncate(at)
  @bytes.extend(part.bytes)
  @bytes.store_le64(at, @bytes.load_le64(at) | earlier)
}

// Sets the bits of `count` words from `to` on, where they're set from `from` on in another outline.
pub fn Outline.copy_bits(edit self, other: Outline, from: Size, to: Size, count: Size) {
  var done = 0
  while done < count {
    (source, target) = (from + done, to + done)
    width = min(count - done, 64 - (target & 63))
    bits = other.bits_from(source) & (~u64(0) >> (64 - width))
    block = (target >> 6) * block_bytes
    @bytes.store_le64(block, @bytes.load_le64(block) | (bits <<% (target & 63)))
    done += width
  }
}

inline fn Outline.bits_from(self, at: Size) -> u64 {
  block = (at >> 6) * block_bytes
  low = @bytes.load_le64(block) >> (at & 63)
  low | ((@bytes.load_le64(block + block_bytes) <<% 1) <<% (63 - (at & 63)))
}
