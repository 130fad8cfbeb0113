// How objects are laid out in memory. An object is a header word, then a word for each link, then
// its bytes, padded to a whole word.

part validity, proofs/words

import ./outline { Outline }

pub const word_size = 8

// A position in memory, in words.
pub type Address = u32

// The target of an empty link. Memory ends before this address.
pub const nowhere: Address = 0xffff_ffff

pub const max_links = (1 << 29) - 1
pub const max_bytes = (1 << 32) - 1
pub type LinkCount = Int where 0 <= it <= max_links
pub type ByteCount = Int where 0 <= it <= max_bytes

// Bits 0 to 31 count the object's bytes, bits 32 to 60 count its links, and bit 61 is a flag.
pub data Header { bits: u64 }

const visited_flag: u64 = 1 << 61

pub fn Header.new(links: LinkCount, bytes: ByteCount) -> Header {
  claim result.link_count() == links and result.byte_count() == bytes
  claim not result.is_visited()

  Header { bits: (u64(links) << 32) | u64(bytes) }
}

pub fn Header.link_count(self) -> LinkCount { Int((@bits >> 32) & max_links) }
pub fn Header.byte_count(self) -> ByteCount { Int(@bits & max_bytes) }

// The size of the whole object, in words.
pub fn Header.size(self) -> Int { 1 + @link_count() + @byte_count().ceil_div(word_size) }

pub fn Header.without_flags(self) -> Header { Header.new(@link_count(), @byte_count()) }

// Whether a recorded visit has arrived at the object since the last collection.
pub fn Header.is_visited(self) -> Bool { (@bits & visited_flag) != 0 }

pub fn Header.is_unvisited_leaf(self) -> Bool {
  claim if result { @link_count() == 0 and not @is_visited() }

  @bits <= max_bytes
}

pub fn Header.visited(self) -> Header {
  claim result.is_visited() and result.without_flags() == @without_flags()

  Header { bits: @bits | visited_flag }
}

// A link's count of samples.
pub const max_heat = (1 << 31) - 1
pub type Heat = Int where 0 <= it <= max_heat

// Bits 0 to 31 are the target's address, bit 32 is a flag, and bits 33 to 63 are the heat. Keeping
// the heat here means that a sample needs no lookup, moves with its object, and dies with it.
pub data Link { bits: u64 }

const followed_flag: u64 = 1 << 32
const heat_shift = 33

pub fn Link.to(target: Address) -> Link {
  claim result.target() == target and result.heat() == 0

  Link { bits: u64(target) }
}

pub fn Link.target(self) -> Address { u32.wrap(@bits) }
pub fn Link.is_empty(self) -> Bool { @target() == nowhere }
pub fn Link.heat(self) -> Heat { Int(@bits >> heat_shift) }

// A hot link is one that README.md calls heavily used, and any other is cold. An object is hot if
// it has a hot link.
pub fn Link.is_hot(self, hot_threshold: Heat) -> Bool { @heat() >= hot_threshold }

// Whether a recorded visit has gone through the link since the last collection.
pub fn Link.is_followed(self) -> Bool { (@bits & followed_flag) != 0 }

// The link after it's pointed somewhere else. Its word was still touched, if it was followed.
pub fn Link.redirected(self, target: Address) -> Link {
  claim result.target() == target and result.heat() == 0 and result.is_followed() == @is_followed()

  Link { bits: (@bits & followed_flag) | u64(target) }
}

// The link after it takes another's target and heat. The flag is about which word a visit touched,
// so it doesn't move with them.
pub fn Link.swapped_for(self, other: Link) -> Link {
  claim result.target() == other.target() and result.heat() == other.heat()
  claim result.is_followed() == @is_followed()

  Link { bits: (@bits & followed_flag) | (other.bits & ~followed_flag) }
}

// The link after one more sample. Its heat stops at the top, so that it can't wrap round to cold.
pub fn Link.sampled(self) -> Link {
  claim result.target() == @target() and result.is_followed()
  claim result.heat() == min(@heat() + 1, max_heat)

  Link { bits: (@bits | followed_flag) + (u64(@heat() < max_heat) << heat_shift) }
}

// The link after a collection, which halves its heat.
pub fn Link.aged(self, new_target: Address) -> Link {
  claim result.target() == new_target and not result.is_followed()
  claim result.heat() == @heat() / 2

  Link { bits: (u64(@heat() >> 1) << heat_shift) | u64(new_target) }
}

// Objects, one after another with no gaps. It holds bytes and not words, so that it can lend an
// object's bytes without copying them.
pub data Memory {
  bytes: List<u8> = [],

  // The bytes of spare room before address 0. sweep.stet says what they're for.
  start: u32 = 0,
  outline: Outline = Outline.new(0),

  // The most that `bytes` has held since it last gave room back.
  largest_size: Size = 0,

  // What each word is for.
  roles: ProofOnly<List<Role>> = proof_only([]),
}

pub fn Memory.new() -> Memory {
  claim result.is_valid() and result.size() == 0 and result.roles == []

  Memory {}
}

// The number of words.
pub fn Memory.size(self) -> Size { (@bytes.size - @start) / word_size }

// Where a word is in `bytes`.
pub inline fn Memory.position(self, at: Int) -> Int { Int(@start) + at * word_size }

pub fn Memory.header(self, at: Int) -> Header {
  claim result == @header_at(at)

  Header { bits: @bytes.load_le64(@position(at)) }
}

pub fn Memory.link(self, at: Int) -> Link {
  claim result == @link_at(at)

  Link { bits: @bytes.load_le64(@position(at)) }
}

// An object's size in words, if the outline alone shows it and that the object has no links.
pub inline fn Memory.leaf_size(self, object: Address) -> Int? {
  claim if @is_valid() and @is_object(object) and result is some(size) {
    size == @size_of(object) and @links_of(object) == 0
  }

  size = try @outline.leaf_size(object)
  proof if @is_valid() and @is_object(object) { leaf_is_outlined(self, object, size) }
  size
}

// Starts loading a word that will be needed soon. It may be past the end.
pub inline fn Memory.prefetch(self, at: Int) { @bytes.prefetch(@position(at)) }

fn Memory.set_word(edit self, at: Int, bits: u64) {
  claim @differs_only_at(old self, at) and @word(at) == bits

  @bytes.store_le64(@position(at), bits)
}

pub fn Memory.set_link(edit self, at: Int, link: Link) {
  claim @differs_only_at(old self, at) and @link_at(at) == link
  claim if (old self).is_valid()
      and (old self).is_link(at)
      and (old self).can_lead_to(link.target()) {
    @is_valid() and @has_objects_of(old self)
  }

  @set_word(at, link.bits)
  proof link_was_set(old self, self, at)
}

pub fn Memory.swap_links(edit self, at: Int, other_at: Int) {
  spec was = (old self).link_at(at)
  spec other_was = (old self).link_at(other_at)
  claim @start == old @start and @bytes.size == old @bytes.size
  claim if (old self).is_valid() and (old self).is_link(at) and (old self).is_link(other_at) {
    @is_valid()
      and @has_objects_of(old self)
      and @roles == old @roles
      and @link_at(at) == was.swapped_for(other_was)
      and @link_at(other_at) == other_was.swapped_for(was)
      and every word in 0..@roles.size {
        word == at or word == other_at or @word(word) == (old self).word(word)
      }
  }

  proof {
    link_facts(self, at)
    link_facts(self, other_at)
  }

  (link, other) = (@link(at), @link(other_at))
  @set_link(at, link.swapped_for(other))
  @set_link(other_at, other.swapped_for(link))
}

fn Memory.mark_visited(edit self, object: Address) {
  claim @differs_only_at(old self, object) and @header_at(object).is_visited()
  claim if (old self).is_valid() and (old self).is_object(object) {
    @is_valid() and @has_objects_of(old self)
  }

  @set_word(object, @header(object).visited().bits)
  proof header_was_set(old self, self, object)
}

// Says where a collection has left the objects. The room after them is kept for new objects, unless
// that would leave over half of it unused, since giving it back copies what's left.
pub fn Memory.set_extent(edit self, start: Size, size: Size) {
  claim @start == 8 * start and @bytes == (old @bytes).first_items(8 * (start + size))
  claim identical(@outline, old @outline)

  @largest_size = max(@largest_size, @bytes.size)
  @start = u32(start * word_size)
  @bytes.truncate(@position(size))
  if @bytes.size < @largest_size / 2 {
    @bytes.shrink_to_fit()
    @outline.shrink_to_fit()
    @largest_size = @bytes.size
  }
}

// Adds an object whose links are empty, and whose bytes are the given ones and then zeros.
pub inline fn Memory.add_object(edit self, header: Header, first_bytes: [u8]) -> Address {
  proved require first_bytes.size <= header.byte_count()
  claim @roles == old @roles + roles_in(header)
  claim if (old self).is_valid() and @roles.size <= nowhere {
    result == old @roles.size
      and @is_valid()
      and @has_objects_of(old self)
      and (every at in 0..result { @word(at) == (old self).word(at) })
      and @header_at(result) == header
      and (every at in result + 1..result + 1 + header.link_count() { @word(at) == nowhere })
      and @bytes_of(result)
        == first_bytes + repeated_byte(0, header.byte_count() - first_bytes.size)
  }

  address = Address(@size())
  @bytes.put_le64(header.bits)
  spec first_link = @bytes.size
  spec with_header = @bytes
  for field in 0..header.link_count() {
    invariant @bytes.size == first_link + 8 * field and @bytes[..first_link] == with_header

    @bytes.put_le64(Link.to(nowhere).bits)
  }

  spec with_links = @bytes
  @bytes.extend(first_bytes)
  end = Int(address) + header.size()
  missing = @position(end) - @bytes.size
  if missing < word_size {
    // Storing a whole word and cutting it back is quicker than storing a few bytes.
    @bytes.put_le64(0)
    @bytes.truncate(@position(end))
  } else {
    @bytes.grow_by(missing, 0)
  }

  @outline.grow_to(end)
  @outline.add_object(address, header.link_count())
  @roles = proof_only(@roles + roles_in(header))
  proof if (old self).is_valid() and @roles.size <= nowhere {
    size_facts(old self)
    prove @bytes == with_links + first_bytes + repeated_byte(0, missing)
    prefix_has_words(with_links, @bytes)
    prefix_has_words(with_header, @bytes)
    prefix_has_words(old @bytes, @bytes)
    prove every at in address + 1..address + 1 + header.link_count() { @word(at) == nowhere }

    object_was_added(old self, self, header)
  }

  address
}

// Notes a sample of the link at this address, and the visit to its target. All of that goes in
// words that the visit reads anyway.
pub fn Memory.record_sample(edit self, at: Int) {
  spec was = (old self).link_at(at)
  claim if (old self).is_valid() and (old self).is_link(at) and not was.is_empty() {
    @is_valid()
      and @has_objects_of(old self)
      and @roles == old @roles
      and @link_at(at) == was.sampled()
      and every other in 0..@roles.size {
        other == at or not @is_link(other) or @word(other) == (old self).word(other)
      }
  }

  proof link_facts(self, at)
  link = @link(at)
  @set_link(at, link.sampled())
  @mark_visited(link.target())
}

pub fn link_address(object: Address, field: Int) -> Int { Int(object) + 1 + field }

// Where an object's own bytes begin, in words.
pub fn bytes_address(object: Address, header: Header) -> Int {
  link_address(object, header.link_count())
}
