// What claims mean by a valid memory, and by the objects in it. None of this is compiled.

part of words

pub type Role = header | link | bytes

// The eight bytes from a position on, or 0 if some are missing.
pub spec fn word_at(bytes: [u8], position: Int) -> u64 {
  if 0 <= position and position + 8 <= bytes.size { bytes.load_le64(position) } else { 0 }
}

pub spec fn Memory.word(self, at: Int) -> u64 { word_at(@bytes, @start + 8 * at) }
pub spec fn Memory.header_at(self, at: Int) -> Header { Header { bits: @word(at) } }
pub spec fn Memory.link_at(self, at: Int) -> Link { Link { bits: @word(at) } }

pub spec fn Memory.is_object(self, at: Int) -> Bool {
  0 <= at < @roles.size and @roles[at] == :header
}

pub spec fn Memory.is_link(self, at: Int) -> Bool { 0 <= at < @roles.size and @roles[at] == :link }
pub spec fn Memory.is_boundary(self, at: Int) -> Bool { at == @roles.size or @is_object(at) }
pub spec fn Memory.can_lead_to(self, at: Int) -> Bool { at == nowhere or @is_object(at) }

// An object's number of links, its size in words, and its own bytes.
pub spec fn Memory.links_of(self, object: Int) -> Int { @header_at(object).link_count() }
pub spec fn Memory.size_of(self, object: Int) -> Int { @header_at(object).size() }

pub spec fn Memory.bytes_of(self, object: Int) -> [u8] {
  start = @start + 8 * (object + 1 + @links_of(object))
  end = start + @header_at(object).byte_count()
  if 0 <= start and end <= @bytes.size { @bytes[start..end] } else { [] }
}

// The role of the word that's this far into an object.
pub spec fn role_in(header: Header, offset: Int) -> Role {
  if offset == 0 { :header } else if offset <= header.link_count() { :link } else { :bytes }
}

pub spec fn roles_in(header: Header) -> [Role] {
  claim result.size == header.size()
  claim every offset in 0..result.size { result[offset] == role_in(header, offset) }

  range_list(0, header.size()).map(offset => role_in(header, offset))
}

// The words from an object's start on have the roles that its header gives them, and then comes
// another object or the end.
pub spec fn Memory.is_laid_out(self, object: Int) -> Bool {
  0 <= object
    and @is_boundary(object + @size_of(object))
    and every at in object..object + @size_of(object) {
      @roles[at] == role_in(@header_at(object), at - object)
    }
}

// The objects lie end to end, each link is empty or leads to one, and the outline is true.
pub spec fn Memory.is_valid(self) -> Bool {
  opaque

  @start % 8 == 0
    and @bytes.size == @start + 8 * @roles.size
    and @roles.size <= nowhere
    and @is_boundary(0)
    and (every at in 0..@roles.size {
      if @is_object(at) { @is_laid_out(at) }
    })
    and (every at in 0..@roles.size {
      if @is_link(at) { @can_lead_to(@link_at(at).target()) }
    })
    and every at: Int { @outline.has(at) == (@is_object(at) or @is_link(at)) }
}

// Each object that there was before is still there, with as many links and the same bytes.
pub spec fn Memory.has_objects_of(self, before: Memory) -> Bool {
  every object in 0..before.roles.size {
    if before.is_object(object) {
      @is_object(object)
        and @links_of(object) == before.links_of(object)
        and @bytes_of(object) == before.bytes_of(object)
    }
  }
}

pub spec fn Memory.differs_only_at(self, before: Memory, at: Int) -> Bool {
  @start == before.start
    and @bytes.size == before.bytes.size
    and @roles == before.roles
    and identical(@outline, before.outline)
    and every other in 0..@roles.size { other == at or @word(other) == before.word(other) }
}
