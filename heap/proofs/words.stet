// What follows from a memory's being valid, and why each change keeps it so.

part of words

pub proof fn size_facts(memory: Memory) {
  claim if memory.is_valid() {
    memory.start % 8 == 0
      and memory.bytes.size == memory.start + 8 * memory.roles.size
      and memory.roles.size <= nowhere
      and memory.is_boundary(0)
  }
}

pub proof fn object_facts(memory: Memory, object: Int) {
  claim if memory.is_valid() and memory.is_object(object) {
    memory.is_laid_out(object) and object + memory.size_of(object) <= memory.roles.size <= nowhere
  }
}

pub proof fn link_facts(memory: Memory, at: Int) {
  claim if memory.is_valid() and memory.is_link(at) {
    memory.can_lead_to(memory.link_at(at).target())
  }
}

pub proof fn field_facts(memory: Memory, object: Int, field: Int) {
  spec at = object + 1 + field
  claim if memory.is_valid() and memory.is_object(object) and 0 <= field < memory.links_of(object) {
    memory.is_link(at) and memory.can_lead_to(memory.link_at(at).target())
  }
}

// An object that starts before a boundary ends by it.
pub proof fn ends_by(memory: Memory, object: Int, boundary: Int) {
  claim if memory.is_valid()
      and memory.is_object(object)
      and memory.is_boundary(boundary)
      and object < boundary {
    object + memory.size_of(object) <= boundary
  }
}

proof fn leaf_is_outlined(memory: Memory, object: Int, size: Int) {
  require memory.is_valid(), memory.is_object(object), size >= 2, memory.outline.has(object + size)
  require every at in object + 1..object + size { not memory.outline.has(at) }
  claim size == memory.size_of(object) and memory.links_of(object) == 0

  field_facts(memory, object, 0)
}

pub proof fn prefix_has_words(shorter: [u8], longer: [u8]) {
  require shorter.size <= longer.size, longer[..shorter.size] == shorter
  claim every position in 0..shorter.size - 7 {
    word_at(longer, position) == word_at(shorter, position)
  }
}

// Two objects have the same bytes if they have the same words of bytes.
pub proof fn same_bytes(a: Memory, from: Int, b: Memory, to: Int) {
  require a.is_valid(), a.is_object(from), b.is_valid(), b.is_object(to)
  require a.links_of(from) == b.links_of(to),
    a.header_at(from).byte_count() == b.header_at(to).byte_count()
  require every offset in 1 + a.links_of(from)..a.size_of(from) {
    b.word(to + offset) == a.word(from + offset)
  }

  claim b.bytes_of(to) == a.bytes_of(from)

  size_facts(a)
  size_facts(b)
  object_facts(a, from)
  first = 1 + a.links_of(from)
  prove every i in 0..a.header_at(from).byte_count() {
    b.bytes[b.start + 8 * (to + first) + i] == a.bytes[a.start + 8 * (from + first) + i]
  } by {
    offset = first + i / 8
    prove b.word(to + offset) == a.word(from + offset)
  }
}

// A memory stays valid if only flags, targets and bytes change.
pub proof fn stays_valid(before: Memory, after: Memory) {
  require before.is_valid(), after.start == before.start, after.bytes.size == before.bytes.size
  require after.roles == before.roles, identical(after.outline, before.outline)
  require every at in 0..before.roles.size {
    if before.is_object(at) {
      after.links_of(at) == before.links_of(at)
        and after.header_at(at).byte_count() == before.header_at(at).byte_count()
    }
  }

  require every at in 0..before.roles.size {
    if before.is_link(at) { before.can_lead_to(after.link_at(at).target()) }
  }

  claim after.is_valid()

  prove every at in 0..after.roles.size {
    if after.is_object(at) { after.is_laid_out(at) }
  }
}

proof fn objects_are_kept(before: Memory, after: Memory) {
  require before.is_valid(), after.is_valid()
  require every at in 0..before.roles.size {
    if before.is_object(at) {
      after.is_object(at)
        and after.links_of(at) == before.links_of(at)
        and after.header_at(at).byte_count() == before.header_at(at).byte_count()
    }
  }

  require every at in 0..before.roles.size {
    if before.roles[at] == :bytes { after.word(at) == before.word(at) }
  }

  claim after.has_objects_of(before)

  prove every object in 0..before.roles.size {
    if before.is_object(object) { after.bytes_of(object) == before.bytes_of(object) }
  } by {
    object_facts(before, object)
    same_bytes(before, object, after, object)
  }
}

proof fn link_was_set(before: Memory, after: Memory, at: Int) {
  require after.differs_only_at(before, at)
  claim if before.is_valid()
      and before.is_link(at)
      and before.can_lead_to(after.link_at(at).target()) {
    after.is_valid() and after.has_objects_of(before)
  } by {
    objects_are_kept(before, after)
  }
}

proof fn header_was_set(before: Memory, after: Memory, at: Int) {
  require after.differs_only_at(before, at), after.header_at(at) == before.header_at(at).visited()
  claim if before.is_valid() and before.is_object(at) {
    after.is_valid() and after.has_objects_of(before)
  } by {
    stays_valid(before, after)
    objects_are_kept(before, after)
  }
}

proof fn object_was_added(before: Memory, after: Memory, header: Header) {
  spec object = before.roles.size

  require before.is_valid(),
    after.roles == before.roles + roles_in(header),
    after.roles.size <= nowhere
  require after.start == before.start, after.bytes.size == after.start + 8 * after.roles.size
  require every at in 0..object { after.word(at) == before.word(at) }
  require after.header_at(object) == header
  require every at in object + 1..object + 1 + header.link_count() { after.word(at) == nowhere }
  require every at: Int {
    after.outline.has(at)
      == (before.outline.has(at) or object <= at <= object + header.link_count())
  }

  claim after.is_valid() and after.has_objects_of(before)

  prove every at in 0..after.roles.size {
    if after.is_object(at) { after.is_laid_out(at) }
  }

  objects_are_kept(before, after)
}
