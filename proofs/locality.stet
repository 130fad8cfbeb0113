// Carries facts about a memory's words over to the views of its objects.

part of locality

proof fn same_links(before: ObjectHeap, after: ObjectHeap, object: Object) {
  spec (was, now, at) = (before.memory, after.memory, object.address)

  require after.stamp == before.stamp, now.links_of(at) == was.links_of(at)
  require every link in at + 1..at + 1 + was.links_of(at) { now.word(link) == was.word(link) }

  claim after.view(object) == View { ..before.view(object), bytes: now.bytes_of(at) }
}

proof fn one_link_changed(before: ObjectHeap, after: ObjectHeap, object: Object, field: Int) {
  spec at = object.address + 1 + field
  spec link = after.memory.link_at(at)
  spec was = before.view(object)
  claim if before.is_valid()
      and after.is_valid()
      and before.has(object)
      and 0 <= field < was.links.size
      and after.stamp == before.stamp
      and identical(after.handles, before.handles)
      and after.memory.roles == before.memory.roles
      and after.memory.has_objects_of(before.memory)
      and every other in 0..before.memory.roles.size {
        other == at
          or not before.memory.is_link(other)
          or after.memory.word(other) == before.memory.word(other)
      } {
    after.has_changed(before, object, View {
      bytes: was.bytes,
      links: was.links.with_item_at(field, after.target_of(link)),
      heats: was.heats.with_item_at(field, link.heat()),
    })
  } by {
    prove every other: Object {
      if before.has(other) and other != object { after.view(other) == before.view(other) }
    } by {
      words.object_facts(before.memory, other.address)
      words.ends_by(before.memory, object.address, other.address)
      same_links(before, after, other)
    }

    prove every other in 0..was.links.size {
      other == field
        or after.memory.word(object.address + 1 + other)
          == before.memory.word(object.address + 1 + other)
    } by {
      words.field_facts(before.memory, object.address, other)
    }
  }
}

proof fn links_were_swapped(
  before: ObjectHeap,
  after: ObjectHeap,
  object: Object,
  field: Int,
  other: Object,
  other_field: Int,
) {
  spec (was, now) = (before.memory, after.memory)
  spec (at, other_at) = (object.address + 1 + field, other.address + 1 + other_field)

  require before.is_valid(), before.has(object), before.has(other)
  require 0 <= field < was.links_of(object.address), 0 <= other_field < was.links_of(other.address)
  require after.stamp == before.stamp, identical(after.handles, before.handles)
  require now.is_valid(), now.roles == was.roles, now.has_objects_of(was)
  require now.link_at(at) == was.link_at(at).swapped_for(was.link_at(other_at))
  require now.link_at(other_at) == was.link_at(other_at).swapped_for(was.link_at(at))
  require every word in 0..was.roles.size {
    word == at or word == other_at or now.word(word) == was.word(word)
  }

  claim after.has_swapped(before, object, field, other, other_field)

  // No two fields share a word.
  prove every one: Object {
    if before.has(one) {
      every kept in 0..was.links_of(one.address) {
        (one == object and kept == field)
          or (one == other and kept == other_field)
          or now.word(one.address + 1 + kept) == was.word(one.address + 1 + kept)
      }
    }
  } by {
    words.object_facts(was, one.address)
    words.ends_by(was, one.address, object.address)
    words.ends_by(was, object.address, one.address)

    // The same goes for the other link's object.
    words.ends_by(was, one.address, other.address)
    words.ends_by(was, other.address, one.address)
  }
}

// Stands for any write to what `bytes` lends. Nothing calls it.
internal fn ObjectHeap.overwrite(edit self, object: Object, bytes: [u8]) {
  claim if (old self).is_valid() and (old self).has(object) {
    @has_changed(old self, object, View { ..(old self).view(object), bytes })
  }

  @bytes(object).copy_from(bytes)
  proof if (old self).is_valid() and (old self).has(object) {
    bytes_were_written(old self, self, object)
  }
}

proof fn bytes_were_written(before: ObjectHeap, after: ObjectHeap, object: Object) {
  spec (was, now, at) = (before.memory, after.memory, object.address)

  require before.is_valid(), before.has(object), after.stamp == before.stamp
  require identical(after.handles, before.handles)
  require now.start == was.start, now.bytes.size == was.bytes.size, now.roles == was.roles
  require identical(now.outline, was.outline)
  require every word in 0..was.roles.size {
    at + was.links_of(at) < word < at + was.size_of(at) or now.word(word) == was.word(word)
  }

  claim now.header_at(at) == was.header_at(at)
  claim after.has_changed(before, object, View { ..before.view(object), bytes: now.bytes_of(at) })

  words.object_facts(was, at)

  words.stays_valid(was, now)
  same_links(before, after, object)
  prove every other: Object {
    if before.has(other) and other != object { after.view(other) == before.view(other) }
  } by {
    words.object_facts(was, other.address)
    words.ends_by(was, at, other.address)
    words.same_bytes(was, other.address, now, other.address)
  }
}
