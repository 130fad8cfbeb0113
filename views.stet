// The terms in which the heap's claims are written. None of this is compiled.

part of locality

// All that a program can read of one object, apart from where it is.
pub spec data View { bytes: List<u8>, links: List<Object?>, heats: List<Int> }

// A new heap is valid, and every call keeps it so if it's given objects that it has.
pub spec fn ObjectHeap.is_valid(self) -> Bool { @memory.is_valid() }

// It has each Object that it has returned since its last collection.
pub spec fn ObjectHeap.has(self, object: Object) -> Bool {
  object.stamp == @stamp and @memory.is_object(object.address)
}

pub spec fn ObjectHeap.view(self, object: Object) -> View {
  fields = range_list(0, @memory.links_of(object.address))
  View {
    bytes: @memory.bytes_of(object.address),
    links: fields.map(field => @target_of(@memory.link_at(object.address + 1 + field))),
    heats: fields.map(field => Int(@memory.link_at(object.address + 1 + field).heat())),
  }
}

spec fn ObjectHeap.target_of(self, link: words.Link) -> Object? {
  if link.is_empty() { none } else { Object { address: link.target(), stamp: @stamp } }
}

// It's as it was before, apart from one new object with these bytes and so many empty links.
pub spec fn ObjectHeap.has_added(
  self,
  before: ObjectHeap,
  object: Object,
  links: Int,
  bytes: [u8],
) -> Bool {
  added = @view(object)
  @is_valid()
    and not before.has(object)
    and added.bytes == bytes
    and added.links.size == links
    and (every field in 0..links { added.links[field] is none and added.heats[field] == 0 })
    and @used_bytes() == before.used_bytes() + 8 + 8 * links + (bytes.size + 7) / 8 * 8
    and (every other: Object { @has(other) == (before.has(other) or other == object) })
    and every other: Object {
      if before.has(other) { @view(other) == before.view(other) }
    }
}

// It's as it was before, except that one object now has this view.
pub spec fn ObjectHeap.has_changed(self, before: ObjectHeap, object: Object, view: View) -> Bool {
  @is_valid()
    and @view(object) == view
    and (every other: Object { @has(other) == before.has(other) })
    and every other: Object {
      if before.has(other) and other != object { @view(other) == before.view(other) }
    }
}

// `bytes` lends a place, and so can't have claims. This says what it shows, and `overwrite` in
// proofs/locality.stet says what a write there does.
pub proof fn bytes_are_in_view(heap: ObjectHeap, object: Object) {
  claim if heap.is_valid() and heap.has(object) { heap.bytes(object) == heap.view(object).bytes }

  words.size_facts(heap.memory)
  words.object_facts(heap.memory, object.address)
}
