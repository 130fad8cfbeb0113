// The terms in which the heap's claims are written. None of this is compiled.

part of locality

// All that a program can read of one object, apart from where it is.
pub spec data View { bytes: List<u8>, links: List<Object?>, heats: List<Int> }

// A new heap is valid, and every call keeps it so if it's given objects that it has.
pub spec fn ObjectHeap.is_valid(self) -> Bool { @memory.is_valid() }

// It has each Object that it has returned since its last collection.
pub spec fn ObjectHeap.has(self, object: Object) -> Bool {
  object.stamp == @stamp and @memory.is_object(object.address)
}

pub spec fn ObjectHeap.view(self, object: Object) -> View {
  fields = range_list(0, @memory.links_of(object.address))
  View {
    bytes: @memory.bytes_of(object.address),
    links: fields.map(field => @target_of(@memory.link_at(object.address + 1 + field))),
    heats: fields.map(field => Int(@memory.link_at(object.address + 1 + field).heat())),
  }
}

spec fn ObjectHeap.target_of(self, link: words.Link) -> Object? {
  if link.is_empty() { none } else { Object { address: link.target(), stamp: @stamp } }
}

// It's as it was before, apart from one new object with these bytes and so many empty links.
pub spec fn ObjectHeap.has_added(
  self,
  before: ObjectHeap,
  object: Object,
  links: Int,
  bytes: [u8],
) -> Bool {
  added = @view(object)
  @is_valid()
    and not before.has(object)
    and added.bytes == bytes
    and added.links.size == links
    and (every field in 0..links { added.links[field] is none and added.heats[field] == 0 })
    and @used_bytes() == before.used_bytes() + 8 + 8 * links + (bytes.size + 7) / 8 * 8
    and (every other: Object { @has(other) == (before.has(other) or other == object) })
    and every other: Object {
      if before.has(other) { @view(other) == before.view(other) }
    }
}

// It's as it was before, except that one object now has this view.
pub spec fn ObjectHeap.has_changed(self, before: ObjectHeap, object: Object, view: View) -> Bool {
  @is_valid()
    and @view(object) == view
    and (every other: Object { @has(other) == before.has(other) })
    and every other: Object {
      if before.has(other) and other != object { @view(other) == before.view(other) }
    }
}

// `bytes` lends a place, and so can't have claims. This says what it shows, and `overwrite` in
// proofs/locality.stet says what a write there does.
pub proof fn bytes_are_in_view(heap: ObjectHeap, object: Object) {
  claim if heap.is_valid() and heap.has(object) { heap.bytes(object) == heap.view(object).bytes }
}

// Whether just this many links lead from a root to the object. Heat and samples play no part.
pub spec fn ObjectHeap.leads_to(self, roots: [Object], object: Object, steps: Int) -> Bool {
  decreases steps

  if steps <= 0 { return roots.has(object) }
  any parent: Object {
    @leads_to(roots, parent, steps - 1) and @view(parent).links.has(object)
  }
}

pub spec fn ObjectHeap.reaches(self, roots: [Object], object: Object) -> Bool {
  any steps: graph.Steps { @leads_to(roots, object, steps.count) }
}

pub proof fn path_reaches(heap: ObjectHeap, roots: [Object], object: Object, steps: Int) {
  require heap.leads_to(roots, object, steps)
  claim heap.reaches(roots, object)
}

// No link dangles.
pub proof fn has_children(heap: ObjectHeap, object: Object, field: Int) {
  require heap.is_valid(), heap.has(object), 0 <= field < heap.view(object).links.size
  claim if heap.view(object).links[field] is some(child) { heap.has(child) }

  words.field_facts(heap.memory, object.address, field)
}

// What an Object from just before the last collection has become, if it survived.
pub spec fn ObjectHeap.moved(self, object: Object) -> Object {
  Object { address: @last_transfer.new_address(object.address), stamp: @stamp }
}

// Each object that the roots reached has the same bytes, and the same links with half their heat.
pub spec fn ObjectHeap.keeps_values(self, before: ObjectHeap, roots: [Object]) -> Bool {
  every object: Object {
    if before.reaches(roots, object) {
      was = before.view(object)
      @has(@moved(object))
        and @view(@moved(object)) == View {
          bytes: was.bytes,
          links: was.links.map(link => if link is some(child) {
            some(@moved(child))
          } else {
            none
          }),
          heats: was.heats.map(heat => heat / 2),
        }
    }
  }
}

// No two of them have been merged. None was split either, since each has one `moved`.
pub spec fn ObjectHeap.keeps_sharing(self, before: ObjectHeap, roots: [Object]) -> Bool {
  every one: Object {
    every other: Object {
      if before.reaches(roots, one) and before.reaches(roots, other) and one != other {
        @moved(one) != @moved(other)
      }
    }
  }
}

// It has no object but those.
pub spec fn ObjectHeap.keeps_nothing_else(self, before: ObjectHeap, roots: [Object]) -> Bool {
  every object: Object {
    if @has(object) {
      any was: Object { before.reaches(roots, was) and @moved(was) == object }
    }
  }
}

// Whether a field has the most heat of those that aren't empty, and is the first of any that tie.
pub spec fn View.is_hottest(self, field: Int) -> Bool {
  @heats.size == @links.size
    and 0 <= field < @links.size
    and @links[field] is not none
    and every other in 0..@links.size {
      @links[other] is none
        or @heats[other] < @heats[field]
        or (@heats[other] == @heats[field] and field <= other)
    }
}

// Each one's hottest child lies directly after it, or else was already placed.
pub spec fn ObjectHeap.has_hottest_next(self, before: ObjectHeap, roots: [Object]) -> Bool {
  every object: Object {
    was = before.view(object)
    every field in 0..was.links.size {
      if before.reaches(roots, object)
          and was.is_hottest(field)
          and was.links[field] is some(child) {
        (start, child_start) = (@moved(object).address, @moved(child).address)
        child_start == start + @memory.size_of(start) or child_start <= start
      }
    }
  }
}

// The spec's rules for a collection, from the heap and the roots as they were to how they are now.
pub spec fn ObjectHeap.is_collection_of(
  self,
  before: ObjectHeap,
  old_roots: [Object],
  roots: [Object],
  order: Order,
) -> Bool {
  @is_valid()
    and roots == old_roots.map(root => @moved(root))
    and @keeps_values(before, old_roots)
    and @keeps_sharing(before, old_roots)
    and @keeps_nothing_else(before, old_roots)
    and (order != :hot_first or @has_hottest_next(before, old_roots))
}
