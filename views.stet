// The terms in which the heap's claims are written. None of this is compiled.

part of locality

// All that a program can read of one object, apart from where it is.
pub spec data View { bytes: List<u8>, links: List<Object?>, heats: List<Int> }

// A new heap is valid, and every call keeps it so if it's given objects that it has.
pub spec fn ObjectHeap.is_valid(self) -> Bool { @memory.is_valid() and @handles.are_in(@memory) }

// It has each Object that it has returned since its last collection.
pub spec fn ObjectHeap.has(self, object: Object) -> Bool {
  object.stamp == @stamp and @memory.is_object(object.address)
}

pub spec fn ObjectHeap.view(self, object: Object) -> View {
  fields = range_list(0, @memory.links_of(object.address))
  View {
    bytes: @memory.bytes_of(object.address),
    links: fields.map(field => @target_of(@memory.link_at(object.address + 1 + field))),
    heats: fields.map(field => Int(@memory.link_at(object.address + 1 + field).heat())),
  }
}

spec fn ObjectHeap.target_of(self, link: words.Link) -> Object? {
  if link.is_empty() { none } else { Object { address: link.target(), stamp: @stamp } }
}

pub spec type Referent = strong(Object) | weak(Object) | empty

// What a handle refers to, or none if it's released or foreign.
pub spec fn ObjectHeap.referent(self, handle: Handle) -> Referent? {
  match try @handles.find(handle) {
    :strong(address) => Referent.strong(@object_at(address))
    :weak(address) => Referent.weak(@object_at(address))
    :empty => Referent.empty
  }
}

pub spec fn Referent.object(self) -> Object? {
  match self {
    :strong(object) | :weak(object) => object
    :empty => none
  }
}

// Whether it has ever given out the handle, which may since have been released.
pub spec fn ObjectHeap.has_made(self, handle: Handle) -> Bool { @handles.has_made(handle) }

pub spec fn ObjectHeap.has_released(self, handle: Handle) -> Bool {
  @has_made(handle) and @referent(handle) is none
}

pub spec fn ObjectHeap.has_same_handles(self, before: ObjectHeap) -> Bool {
  @handle_count() == before.handle_count()
    and every handle: Handle { @referent(handle) == before.referent(handle) }
}

// It's as it was before, except for what one handle refers to.
pub spec fn ObjectHeap.has_set(
  self,
  before: ObjectHeap,
  handle: Handle,
  referent: Referent?,
) -> Bool {
  identical(self, ObjectHeap { ..before, handles: @handles })
    and @referent(handle) == referent
    and every other: Handle {
      other == handle or @referent(other) == before.referent(other)
    }
}

// It's as it was before, apart from one handle that's newer than every other it has made.
pub spec fn ObjectHeap.has_added_handle(
  self,
  before: ObjectHeap,
  handle: Handle,
  referent: Referent,
) -> Bool {
  @has_set(before, handle, referent)
    and @handle_count() == before.handle_count() + 1
    and @has_made(handle)
    and every other: Handle {
      if before.has_made(other) { other.is_older_than(handle) }
    }
}

// It's as it was before, apart from one new object with these bytes and so many empty links.
pub spec fn ObjectHeap.has_added(
  self,
  before: ObjectHeap,
  object: Object,
  links: Int,
  bytes: [u8],
) -> Bool {
  added = @view(object)
  @is_valid()
    and @has_same_handles(before)
    and not before.has(object)
    and added.bytes == bytes
    and added.links.size == links
    and (every field in 0..links { added.links[field] is none and added.heats[field] == 0 })
    and @used_bytes() == before.used_bytes() + 8 + 8 * links + (bytes.size + 7) / 8 * 8
    and (every other: Object { @has(other) == (before.has(other) or other == object) })
    and every other: Object {
      if before.has(other) { @view(other) == before.view(other) }
    }
}

// It's as it was before, except that one object now has this view.
pub spec fn ObjectHeap.has_changed(self, before: ObjectHeap, object: Object, view: View) -> Bool {
  @is_valid()
    and @has_same_handles(before)
    and @view(object) == view
    and (every other: Object { @has(other) == before.has(other) })
    and every other: Object {
      if before.has(other) and other != object { @view(other) == before.view(other) }
    }
}

// Whether one of its links has the target and the heat that a link of another view has.
pub spec fn View.has_link_of(self, field: Int, other: View, other_field: Int) -> Bool {
  @links.get(field) == other.links.get(other_field)
    and @heats.get(field) == other.heats.get(other_field)
}

// It's as it was before, except that each of two links has the other's target and heat.
pub spec fn ObjectHeap.has_swapped(
  self,
  before: ObjectHeap,
  object: Object,
  field: Int,
  other: Object,
  other_field: Int,
) -> Bool {
  @is_valid()
    and @has_same_handles(before)
    and @view(object).has_link_of(field, before.view(other), other_field)
    and @view(other).has_link_of(other_field, before.view(object), field)
    and (every one: Object { @has(one) == before.has(one) })
    and every one: Object {
      (was, now) = (before.view(one), @view(one))
      if before.has(one) {
        now.bytes == was.bytes
          and now.links.size == was.links.size
          and every kept in 0..was.links.size {
            (one == object and kept == field)
              or (one == other and kept == other_field)
              or now.has_link_of(kept, was, kept)
          }
      }
    }
}

// `bytes` lends a place, and so can't have claims. This says what it shows, and `overwrite` in
// proofs/locality.stet says what a write there does.
pub proof fn bytes_are_in_view(heap: ObjectHeap, object: Object) {
  claim if heap.is_valid() and heap.has(object) { heap.bytes(object) == heap.view(object).bytes }
}

// Whether the object is a root, or an unreleased strong handle refers to it.
pub spec fn ObjectHeap.is_held(self, roots: [Object], object: Object) -> Bool {
  roots.has(object) or any handle: Handle { @referent(handle) == :strong(object) }
}

// Whether just this many links lead to the object from one that's held. Heat, samples and weak
// handles play no part.
pub spec fn ObjectHeap.leads_to(self, roots: [Object], object: Object, steps: Int) -> Bool {
  decreases steps

  if steps <= 0 { return @is_held(roots, object) }
  any parent: Object {
    @leads_to(roots, parent, steps - 1) and @view(parent).links.has(object)
  }
}

pub spec fn ObjectHeap.reaches(self, roots: [Object], object: Object) -> Bool {
  any steps: graph.Steps { @leads_to(roots, object, steps.count) }
}

pub proof fn path_reaches(heap: ObjectHeap, roots: [Object], object: Object, steps: Int) {
  require heap.leads_to(roots, object, steps)
  claim heap.reaches(roots, object)
}

// No link dangles.
pub proof fn has_children(heap: ObjectHeap, object: Object, field: Int) {
  require heap.is_valid(), heap.has(object), 0 <= field < heap.view(object).links.size
  claim if heap.view(object).links[field] is some(child) { heap.has(child) }

  words.field_facts(heap.memory, object.address, field)
}

// What an Object from just before the last collection has become, if it survived.
pub spec fn ObjectHeap.moved(self, object: Object) -> Object {
  Object { address: @last_transfer.new_address(object.address), stamp: @stamp }
}

// Each object that was reached has the same bytes, and the same links with half their heat.
pub spec fn ObjectHeap.keeps_values(self, before: ObjectHeap, roots: [Object]) -> Bool {
  every object: Object {
    if before.reaches(roots, object) {
      was = before.view(object)
      @has(@moved(object))
        and @view(@moved(object)) == View {
          bytes: was.bytes,
          links: was.links.map(link => if link is some(child) {
            some(@moved(child))
          } else {
            none
          }),
          heats: was.heats.map(heat => heat / 2),
        }
    }
  }
}

// No two of them have been merged. None was split either, since each has one `moved`.
pub spec fn ObjectHeap.keeps_sharing(self, before: ObjectHeap, roots: [Object]) -> Bool {
  every one: Object {
    every other: Object {
      if before.reaches(roots, one) and before.reaches(roots, other) and one != other {
        @moved(one) != @moved(other)
      }
    }
  }
}

// It has no object but those.
pub spec fn ObjectHeap.keeps_nothing_else(self, before: ObjectHeap, roots: [Object]) -> Bool {
  every object: Object {
    if @has(object) {
      any was: Object { before.reaches(roots, was) and @moved(was) == object }
    }
  }
}

// Each handle has moved with its object. A weak one is empty just if that object wasn't reached.
pub spec fn ObjectHeap.keeps_handles(self, before: ObjectHeap, roots: [Object]) -> Bool {
  @handle_count() == before.handle_count() and every handle: Handle {
    @referent(handle) == match before.referent(handle) {
      some(:strong(object)) => some(Referent.strong(@moved(object)))
      some(:weak(object)) if before.reaches(roots, object) => some(Referent.weak(@moved(object)))
      some(:weak(_) | :empty) => some(Referent.empty)
      none => none
    }
  }
}

// Whether a field has the most heat of those that aren't empty, and is the first of any that tie.
pub spec fn View.is_hottest(self, field: Int) -> Bool {
  @heats.size == @links.size
    and 0 <= field < @links.size
    and @links[field] is not none
    and every other in 0..@links.size {
      @links[other] is none
        or @heats[other] < @heats[field]
        or (@heats[other] == @heats[field] and field <= other)
    }
}

// Each one's hottest child lies directly after it, or else was already placed.
pub spec fn ObjectHeap.has_hottest_next(self, before: ObjectHeap, roots: [Object]) -> Bool {
  every object: Object {
    was = before.view(object)
    every field in 0..was.links.size {
      if before.reaches(roots, object)
          and was.is_hottest(field)
          and was.links[field] is some(child) {
        (start, child_start) = (@moved(object).address, @moved(child).address)
        child_start == start + @memory.size_of(start) or child_start <= start
      }
    }
  }
}

// The spec's rules for a collection, from the heap and the roots as they were to how they are now.
pub spec fn ObjectHeap.is_collection_of(
  self,
  before: ObjectHeap,
  old_roots: [Object],
  roots: [Object],
  order: Order,
) -> Bool {
  @is_valid()
    and roots == old_roots.map(root => @moved(root))
    and @keeps_values(before, old_roots)
    and @keeps_sharing(before, old_roots)
    and @keeps_nothing_else(before, old_roots)
    and @keeps_handles(before, old_roots)
    and (order != :hot_first or @has_hottest_next(before, old_roots))
}

// What a duplicate calls one of the original's Objects, or one of its handles.
pub spec fn ObjectHeap.counterpart(self, object: Object) -> Object { @object_at(object.address) }

pub spec fn ObjectHeap.handle_counterpart(self, handle: Handle) -> Handle {
  @handles.adopted(handle)
}

// Its memory, which holds the heat and the recorded visits too, and its sampler are the original's.
// It has the same number of handles, and each refers to the counterpart of the original's object.
pub spec fn ObjectHeap.is_duplicate_of(self, original: ObjectHeap) -> Bool {
  @options == original.options
    and identical(@memory, original.memory)
    and identical(@sampler, original.sampler)
    and @is_valid() == original.is_valid()
    and @handle_count() == original.handle_count()
    and every handle: Handle {
      now = @referent(@handle_counterpart(handle))
      match original.referent(handle) {
        some(:strong(object)) => now == :strong(@counterpart(object))
        some(:weak(object)) => now == :weak(@counterpart(object))
        some(:empty) => now == :empty
        none => now is none or not original.has_made(handle)
      }
    }
}
