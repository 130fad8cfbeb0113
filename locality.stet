// A heap of linked objects, with a copying collector that samples which links a program follows and
// lays the survivors out along those paths.

pub module

part views, proofs/locality, proofs/collection

import clock
import ./heap/breadth_first
import ./heap/further_roots
import ./heap/grain { Grain }
import ./heap/graph { Graph }
import ./heap/handle_table { Handles }
import ./heap/hot_first
import ./heap/lines
import ./heap/mover
import ./heap/read_ahead { ReadAhead }
import ./heap/runs { Run }
import ./heap/sampler { Sampler }
import ./heap/transfer { Transfer }
import ./heap/words { Address, Header, Memory, nowhere, word_size }

pub type LinkCount = words.LinkCount
pub type ByteCount = words.ByteCount
pub type Heat = words.Heat
pub type SampleInterval = sampler.Interval
pub type LineSize = lines.LineSize
pub type HotThreshold = Int where 1 <= it <= words.max_heat

// Addresses count words of 8 bytes in 32 bits, so a heap can hold just under 32 GiB.
pub const max_capacity: Int = Int(nowhere) * word_size
pub type Capacity = Int where 0 <= it <= max_capacity

pub data Options {
  // On average, one follow in this many is sampled. With 1, they all are.
  sample_interval: SampleInterval = 32,

  // The same seed and the same calls give the same samples.
  seed: Int = 0,

  // A link with at least this much heat is heavily used.
  hot_threshold: HotThreshold = 2,

  // The bytes in a line of memory, for the report. With 4096, it counts pages.
  line_size: LineSize = 64,

  // The most bytes that the objects may take, garbage included.
  capacity: Capacity = max_capacity,
}

// Refers to an object of one heap until that heap's next collection. Using it after that, or with
// another heap, is a panic.
pub type Object { address: Address, stamp: Int }

Object is Equal

// Refers to an object of one heap across collections, until it's released. Using it after that, or
// with another heap, is a panic. It can be copied, compared and used as a key.
pub type Handle = handle_table.Handle

// It's unique because a copy would share its stamp, and so accept Objects that it doesn't have.
// `duplicate` makes one with a stamp of its own.
pub unique type ObjectHeap {
  options: Options,
  memory: Memory,
  sampler: Sampler,
  read_ahead: ReadAhead = ReadAhead.new(),
  handles: Handles,

  // What its current Objects carry. It starts at random, and each collection adds 1.
  stamp: Int,

  // Where the last collection moved each survivor.
  last_transfer: ProofOnly<Transfer>,
}
  claim every pub method except [bytes] { @options == old @options }

  // A released handle never comes back.
  claim every pub method except [bytes] {
    every handle: Handle {
      if (old self).has_released(handle) { @has_released(handle) }
    }
  }

// How a collection arranges the survivors. Breadth first ignores the samples, and is there to
// compare with.
pub type Order = hot_first | breadth_first

// What a collection did.
pub data Report {
  live_objects: Int,
  live_bytes: Int,
  freed_bytes: Int,

  // The heavily used chains are in this many bytes at the front of the heap.
  hot_bytes: Int,

  // The distinct lines that the visits recorded since the last collection touch, where the objects
  // were and where they are now. Both leave out the objects that were freed.
  lines_before: Int,
  lines_after: Int,
}

// A duplicate of a heap, and its counterparts of the Objects and handles that were listed.
pub data Duplicate { heap: ObjectHeap, objects: List<Object>, handles: List<Handle> }

pub data Full { capacity: Int }

Full is Shown {
  fn text(self) -> Text {
    "the object doesn't fit in the heap's capacity of {@capacity} bytes"
  }
}

pub fn ObjectHeap.new(options: Options = Options {}) -> ObjectHeap uses Random {
  claim result.is_valid() and result.used_bytes() == 0 and result.options == options
  claim every object: Object { not result.has(object) }
  claim result.handle_count() == 0 and every handle: Handle { result.referent(handle) is none }

  stamp = draw_stamp()
  ObjectHeap {
    options,
    memory: Memory.new(),
    sampler: Sampler.new(options.sample_interval, options.seed),
    handles: Handles.new(owner: stamp),
    stamp,
    last_transfer: proof_only(
      Transfer { heap: Graph { memory: Memory {}, roots: [] }, survivors: [] }
    ),
  }
}

// `Random.below` wouldn't do, since a test with parameters makes up its answers, and repeats them.
fn draw_stamp() -> Int uses Random { clock.random_id(1 << 62) }

// Makes a separate heap that's the same in every way, and goes on to take the same samples. Neither
// accepts the other's Objects or handles, so list those that you'll need there. It has the unlisted
// handles too, and the strong ones among them keep their objects alive.
pub fn ObjectHeap.duplicate(self, objects: [Object] = [], handles: [Handle] = []) -> Duplicate
    uses Random {
  claim result.heap.is_duplicate_of(self)
  claim result.objects == objects.map(object => result.heap.counterpart(object))
  claim result.handles == handles.map(handle => result.heap.handle_counterpart(handle))

  // It returns only if all that was listed is current.
  claim every object in objects { object.stamp == @stamp }
  claim every handle in handles { @referent(handle) is not none }

  stamp = draw_stamp()
  heap = ObjectHeap {
    options: @options,
    memory: @memory,
    sampler: @sampler,
    read_ahead: @read_ahead,
    handles: @handles.duplicate(owner: stamp),
    stamp,
    last_transfer: @last_transfer,
  }

  Duplicate {
    objects: objects.map(object => heap.object_at(@address(object))),
    handles: handles.map(handle => @handles.counterpart(handle, heap.handles)),
    heap,
  }
}

// The bytes that the objects take, garbage included.
pub fn ObjectHeap.used_bytes(self) -> Size { @memory.size() * word_size }

// Adds an object whose links are empty and whose bytes are zero. It takes 8 bytes for a header and
// 8 for each link, and its own bytes are padded to a multiple of 8.
pub fn ObjectHeap.allocate(edit self, links: LinkCount, bytes: ByteCount) -> Object fails Full {
  claim fails == (old @used_bytes() + 8 + 8 * links + bytes.round_up(8) > @options.capacity)
  claim if fails { identical(self, old self) }
  claim if succeeds and (old self).is_valid() {
    @has_added(old self, result, links, repeated_byte(0, bytes))
  }

  @add_object(Header.new(links, bytes), [])
}

// Adds an object whose links are empty, and which holds a copy of the bytes.
pub fn ObjectHeap.allocate_with(edit self, links: LinkCount, bytes: [u8]) -> Object fails Full {
  require bytes.size <= words.max_bytes
  claim fails == (old @used_bytes() + 8 + 8 * links + bytes.size.round_up(8) > @options.capacity)
  claim if fails { identical(self, old self) }
  claim if succeeds and (old self).is_valid() { @has_added(old self, result, links, bytes) }

  @add_object(Header.new(links, bytes.size), bytes)
}

inline fn ObjectHeap.add_object(edit self, header: Header, first_bytes: [u8]) -> Object fails Full {
  proved require first_bytes.size <= header.byte_count()
  spec bytes = first_bytes + repeated_byte(0, header.byte_count() - first_bytes.size)
  claim if succeeds and (old self).is_valid() {
    @has_added(old self, result, header.link_count(), bytes)
  }

  proof words.size_facts(@memory)
  if @used_bytes() + header.size() * word_size > @options.capacity {
    fail Full { capacity: @options.capacity }
  }

  @read_ahead.note_heap_size(@memory.size())
  object = @object_at(@memory.add_object(header, first_bytes))
  proof if (old self).is_valid() {
    prove every other: Object {
      if (old self).has(other) { @view(other) == (old self).view(other) }
    } by {
      words.object_facts(old @memory, other.address)
    }
  }

  object
}

// The object's own bytes, which can be changed in place.
pub fn ObjectHeap.bytes(self, object: Object) -> edit [u8] {
  header = @header(object)
  start = @memory.position(words.bytes_address(object.address, header))
  @memory.bytes[start..start + header.byte_count()]
}

pub fn ObjectHeap.link_count(self, object: Object) -> LinkCount {
  claim result == @view(object).links.size

  @header(object).link_count()
}

// How far the object is from the start of the heap, in bytes.
pub fn ObjectHeap.offset(self, object: Object) -> Int {
  claim result == 8 * object.address

  Int(@address(object)) * word_size
}

// The bytes that the object takes, with its header, links and padding.
pub fn ObjectHeap.size_of(self, object: Object) -> Int {
  claim result == 8 * @memory.size_of(object.address)
  claim if @is_valid() and @has(object) {
    result == 8 + 8 * @view(object).links.size + (@view(object).bytes.size + 7) / 8 * 8
  }

  @header(object).size() * word_size
}

// Returns what a link leads to, or none if it's empty, and now and then takes a sample, which
// heats the link and records the visit.
pub inline fn ObjectHeap.follow(edit self, object: Object, field: Int) -> Object? {
  claim result == (old self).peek(object, field)
  claim never allocates

  // Every object keeps its bytes and its links, and only this link's heat can change.
  claim if (old self).is_valid() and (old self).has(object) {
    was = (old self).view(object)
    heat = @view(object).heats[field]
    @has_changed(old self, object, View { ..was, heats: was.heats.with_item_at(field, heat) })
      and (heat == was.heats[field] or heat == was.heats[field] + 1)
      and if result is some(target) { @has(target) }
  }

  at = @link_address(object, field)
  proof words.field_facts(@memory, object.address, field)
  link = @memory.link(at)
  if link.is_empty() { return none }
  if @sampler.is_due() {
    @memory.record_sample(at)
    @read_ahead.note_sample(object.address, link.target())
  }

  @read_ahead.note_follow(@memory, object.address, link.target())
  proof one_link_changed(old self, self, object, field)
  @object_at(link.target())
}

// Like `follow`, but never takes a sample. Use it for work that shouldn't shape the layout, such as
// an export.
pub inline fn ObjectHeap.peek(self, object: Object, field: Int) -> Object? {
  claim 0 <= field < @view(object).links.size and result == @view(object).links[field]
  claim if @is_valid() and @has(object) and result is some(target) { @has(target) }

  link = @memory.link(@link_address(object, field))
  if link.is_empty() { return none }
  @read_ahead.load_chain(@memory, object.address, link.target())
  @object_at(link.target())
}

// A link's samples, which each collection halves.
pub fn ObjectHeap.heat(self, object: Object, field: Int) -> Heat {
  claim @view(object).heats.get(field) == result

  @memory.link(@link_address(object, field)).heat()
}

// Points a link at an object, or empties it. A link that changes starts again with no heat, since
// its samples were about the old target.
pub fn ObjectHeap.set_link(edit self, object: Object, field: Int, target: Object?) {
  claim if (old self).is_valid()
      and (old self).has(object)
      and (target is not some(child) or (old self).has(child)) {
    was = (old self).view(object)
    heat = if was.links[field] == target { was.heats[field] } else { 0 }
    @has_changed(old self, object, View {
      bytes: was.bytes,
      links: was.links.with_item_at(field, target),
      heats: was.heats.with_item_at(field, heat),
    })
  }

  address = if target is some(child) { @address(child) } else { nowhere }
  at = @link_address(object, field)
  proof words.field_facts(@memory, object.address, field)
  link = @memory.link(at)
  if link.target() != address { @memory.set_link(at, link.redirected(address)) }
  proof one_link_changed(old self, self, object, field)
}

// Gives each of two links the target and the heat that the other had. They may be in one object or
// in two, and either may be empty. It takes no sample, and leaves the recorded visits where they
// were made.
pub fn ObjectHeap.swap_links(
  edit self,
  object: Object,
  field: Int,
  other: Object,
  other_field: Int,
) {
  claim if (old self).is_valid() and (old self).has(object) and (old self).has(other) {
    @has_swapped(old self, object, field, other, other_field)
  }

  // The sampler and the stamp are left alone, and it takes no room.
  claim identical(self, ObjectHeap { ..old self, memory: @memory })
  claim @used_bytes() == (old self).used_bytes()
  claim never allocates

  // It returns only if both Objects are current, and have those fields.
  claim object.stamp == @stamp and 0 <= field < (old self).view(object).links.size
  claim other.stamp == @stamp and 0 <= other_field < (old self).view(other).links.size

  (at, other_at) = (@link_address(object, field), @link_address(other, other_field))
  proof {
    words.field_facts(@memory, object.address, field)
    words.field_facts(@memory, other.address, other_field)
  }

  @memory.swap_links(at, other_at)
  proof if (old self).is_valid() and (old self).has(object) and (old self).has(other) {
    links_were_swapped(old self, self, object, field, other, other_field)
  }
}

// Makes a handle that keeps the object alive, with all that it leads to, until it's released.
pub fn ObjectHeap.strong_handle(edit self, object: Object) -> Handle {
  claim @has_added_handle(old self, result, :strong(object))
  claim if (old self).is_valid() and (old self).has(object) { @is_valid() }

  @handles.add(:strong(@address(object)))
}

// Makes a handle that keeps nothing alive, and becomes empty at the collection that frees the
// object.
pub fn ObjectHeap.weak_handle(edit self, object: Object) -> Handle {
  claim @has_added_handle(old self, result, :weak(object))
  claim if (old self).is_valid() and (old self).has(object) { @is_valid() }

  @handles.add(:weak(@address(object)))
}

// Returns a current Object for a handle's object, or none if the handle is empty. It takes no
// sample.
pub fn ObjectHeap.object_of(self, handle: Handle) -> Object? {
  claim @referent(handle) is some(referent) and result == referent.object()
  claim if @is_valid() and result is some(object) { @has(object) }

  match @handles.target(handle) {
    :strong(address) | :weak(address) => @object_at(address)
    :empty => none
  }
}

// Ends a handle, and so every copy of it.
pub fn ObjectHeap.release(edit self, handle: Handle) {
  claim (old self).referent(handle) is not none and @has_released(handle)
  claim @has_set(old self, handle, none) and @handle_count() == (old self).handle_count() - 1
  claim if (old self).is_valid() { @is_valid() }

  @handles.release(handle)
}

// The weak handles that are empty and haven't been released, in the order in which they were made.
pub fn ObjectHeap.empty_handles(self) -> List<Handle> {
  claim every handle: Handle { result.has(handle) == (@referent(handle) == :empty) }
  claim result.strictly_sorted((a, b) => a.is_older_than(b))

  @handles.empty_ones()
}

// The number of handles that haven't been released, empty ones included.
pub fn ObjectHeap.handle_count(self) -> Size { @handles.count() }

// Keeps what the roots and the strong handles can reach, and frees the rest. Each root is changed
// to refer to its object's new place, and every other Object goes out of date.
//
// The strong handles count as further roots, oldest first, apart from those whose objects the roots
// or an older strong handle lead to.
pub fn ObjectHeap.collect(
  edit self,
  edit roots: [Object],
  order: Order = :hot_first,
) -> ignorable Report {
  claim if (old self).is_valid() and every root in old roots { (old self).has(root) } {
    @is_collection_of(old self, old roots, roots, order)
  }

  // No earlier Object is accepted any more.
  claim @stamp == old @stamp + 1
  claim result.live_bytes == @used_bytes()
    and result.freed_bytes == (old self).used_bytes() - @used_bytes()

  @collect_with(edit roots, order, Grain.for_heap(@memory.size()))
}

// Tests call this with a fine grain.
internal fn ObjectHeap.collect_with(
  edit self,
  edit roots: [Object],
  order: Order,
  grain: Grain,
) -> Report {
  claim if (old self).is_valid() and every root in old roots { (old self).has(root) } {
    @is_collection_of(old self, old roots, roots, order)
  }

  claim @stamp == old @stamp + 1 and @handles.has_handles_of(old @handles)
  claim result.live_bytes == @used_bytes()
    and result.freed_bytes == (old self).used_bytes() - @used_bytes()

  // An outdated or foreign root has to be refused before anything moves.
  var addresses = roots.map(root => @address(root))
  held = @handles.strong_objects()
  further_roots.add(@memory, edit addresses, held)
  size_before = @used_bytes()
  spec is_sound = @can_collect(roots)
  spec heap = Graph { memory: @memory, roots: addresses }
  proof if is_sound { roots_are_chosen(self, roots, held, heap) }

  var hot_size = 0
  plan: List<List<Run>> = match order {
    :hot_first => {
      lists = hot_first.plan(@memory, addresses, @options.hot_threshold, grain)
      hot_size = lists[0].sum(run => Int(run.size))
      lists
    }
    :breadth_first => [breadth_first.plan(@memory, addresses, grain)]
  }

  job: ProofOnly<Transfer> = proof_only(Transfer { heap, survivors: runs.all_objects(heap, plan) })
  proof if is_sound { held_ones_survive(self, roots, job) }
  @handles.empty_freed(plan, @memory.size(), job)
  proof if is_sound { handle_table.the_rest_survive(old @handles, @handles, job) }
  (tally, table) =
    mover.carry_out(edit @memory, edit addresses, plan, @options.line_size, grain, job)
  @handles.forward(table, job)
  @stamp += 1
  @last_transfer = job
  for index, address in addresses[..roots.size] { roots[index] = @object_at(address) }
  proof if is_sound { collection_is_right(old self, self, old roots, roots, order) }
  Report {
    live_objects: tally.objects,
    live_bytes: @used_bytes(),
    freed_bytes: size_before - @used_bytes(),
    hot_bytes: hot_size * word_size,
    lines_before: tally.lines_before,
    lines_after: tally.lines_after,
  }
}

fn ObjectHeap.object_at(self, address: Address) -> Object { Object { address, stamp: @stamp } }

fn ObjectHeap.address(self, object: Object) -> Address {
  claim object.stamp == @stamp

  if object.stamp != @stamp {
    panic("the Object is from another heap, or from before a collection")
  }

  object.address
}

fn ObjectHeap.header(self, object: Object) -> Header { @memory.header(@address(object)) }

fn ObjectHeap.link_address(self, object: Object, field: Int) -> Int {
  if not 0 <= field < @link_count(object) { panic("the object has no such link") }
  words.link_address(object.address, field)
}
