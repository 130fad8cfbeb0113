// Moves objects from old memory to new, once each. Its caller chooses the order.

import ./lines { LineSize, Lines }
import ./words { Address, Header, Memory, nowhere, word_size }

// The links of a copy still hold old addresses, until each is passed to `update_link`.
pub type Copier {
  pub from: Memory,
  pub readonly to: Memory,
  pub readonly copied_objects: Int = 0,

  // What the recorded visits touch, of the objects that have been copied.
  pub readonly lines_before: Lines,
  pub readonly lines_after: Lines,
}

pub fn Copier.new(take from: Memory, line_size: LineSize) -> Copier {
  var to = Memory {}
  to.bytes.reserve_exact(from.bytes.size)
  Copier { from, to, lines_before: Lines.new(line_size), lines_after: Lines.new(line_size) }
}

// Returns the new address of an object, and copies it first if it hasn't been copied.
pub fn Copier.forward(edit self, object: Address) -> Address {
  header = @from.header(object)
  if header.forwarded_to() is some(address) { return address }

  address = Address(@to.size())
  start = Int(object) * word_size
  @to.bytes.extend(@from.bytes[start..start + header.size() * word_size])
  @to.set_header(address, header.without_flags())
  @from.set_header(object, Header.forwarding(address))
  @copied_objects += 1
  @count_lines(object, address, header)
  address
}

// A visit reads the link that it follows and that object's header, and then the header and the
// bytes of the target.
fn Copier.count_lines(edit self, original: Address, moved: Address, header: Header) {
  if header.is_visited() {
    @touch(original, moved, 0, word_size)
    @touch(original, moved, 1 + header.link_count(), header.byte_count())
  }

  for field in 0..header.link_count() {
    at = words.link_address(moved, field)
    link = @to.link(at)
    if not link.is_followed() { continue }
    @touch(original, moved, 0, word_size)
    @touch(original, moved, 1 + field, word_size)

    // A link that was emptied after its visit won't get to `update_link`, which clears the flag.
    if link.is_empty() { @to.set_link(at, link.aged(nowhere)) }
  }
}

// Touches the same bytes of an object at its old address and its new one.
fn Copier.touch(edit self, original: Address, moved: Address, word: Int, bytes: Int) {
  @lines_before.touch(Int(original) + word, bytes)
  @lines_after.touch(Int(moved) + word, bytes)
}

// Points a link in the new memory at the copy of its target, which it returns, and lets its heat
// fade. The link mustn't be empty.
pub fn Copier.update_link(edit self, at: Int) -> ignorable Address {
  link = @to.link(at)
  target = @forward(link.target())
  @to.set_link(at, link.aged(target))
  target
}

// The room that the garbage took stays reserved for new objects, since giving it back would copy
// all the survivors a second time.
pub fn Copier.finish(take self) -> Memory { take @to }
