// Moves objects from old memory to new, once each. Its caller chooses the order.

import ./words { Address, Header, Memory, word_size }

// The links of a copy still hold old addresses, until each is passed to `update_link`.
pub type Copier { pub from: Memory, pub readonly to: Memory, pub readonly copied_objects: Int = 0 }

pub fn Copier.new(take from: Memory) -> Copier {
  var to = Memory {}
  to.bytes.reserve_exact(from.bytes.size)
  Copier { from, to }
}

// Returns the new address of an object, and copies it first if it hasn't been copied.
pub fn Copier.forward(edit self, object: Address) -> Address {
  header = @from.header(object)
  if header.forwarded_to() is some(address) { return address }

  address = Address(@to.size())
  start = Int(object) * word_size
  @to.bytes.extend(@from.bytes[start..start + header.size() * word_size])
  @to.set_header(address, header.without_flags())
  @from.set_header(object, Header.forwarding(address))
  @copied_objects += 1
  address
}

// Points a link in the new memory at the copy of its target, which it returns, and lets its heat
// fade. The link mustn't be empty.
pub fn Copier.update_link(edit self, at: Int) -> ignorable Address {
  link = @to.link(at)
  target = @forward(link.target())
  @to.set_link(at, link.aged(target))
  target
}

pub fn Copier.finish(take self) -> Memory {
  var memory = take @to
  memory.bytes.shrink_to_fit()
  memory
}
