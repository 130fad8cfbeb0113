// Why a memory that holds the new layout is valid, and has the survivors as they were.

part of transfer

proof fn has_new_words(transfer: Transfer, memory: Memory) {
  require transfer.is_done_in(memory)
  claim every at in 0..transfer.size() { memory.word(at) == transfer.new_word(at) } by {
    image_has_words(transfer, memory.bytes[memory.start..], 0, transfer.size())
  }
}

proof fn survivor_is_laid_out(transfer: Transfer, memory: Memory, index: Int) {
  require transfer.is_valid(), transfer.is_done_in(memory), 0 <= index < transfer.survivors.size

  spec (before, object, start) =
    (transfer.heap.memory, transfer.survivors[index], transfer.start_of(index))
  claim memory.is_object(start)
    and memory.is_laid_out(start)
    and memory.links_of(start) == before.links_of(object)
  claim memory.header_at(start).byte_count() == before.header_at(object).byte_count()
  claim not memory.header_at(start).is_visited()

  has_new_words(transfer, memory)
  survivor_has_words(transfer, index)
  survivor_goes_there(transfer, index)
  words.object_facts(before, object)
  prove memory.links_of(start) == before.links_of(object)
    and memory.size_of(start) == before.size_of(object)
  ends_with_last(transfer)
  if index + 1 < transfer.survivors.size { survivor_goes_there(transfer, index + 1) }
}

// Each object of the new layout is a survivor.
pub proof fn object_is_survivor(transfer: Transfer, memory: Memory, at: Int) {
  require transfer.is_valid(), transfer.is_done_in(memory), memory.is_object(at)
  claim 0 <= transfer.owner(at) < transfer.survivors.size
    and transfer.start_of(transfer.owner(at)) == at

  word_has_owner(transfer, at)
}

pub proof fn outcome_is_valid(transfer: Transfer, memory: Memory) {
  require transfer.is_valid(), transfer.is_done_in(memory)
  claim memory.is_valid()

  never_grows(transfer)
  if transfer.survivors.size > 0 { survivor_is_laid_out(transfer, memory, 0) }
  prove every at in 0..memory.roles.size {
    if memory.is_object(at) { memory.is_laid_out(at) }
  } by {
    object_is_survivor(transfer, memory, at)
    survivor_is_laid_out(transfer, memory, transfer.owner(at))
  }

  prove every at in 0..memory.roles.size {
    if memory.is_link(at) { memory.can_lead_to(memory.link_at(at).target()) }
  } by {
    has_new_words(transfer, memory)
    word_has_owner(transfer, at)
    target_survives(transfer, at)
    unfold transfer.new_word(at)
  }
}

pub proof fn survivor_is_kept(transfer: Transfer, memory: Memory, index: Int) {
  require transfer.is_valid(), transfer.is_done_in(memory), 0 <= index < transfer.survivors.size

  spec (before, object, start) =
    (transfer.heap.memory, transfer.survivors[index], transfer.start_of(index))
  claim transfer.new_address(object) == start and memory.is_object(start)
  claim transfer.start_of(index + 1) == start + memory.size_of(start)
  claim memory.links_of(start) == before.links_of(object)
    and memory.bytes_of(start) == before.bytes_of(object)
  claim every field in 0..before.links_of(object) {
    (link, was) = (memory.link_at(start + 1 + field), before.link_at(object + 1 + field))
    link.is_empty() == was.is_empty()
      and link.heat() == was.heat() / 2
      and (was.is_empty() or link.target() == transfer.new_address(was.target()))
  } by {
    link_is_kept(transfer, memory, index, field)
  }

  has_new_words(transfer, memory)
  outcome_is_valid(transfer, memory)
  survivor_has_words(transfer, index)
  survivor_goes_there(transfer, index)
  words.object_facts(before, object)
  prove every offset in 1 + before.links_of(object)..before.size_of(object) {
    memory.word(start + offset) == before.word(object + offset)
  } by {
    prove transfer.sources()[start + offset] == object + offset
      and before.roles[object + offset] == :bytes
  }

  words.same_bytes(before, object, memory, start)
}

proof fn link_is_kept(transfer: Transfer, memory: Memory, index: Int, field: Int) {
  require transfer.is_valid(), transfer.is_done_in(memory), 0 <= index < transfer.survivors.size

  spec (before, object, at) =
    (transfer.heap.memory, transfer.survivors[index], transfer.start_of(index) + 1 + field)

  require 0 <= field < before.links_of(object)

  spec (link, was) = (memory.link_at(at), before.link_at(object + 1 + field))
  claim link.is_empty() == was.is_empty() and link.heat() == was.heat() / 2
  claim was.is_empty() or link.target() == transfer.new_address(was.target())

  has_new_words(transfer, memory)
  survivor_has_words(transfer, index)
  survivor_goes_there(transfer, index)
  words.field_facts(before, object, field)
  prove transfer.sources()[at] == object + 1 + field
  target_survives(transfer, at)
  unfold transfer.new_word(at)
  if not was.is_empty() { survivor_has_source(transfer, was.target()) }
}

pub proof fn starts_rise(transfer: Transfer, earlier: Int, later: Int) {
  require 0 <= earlier <= later < transfer.survivors.size
  decreases later
  claim transfer.start_of(earlier) + (later - earlier) <= transfer.start_of(later)

  if earlier < later { starts_rise(transfer, earlier, later - 1) }
}
