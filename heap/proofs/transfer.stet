// How the words of a new layout belong to its objects.

part of transfer

proof fn span_has_words(heap: Graph, start: Int, end: Int) {
  require start == end or runs.is_live_span(heap, start, end)
  decreases end - start
  claim words_of(heap, runs.objects_between(heap, start, end)) == range_list(start, end)

  if start < end {
    next = start + heap.memory.size_of(start)
    runs.one_object(heap, start)
    runs.spans_join(heap, start, next, end)
    span_has_words(heap, next, end)
  }
}

proof fn runs_have_words(heap: Graph, list: [Run]) {
  require runs.are_live(heap, list)
  decreases list.size
  claim words_of(heap, runs.objects_in(heap, list)) == words_in(list)

  if list.last() is some(last) {
    earlier = list[..list.size - 1]
    runs_have_words(heap, earlier)
    span_has_words(heap, last.from, last.from + last.size)
  }
}

proof fn lists_have_words(heap: Graph, lists: [List<Run>]) {
  require runs.are_all_live(heap, lists)
  decreases lists.size
  claim words_of(heap, runs.all_objects(heap, lists)) == all_words(lists)

  if lists.last() is some(last) {
    earlier = lists[..lists.size - 1]
    lists_have_words(heap, earlier)
    runs_have_words(heap, last)
  }
}

pub proof fn plan_has_sources(transfer: Transfer, plan: [List<Run>]) {
  require runs.are_all_live(transfer.heap, plan),
    transfer.survivors == runs.all_objects(transfer.heap, plan)
  claim transfer.sources() == all_words(plan)

  lists_have_words(transfer.heap, plan)
}

proof fn start_counts_words(transfer: Transfer, index: Int) {
  require 0 <= index <= transfer.survivors.size
  decreases index
  claim transfer.start_of(index) == words_of(transfer.heap, transfer.survivors[..index]).size

  if index > 0 { start_counts_words(transfer, index - 1) }
}

pub proof fn ends_with_last(transfer: Transfer) {
  claim transfer.size() == transfer.start_of(transfer.survivors.size) and transfer.start_of(0) == 0

  start_counts_words(transfer, transfer.survivors.size)
}

// A survivor's words stay together.
pub proof fn survivor_has_words(transfer: Transfer, index: Int) {
  require 0 <= index < transfer.survivors.size

  spec (object, start) = (transfer.survivors[index], transfer.start_of(index))
  spec end = start + transfer.heap.memory.size_of(object)
  claim 0 <= start and end <= transfer.size() and transfer.start_of(index + 1) == end
  claim every at in start..end { transfer.sources()[at] == object + at - start }

  (heap, all) = (transfer.heap, transfer.survivors)
  start_counts_words(transfer, index)
  unfold transfer.sources()
  prove all == all[..index] + [object] + all[index + 1..]
}

// Which of the first few survivors a word of the new layout belongs to.
spec fn Transfer.owner_among(self, count: Int, at: Int) -> Int {
  decreases count
  claim if count > 0 and @start_of(0) <= at < @start_of(count) {
    0 <= result < count and @start_of(result) <= at < @start_of(result + 1)
  }

  if count <= 1 or at >= @start_of(count - 1) { count - 1 } else { @owner_among(count - 1, at) }
}

pub spec fn Transfer.owner(self, at: Int) -> Int {
  opaque

  @owner_among(@survivors.size, at)
}

pub proof fn word_has_owner(transfer: Transfer, at: Int) {
  require transfer.is_valid(), 0 <= at < transfer.size()

  spec (memory, index) = (transfer.heap.memory, transfer.owner(at))
  spec offset = at - transfer.start_of(index)
  claim 0 <= index < transfer.survivors.size
  claim 0 <= offset < memory.size_of(transfer.survivors[index])
    and memory.is_object(transfer.survivors[index])
  claim transfer.sources()[at] == transfer.survivors[index] + offset
  claim 0 <= transfer.sources()[at] < memory.roles.size
  claim memory.roles[transfer.sources()[at]]
    == words.role_in(memory.header_at(transfer.survivors[index]), offset)

  survivor_has_words(transfer, index)
}

// No word is copied twice.
pub proof fn sources_differ(transfer: Transfer, at: Int, other: Int) {
  require transfer.is_valid(), 0 <= at < transfer.size(), 0 <= other < transfer.size()
  claim at == other or transfer.sources()[at] != transfer.sources()[other]

  word_has_owner(transfer, at)
  word_has_owner(transfer, other)
  (one, another) =
    (transfer.survivors[transfer.owner(at)], transfer.survivors[transfer.owner(other)])
  words.ends_by(transfer.heap.memory, one, another)
  words.ends_by(transfer.heap.memory, another, one)
}

pub proof fn never_grows(transfer: Transfer) {
  require transfer.is_valid()
  claim transfer.size() <= transfer.heap.memory.roles.size <= nowhere

  sources = transfer.sources()

  prove every at in 0..sources.size {
    every other in 0..at { sources[at] != sources[other] }
  } by {
    sources_differ(transfer, at, other)
  }

  pigeonhole_in_range(sources, source => source, 0, transfer.heap.memory.roles.size)
}

pub proof fn source_goes_there(transfer: Transfer, at: Int) {
  require transfer.is_valid(), 0 <= at < transfer.size()
  claim transfer.new_address(transfer.sources()[at]) == at and at < nowhere

  never_grows(transfer)
  source = transfer.sources()[at]
  if transfer.sources().find(source) is some(found) { sources_differ(transfer, at, found) }
}

pub proof fn survivor_goes_there(transfer: Transfer, index: Int) {
  require transfer.is_valid(), 0 <= index < transfer.survivors.size

  spec (object, start) = (transfer.survivors[index], transfer.start_of(index))
  claim transfer.new_address(object) == start and 0 <= start < transfer.size() and start < nowhere
  claim transfer.sources()[start] == object and transfer.heap.memory.is_object(object)

  survivor_has_words(transfer, index)
  source_goes_there(transfer, start)
}

// A link that survives leads to a survivor.
pub proof fn target_survives(transfer: Transfer, at: Int) {
  require transfer.is_valid(),
    0 <= at < transfer.size(),
    transfer.heap.memory.is_link(transfer.sources()[at])

  spec target = transfer.heap.memory.link_at(transfer.sources()[at]).target()
  claim target == nowhere or transfer.survivors.has(target)

  word_has_owner(transfer, at)
  unfold transfer.is_valid()
}

pub proof fn survivor_has_source(transfer: Transfer, object: Int) {
  require transfer.is_valid(), transfer.survivors.has(object)

  spec start = transfer.new_address(object)
  claim start < transfer.size() and start < nowhere and transfer.sources()[start] == object
  claim transfer.heap.memory.is_object(object)

  if transfer.survivors.find(object) is some(index) { survivor_goes_there(transfer, index) }
}

// Some bytes are those of the image just if they have its words.
pub proof fn image_has_words(transfer: Transfer, bytes: [u8], start: Int, size: Int) {
  require 0 <= start, 0 <= size, start + size <= transfer.size(), bytes.size == 8 * size

  spec part = transfer.image()[8 * start..8 * (start + size)]
  spec has_words = every at in 0..size {
    words.word_at(bytes, 8 * at) == transfer.new_word(start + at)
  }

  claim if has_words { bytes == part } by {
    prove every position in 0..bytes.size { bytes[position] == part[position] } by {
      loaded_word_has_bytes(bytes, position / 8 * 8)
    }
  }

  claim if bytes == part { has_words } by {
    prove every at in 0..size {
      words.word_at(bytes, 8 * at) == transfer.new_word(start + at)
    } by {
      prove every k in 0..8 {
        byte_of(bytes.load_le64(8 * at), k) == byte_of(transfer.new_word(start + at), k)
      } by {
        image_has_byte(transfer, 8 * (start + at) + k)
      }
    }
  }
}

proof fn image_has_byte(transfer: Transfer, position: Int) {
  require 0 <= position < 8 * transfer.size()
  claim transfer.image()[position] == byte_of(transfer.new_word(position / 8), position % 8)
}
