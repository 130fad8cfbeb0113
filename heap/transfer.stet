// What claims say that a collection should leave in memory, word by word. None of this is compiled.

part proofs/transfer, proofs/outcome

import ./graph { Graph }
import ./proofs/masks
import ./runs { Run }
import ./words { Address, Memory, nowhere }

// A heap, and its survivors in their new order.
pub spec data Transfer { heap: Graph, survivors: List<Int> }

pub spec fn Transfer.is_valid(self) -> Bool {
  opaque

  claim if result { @heap.memory.is_valid() }

  @heap.memory.is_valid() and @heap.has_survivors(@survivors)
}

// The addresses of all the words of some objects, or of some runs.
spec fn words_of(heap: Graph, objects: [Int]) -> [Int] {
  objects.flat_map(object => range_list(object, object + heap.memory.size_of(object)))
}

pub spec fn words_in(list: [Run]) -> [Int] {
  list.flat_map(run => range_list(run.from, run.from + run.size))
}

pub spec fn all_words(lists: [List<Run>]) -> [Int] { lists.flat_map(list => words_in(list)) }

// Where each word of the new layout comes from.
pub spec fn Transfer.sources(self) -> [Int] {
  opaque

  words_of(@heap, @survivors)
}

pub spec fn Transfer.size(self) -> Int { @sources().size }

// Where a word goes, or `nowhere` if it doesn't survive.
pub spec fn Transfer.new_address(self, at: Int) -> Address {
  opaque

  if @sources().find(at) is some(found) and found < nowhere { Address(found) } else { nowhere }
}

// The survivors lie end to end, so this is where one of them starts.
pub spec fn Transfer.start_of(self, index: Int) -> Int {
  opaque

  if index <= 0 or index > @survivors.size { return 0 }
  @start_of(index - 1) + @heap.memory.size_of(@survivors[index - 1])
}

// A word of the new layout. A header loses the mark of a visit, a link is aged and leads to its
// target's new address, and an object's own bytes are as they were.
pub spec fn Transfer.new_word(self, at: Int) -> u64 {
  opaque

  source = @sources().get(at) else return 0
  (header, link) = (@heap.memory.header_at(source), @heap.memory.link_at(source))
  if @heap.memory.is_object(source) and header.is_visited() { return header.without_flags().bits }
  if not @heap.memory.is_link(source) { return @heap.memory.word(source) }
  link.aged(if link.is_empty() { nowhere } else { @new_address(link.target()) }).bits
}

// The bytes of the new layout.
pub spec fn Transfer.image(self) -> [u8] {
  opaque

  claim result.size == 8 * @size()

  range_list(0, 8 * @size()).map(position => u8(byte_of(@new_word(position / 8), position % 8)))
}

// The bytes that some words of the old layout had.
pub spec fn Transfer.old_bytes(self, from: Int, size: Size) -> [u8] {
  start = @heap.memory.start + 8 * from
  if 0 <= start and start + 8 * size <= @heap.memory.bytes.size {
    @heap.memory.bytes[start..start + 8 * size]
  } else {
    []
  }
}

// Whether a word of the new layout is a header or a link, by the old outline.
pub spec fn Transfer.is_outlined(self, at: Int) -> Bool {
  0 <= at < @size() and @heap.memory.outline.has(@sources()[at])
}

pub spec fn Transfer.new_roles(self) -> [words.Role] {
  @sources().map(source => @heap.memory.roles.get(source) else :bytes)
}

// The memory holds the new layout, and nothing else.
pub spec fn Transfer.is_done_in(self, memory: Memory) -> Bool {
  memory.start % 8 == 0
    and memory.bytes.size == memory.start + 8 * @size()
    and memory.bytes[memory.start..] == @image()
    and memory.roles == @new_roles()
    and every at: Int { memory.outline.has(at) == @is_outlined(at) }
}
