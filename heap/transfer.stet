// What claims say that a collection should leave in memory, word by word. None of this is compiled.

part proofs/transfer

import ./graph { Graph }
import ./runs { Run }
import ./words { Address, Memory, nowhere }

// A heap, and its survivors in their new order.
pub spec data Transfer { heap: Graph, survivors: List<Int> }

pub spec fn Transfer.is_valid(self) -> Bool {
  opaque

  claim if result { @heap.memory.is_valid() }

  @heap.memory.is_valid() and @heap.has_survivors(@survivors)
}

// The addresses of all the words of some objects, or of some runs.
spec fn words_of(heap: Graph, objects: [Int]) -> [Int] {
  objects.flat_map(object => range_list(object, object + heap.memory.size_of(object)))
}

pub spec fn words_in(list: [Run]) -> [Int] {
  list.flat_map(run => range_list(run.from, run.from + run.size))
}

pub spec fn all_words(lists: [List<Run>]) -> [Int] { lists.flat_map(list => words_in(list)) }

// Where each word of the new layout comes from.
pub spec fn Transfer.sources(self) -> [Int] {
  opaque

  words_of(@heap, @survivors)
}

pub spec fn Transfer.size(self) -> Int { @sources().size }

// Where a word goes, or `nowhere` if it doesn't survive.
pub spec fn Transfer.new_address(self, at: Int) -> Address {
  opaque

  if @sources().find(at) is some(found) and found < nowhere { Address(found) } else { nowhere }
}

// The survivors lie end to end, so this is where one of them starts.
pub spec fn Transfer.start_of(self, index: Int) -> Int {
  opaque

  if index <= 0 or index > @survivors.size { return 0 }
  @start_of(index - 1) + @heap.memory.size_of(@survivors[index - 1])
}
