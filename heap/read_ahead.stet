// Starts loading what a program is about to read. It never changes an answer.
//
// A collection puts each object's likeliest child directly after it, so a link that leads far away
// usually leads to the start of a chain. Loading the chain all at once takes hardly longer than
// loading its first object. That's wasted on a program that doesn't follow chains, so the samples
// turn it on and off.

import ./words { Address, Memory }

// A link that goes forward by fewer words than this is a step along a chain.
const max_step = 32

// How far ahead a chain is loaded, in words, and the words in a line of the processor's cache.
const chain_size = 96
const cache_line = 8

// A heap of fewer words than this stays in the cache.
const min_heap_size = 1 << 17

// The score rises if more than three samples in four are steps.
const max_score = 64
const jump_penalty = 3

pub type ReadAhead { score: Int where 0 <= it <= max_score }

pub fn ReadAhead.new() -> ReadAhead { ReadAhead { score: 0 } }

pub fn ReadAhead.note_sample(edit self, memory: Memory, from: Address, to: Address) {
  @score = if is_step(from, to) and memory.size() >= min_heap_size {
    min(@score + 1, max_score)
  } else {
    max(@score - jump_penalty, 0)
  }
}

pub inline fn ReadAhead.load(self, memory: Memory, from: Address, to: Address) {
  if @score < max_score / 2 { return }
  if is_step(from, to) {
    memory.prefetch(Int(to) + chain_size)
  } else {
    for word in 0..chain_size by cache_line { memory.prefetch(Int(to) + word) }
  }
}

fn is_step(from: Address, to: Address) -> Bool { to -% from < max_step }
