// Starts loading what a program is about to read. It never changes an answer.
//
// A collection puts each object's likeliest child directly after it, so a link that leads far away
// usually leads to the start of a chain. Loading the chain all at once takes hardly longer than
// loading its first object. Where the objects are still scattered, trails do that job instead. Each
// way is wasted on other programs, so the samples turn it on and off.

import ./trails { Trails }
import ./words { Address, Memory, nowhere }

// A link that goes forward by fewer words than this is a step along a chain.
const max_step = 32

// How far ahead a chain is loaded, in words, and the words in a line of the processor's cache.
const chain_size = 96
const cache_line = 8

// A heap of fewer words than this mostly stays in the cache.
const min_heap_size = 1 << 19

// Tells whether more than three in four of the recent samples were of some kind.
data Score { points: Int where 0 <= it <= 64 = 0 }

fn Score.note(edit self, is_of_kind: Bool) {
  @points = (@points + if is_of_kind { 1 } else { -3 }).clamp(0, 64)
}

fn Score.is_high(self) -> Bool { @points >= 32 }

pub type ReadAhead {
  // The samples that were steps, and those that went on from the last follow's target.
  steps: Score = Score {},
  walks: Score = Score {},
  last_target: Address = nowhere,

  // This is none until the heap is large enough to gain from reading ahead.
  trails: Trails? = none,
}

pub fn ReadAhead.new() -> ReadAhead { ReadAhead {} }

pub inline fn ReadAhead.note_heap_size(edit self, size: Size) {
  if size >= min_heap_size and @trails is none { @trails = Trails.new() }
}

// This comes before the same follow's `note_follow`.
pub fn ReadAhead.note_sample(edit self, from: Address, to: Address) {
  if @trails is none { return }
  @steps.note(is_step(from, to))
  @walks.note(from == @last_target)
}

pub inline fn ReadAhead.note_follow(edit self, memory: Memory, from: Address, to: Address) {
  if @steps.is_high() {
    @load_chain(memory, from, to)
  } else if @walks.is_high() and edit @trails is some(recent) {
    recent.note(memory, to, is_new_walk: from != @last_target)
  }

  @last_target = to
}

pub inline fn ReadAhead.load_chain(self, memory: Memory, from: Address, to: Address) {
  if not @steps.is_high() { return }
  if is_step(from, to) {
    memory.prefetch(Int(to) + chain_size)
  } else {
    for word in 0..chain_size by cache_line { memory.prefetch(Int(to) + word) }
  }
}

fn is_step(from: Address, to: Address) -> Bool { to -% from < max_step }
