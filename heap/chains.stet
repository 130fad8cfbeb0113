// Divides the front into chains, and puts them in order. A chain goes from an object to its hottest
// child, and on to that one's. README.md gives the order in four steps:
//
// 1. A depth-first search finds the chains. That's `Tracer`, and starts.stet says where it starts.
// 2. A cold link ends its chain rather than take a hot link's target. That's onward.stet, and
//    `Tracer.push_branches` makes the exception for a target that the search has met.
// 3. A chain that ends so waits until that target is placed. `find_heads` decides which chains
//    wait, and `Waiting.heads` in waiting.stet puts them in order.
// 4. A ring goes with just one chain, which `Waiting.taker_of` chooses.

import ./graph { Graph }
import ./marks { Marks }
import ./onward { HotTargets }
import ./rank
import ./starts
import ./waiting { Ending, Waiting }
import ./words { Address, Heat, Link, Memory }

// Returns the first object of each chain. Each is to be placed in turn, with its hottest child and
// so on, until one is already placed.
pub fn find_heads(
  memory: Memory,
  hot_objects: [Address],
  hot_threshold: Heat,
  heap: ProofOnly<Graph>,
) -> List<Address> {
  spec is_sound = identical(heap.memory, memory) and heap.are_live(hot_objects)
  claim if is_sound { heap.are_live(result) }

  targets = HotTargets.new(memory, hot_objects, hot_threshold)
  stack = starts.find(memory, hot_objects, hot_threshold, targets).reversed()
  HotTargets { all, chained } = take targets
  var tracer = Tracer { hot_threshold, reserved: all, seen: Marks.new(memory.size()), stack }
  var heads = List<Address>(), postponed = Waiting.new(), chain = List<Address>()
  while tracer.stack.pop() is some(head) {
    invariant if is_sound {
      heap.are_live(tracer.stack) and heap.are_live(heads) and every object: Int {
        if postponed.has_head(object) { heap.is_live(object) }
      }
    }

    if not tracer.seen.add(head) { continue }
    last = rank.hottest_link(memory, tracer.trace(memory, head, chained, edit chain, heap))
    target = last.target()
    if last.is_empty() or (tracer.seen.contains(target) and not postponed.has(target)) {
      heads.push(head)
    } else {
      would_cut = not last.is_hot(hot_threshold) and chained.contains(target)
      postponed.add(chain, Ending { target, would_cut })
    }
  }

  heads + postponed.heads()
}

type Tracer {
  hot_threshold: Heat,

  // What a cold link may not take. It starts as every hot link's target, and shrinks.
  reserved: Marks,
  seen: Marks,

  // The objects where further chains may begin.
  stack: List<Address>,
  links: List<Link> = [],
}

// Fills `chain` with the objects of one chain, and returns the last.
inline fn Tracer.trace(
  edit self,
  memory: Memory,
  head: Address,
  chained: Marks,
  edit chain: List<Address>,
  heap: ProofOnly<Graph>,
) -> Address {
  spec is_sound =
    identical(heap.memory, memory) and heap.is_live(head) and heap.are_live(old @stack)
  claim chain.first() == head and if is_sound { heap.are_live(@stack) }

  chain.clear()
  var object = head
  loop {
    invariant (chain.first() else object) == head
    invariant if is_sound { heap.is_live(object) and heap.are_live(@stack) }

    chain.push(object)
    onward.find_links(memory, object, @hot_threshold, @reserved, edit @links)
    if @links.size > 1 { @push_branches(memory, chained, heap) }
    hottest = @links.first() else return object
    prove if is_sound { heap.is_live(hottest.target()) }
    if not @seen.add(hottest.target()) { return object }
    object = hottest.target()
  }
}

// Ranks `links`, and pushes the targets of all but the hottest, with the next hottest on top.
fn Tracer.push_branches(edit self, memory: Memory, chained: Marks, heap: ProofOnly<Graph>) {
  spec is_sound = heap.are_live(old @stack)
    and every link in old @links { heap.is_live(link.target()) }
  claim if is_sound {
    heap.are_live(@stack) and every link in @links { heap.is_live(link.target()) }
  }

  rank.sort(edit @links)
  for link in reverse @links[1..] {
    // From here on, a cold link that gets to this child first is on a nearby branch, as when a
    // series links to its latest episode too. So it may take it, unless that would cut a hot chain.
    child = link.target()
    if not chained.contains(child) { _ = @reserved.remove(child) }
    memory.prefetch(child)
    @stack.push(child)
  }
}
