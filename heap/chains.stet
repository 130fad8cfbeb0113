// Divides the front into chains, and puts them in order.
//
// A chain goes from an object to its hottest child, and on to that one's. The chains are found
// depth first, by way of hot links and hottest ones. A cold link mustn't take the target of a hot
// one, so a chain that would do so stops short, and waits until that target is placed.

import ./graph { Graph }
import ./marks { Marks }
import ./rank { RankedLink }
import ./waiting { Ending, Waiting }
import ./words { Address, Heat, Link, Memory }

// Returns the first object of each chain. Each is to be placed in turn, with its hottest child and
// so on, until one is already placed.
pub fn find_heads(
  memory: Memory,
  hot_objects: [Address],
  hot_threshold: Heat,
  heap: ProofOnly<Graph>,
) -> List<Address> {
  spec is_sound = identical(heap.memory, memory) and heap.are_live(hot_objects)
  claim if is_sound { heap.are_live(result) }

  targets = HotTargets.new(memory, hot_objects, hot_threshold)
  stack = find_starts(memory, hot_objects, targets).reversed()
  var tracer = Tracer { targets, seen: Marks.new(memory.size()), stack }
  var heads = List<Address>(), postponed = Waiting.new(), chain = List<Address>()
  while tracer.stack.pop() is some(head) {
    invariant if is_sound {
      heap.are_live(tracer.stack) and heap.are_live(heads) and every object: Int {
        if postponed.has_head(object) { heap.is_live(object) }
      }
    }

    if not tracer.seen.add(head) { continue }
    last = tracer.trace(memory, head, edit chain, heap)
    target = last.target()
    if last.is_empty() or (tracer.seen.contains(target) and not postponed.has(target)) {
      heads.push(head)
    } else {
      postponed.add(chain, Ending { target, would_cut: tracer.targets.would_cut(last) })
    }
  }

  heads + postponed.heads()
}

// The stack has the objects where further chains may begin.
type Tracer {
  targets: HotTargets,
  seen: Marks,
  stack: List<Address>,
  ranked: List<RankedLink> = [],
}

// Fills `chain` with the objects of one chain, and returns the last one's hottest link.
inline fn Tracer.trace(
  edit self,
  memory: Memory,
  head: Address,
  edit chain: List<Address>,
  heap: ProofOnly<Graph>,
) -> Link {
  spec is_sound =
    identical(heap.memory, memory) and heap.is_live(head) and heap.are_live(old @stack)
  claim chain.first() == head and if is_sound { heap.are_live(@stack) }

  chain.clear()
  var object = head
  loop {
    invariant (chain.first() else object) == head
    invariant if is_sound { heap.is_live(object) and heap.are_live(@stack) }

    chain.push(object)
    if count_hot_links(memory, object, @targets.hot_threshold) > 1 {
      @push_branches(memory, object, heap)
    }

    hottest = rank.hottest_link(memory, object)
    if hottest.is_empty() or not @targets.can_follow(hottest) or not @seen.add(hottest.target()) {
      return hottest
    }

    object = hottest.target()
  }
}

// Pushes the targets of an object's hot links but the hottest, and leaves the next hottest on top.
fn Tracer.push_branches(edit self, memory: Memory, object: Address, heap: ProofOnly<Graph>) {
  spec is_sound =
    identical(heap.memory, memory) and heap.is_live(object) and heap.are_live(old @stack)
  claim if is_sound { heap.are_live(@stack) }

  rank.rank_links(memory, object, edit @ranked)
  proof if is_sound {
    rank.ranking_has_children(heap, object, rank.addresses(@ranked))
  }

  for link in reverse @ranked[1..] {
    if link.heat() < @targets.hot_threshold { continue }
    child = memory.link(link.address()).target()
    @targets.meet(child)
    memory.prefetch(child)
    @stack.push(child)
  }
}

inline fn count_hot_links(memory: Memory, object: Address, hot_threshold: Heat) -> Int {
  var count = 0
  for field in 0..memory.header(object).link_count() {
    if memory.link(words.link_address(object, field)).heat() >= hot_threshold { count += 1 }
  }

  count
}

// The objects that hot links lead to.
type HotTargets {
  hot_threshold: Heat,

  // Those of links that are their objects' hottest. Each is in the middle of a hot chain.
  chained: Marks,

  // Those that a cold link may not take.
  reserved: Marks,
}

fn HotTargets.new(memory: Memory, hot_objects: [Address], hot_threshold: Heat) -> HotTargets {
  var chained = Marks.new(memory.size()), reserved = Marks.new(memory.size())
  for object in hot_objects {
    chained.add(rank.hottest_link(memory, object).target())
    for field in 0..memory.header(object).link_count() {
      link = memory.link(words.link_address(object, field))
      if link.heat() >= hot_threshold { reserved.add(link.target()) }
    }
  }

  HotTargets { hot_threshold, chained, reserved }
}

fn HotTargets.can_follow(self, hottest: Link) -> Bool {
  hottest.heat() >= @hot_threshold or not @reserved.contains(hottest.target())
}

fn HotTargets.would_cut(self, link: Link) -> Bool {
  link.heat() < @hot_threshold and @chained.contains(link.target())
}

// The search has come to a hot link that isn't its object's hottest. From here on, a cold link that
// gets to the target first is on a nearby branch, as when a series links to its latest episode too.
fn HotTargets.meet(edit self, target: Address) {
  if not @chained.contains(target) { _ = @reserved.remove(target) }
}

// Keeps the hot objects that no other leads to, in their order. To start anywhere else, such as
// where an index leads, would tear the rest of a chain from what leads to it. Of those that only
// lead to each other, it keeps the first that isn't in the middle of a hot chain, or else the
// first.
fn find_starts(memory: Memory, hot_objects: [Address], targets: HotTargets) -> List<Address> {
  claim every start in result { hot_objects.has(start) }

  var candidates = List<Int>(), forward = Reach.new(memory)
  for at, object in hot_objects {
    if targets.chained.contains(object) { continue }
    if forward.add(memory, object, targets) { candidates.push(at) }
  }

  for at, object in hot_objects {
    if forward.seen.contains(object) { continue }
    if forward.add(memory, object, targets) { candidates.push(at) }
  }

  var starts = List<Int>(), backward = Reach.new(memory)
  for at in reverse candidates {
    if backward.add(memory, hot_objects[at], targets) { starts.push(at) }
  }

  starts.sort_by_int(at => at)
  starts.map(at => hot_objects[at])
}

// What some objects lead to in the front.
type Reach { seen: Marks, stack: List<Address> }

fn Reach.new(memory: Memory) -> Reach { Reach { seen: Marks.new(memory.size()), stack: [] } }

// Adds an object, and returns false if an earlier one leads to it.
inline fn Reach.add(edit self, memory: Memory, object: Address, targets: HotTargets) -> Bool {
  // An object is searched from only when another comes after it, which spares the last search.
  while @stack.pop() is some(parent) {
    var is_hot = false
    for field in 0..memory.header(parent).link_count() {
      link = memory.link(words.link_address(parent, field))
      if link.heat() < targets.hot_threshold { continue }
      is_hot = true
      @meet(memory, link.target())
    }

    if is_hot { continue }
    hottest = rank.hottest_link(memory, parent)
    if not hottest.is_empty() and targets.can_follow(hottest) { @meet(memory, hottest.target()) }
  }

  if not @seen.add(object) { return false }
  @stack.push(object)
  true
}

inline fn Reach.meet(edit self, memory: Memory, child: Address) {
  if memory.outline.may_have_links(child) and @seen.add(child) {
    memory.prefetch(child)
    @stack.push(child)
  }
}
