// Finds where the search for the front's chains starts, in step 1 of its order in README.md. To
// start anywhere else, such as where an index leads, would tear the rest of a chain from what leads
// to it.

import ./marks { Marks }
import ./onward { HotTargets }
import ./words { Address, Heat, Link, Memory }

// Keeps the hot objects that no other leads to, in their order. Where a group of them lead to each
// other, and nothing else leads to them, it keeps the first that isn't in the middle of a hot
// chain, or else the first.
pub fn find(
  memory: Memory,
  hot_objects: [Address],
  hot_threshold: Heat,
  targets: HotTargets,
) -> List<Address> {
  claim every start in result { hot_objects.has(start) }

  // An object is a candidate if no earlier candidate leads to it. Of such a group, that's just the
  // first to be tried, so those in the middle of a hot chain wait for a second pass.
  var candidates = List<Int>(), forward = Closure.new(memory, hot_threshold)
  for at, object in hot_objects {
    if targets.chained.contains(object) { continue }
    if forward.add(memory, object, targets) { candidates.push(at) }
  }

  for at, object in hot_objects {
    if forward.add(memory, object, targets) { candidates.push(at) }
  }

  // So every start is a candidate. Some start leads to each of the other candidates, and has to be
  // a later one, so going backward drops exactly those.
  var starts = List<Int>(), backward = Closure.new(memory, hot_threshold)
  for at in reverse candidates {
    if backward.add(memory, hot_objects[at], targets) { starts.push(at) }
  }

  starts.sort_by_int(at => at)
  starts.map(at => hot_objects[at])
}

// Some objects, and all that they lead to in the front. The stack has those that it has seen but
// not yet looked inside.
type Closure { hot_threshold: Heat, seen: Marks, stack: List<Address> = [], links: List<Link> = [] }

fn Closure.new(memory: Memory, hot_threshold: Heat) -> Closure {
  Closure { hot_threshold, seen: Marks.new(memory.size()) }
}

// Adds an object, and returns false if an earlier one leads to it.
inline fn Closure.add(edit self, memory: Memory, object: Address, targets: HotTargets) -> Bool {
  if @seen.contains(object) { return false }

  // An object is searched from only when another comes after it, which spares the last search.
  while @stack.pop() is some(parent) {
    onward.find_links(memory, parent, @hot_threshold, targets.all, edit @links)
    for link in @links {
      child = link.target()
      if memory.outline.may_have_links(child) and @seen.add(child) {
        memory.prefetch(child)
        @stack.push(child)
      }
    }
  }

  if not @seen.add(object) { return false }
  @stack.push(object)
  true
}
