// Why a search whose stack is empty has seen just what the roots lead to.

part of further_roots

spec fn has_children_seen(heap: Graph, seen: Marks, object: Int) -> Bool {
  every field in 0..heap.memory.links_of(object) {
    heap.child(object, field) == nowhere or seen.has(heap.child(object, field))
  }
}

// All that it has seen is live, and has been looked inside, or is waiting, or is the open object.
spec fn Reach.is_in(self, heap: Graph, open: Int) -> Bool {
  opaque

  heap.are_live(@stack) and every at: Int {
    if @seen.has(at) {
      heap.is_live(at) and (at == open or @stack.has(at) or has_children_seen(heap, @seen, at))
    }
  }
}

spec fn Reach.is_from(self, heap: Graph) -> Bool {
  heap.is_valid() and @is_in(heap, nowhere) and every root in heap.roots { @seen.has(root) }
}

spec fn is_complete(heap: Graph, seen: Marks) -> Bool {
  (every root in heap.roots { seen.has(root) }) and every at: Int {
    if seen.has(at) { has_children_seen(heap, seen, at) }
  }
}

proof fn path_is_seen(heap: Graph, seen: Marks, object: Int, steps: Int) {
  require heap.memory.is_valid(), is_complete(heap, seen), heap.reaches(object, steps)
  decreases steps
  claim object == nowhere or seen.has(object)

  if steps > 0 {
    prove every parent in 0..heap.memory.roles.size {
      if heap.reaches(parent, steps - 1) { parent == nowhere or seen.has(parent) }
    } by {
      path_is_seen(heap, seen, parent, steps - 1)
    }
  }
}

proof fn all_is_seen(heap: Graph, seen: Marks, object: Int) {
  require is_complete(heap, seen)
  claim if heap.is_live(object) { seen.has(object) }

  prove every steps: graph.Steps {
    if heap.memory.is_valid() and heap.reaches(object, steps.count) {
      object == nowhere or seen.has(object)
    }
  } by {
    path_is_seen(heap, seen, object, steps.count)
  }
}

proof fn one_more_root(reach: Reach, heap: Graph, root: Int) {
  spec larger = Graph { ..heap, roots: heap.roots + [root] }

  require reach.is_from(heap), heap.memory.is_object(root)

  claim larger.is_live(root) and reach.is_in(larger, nowhere)

  graph.roots_are_live(larger)
  prove every at: Int {
    if heap.is_live(at) { larger.is_live(at) }
  } by {
    prove every steps: graph.Steps {
      if heap.reaches(at, steps.count) { larger.is_live(at) }
    } by {
      path_stays(heap, root, at, steps.count)
    }
  }
}

proof fn path_stays(heap: Graph, root: Int, object: Int, steps: Int) {
  spec larger = Graph { ..heap, roots: heap.roots + [root] }

  require heap.reaches(object, steps)
  decreases steps

  claim larger.reaches(object, steps)

  if steps > 0 {
    prove every parent in 0..heap.memory.roles.size {
      if heap.reaches(parent, steps - 1) { larger.reaches(parent, steps - 1) }
    } by {
      path_stays(heap, root, parent, steps - 1)
    }
  }
}
