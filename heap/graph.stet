// What claims mean by a live object, and by its hottest child. None of this is compiled.

import ./words { Memory, nowhere }

// A heap as a collection finds it.
pub spec data Graph { memory: Memory, roots: List<Int> }

pub spec fn Graph.child(self, object: Int, field: Int) -> Int {
  @memory.link_at(object + 1 + field).target()
}

pub spec data Steps { count: Int }

// Whether a root leads to the object by just this many links. Heat and flags play no part.
pub spec fn Graph.reaches(self, object: Int, steps: Int) -> Bool {
  decreases steps

  if steps <= 0 { return @roots.has(object) }
  any parent in 0..@memory.roles.size {
    @memory.is_object(parent)
      and @reaches(parent, steps - 1)
      and any field in 0..@memory.links_of(parent) { @child(parent, field) == object }
  }
}

pub spec fn Graph.is_live(self, object: Int) -> Bool {
  opaque

  claim if result { @memory.is_valid() and @memory.is_object(object) }

  @memory.is_valid()
    and @memory.is_object(object)
    and any steps: Steps { @reaches(object, steps.count) }
}

pub spec fn Graph.are_live(self, objects: [Int]) -> Bool {
  every object in objects { @is_live(object) }
}

// What a collection needs to start from.
pub spec fn Graph.is_valid(self) -> Bool {
  @memory.is_valid() and every root in @roots { @memory.is_object(root) }
}

// Each of the object's children is in the list.
pub spec fn Graph.has_children_in(self, object: Int, list: [Int]) -> Bool {
  every field in 0..@memory.links_of(object) {
    @child(object, field) == nowhere or list.has(@child(object, field))
  }
}

pub spec fn are_distinct(objects: [Int]) -> Bool { objects.all_distinct(object => object) }

// The list has each object that the roots reach, just once, and nothing else.
pub spec fn Graph.has_survivors(self, objects: [Int]) -> Bool {
  @are_live(objects)
    and are_distinct(objects)
    and (every root in @roots { objects.has(root) })
    and every object in objects { @has_children_in(object, objects) }
}

// Whether one link comes before another by heat, and then by address, which is by field.
pub spec fn is_preferred(memory: Memory, link: Int, other: Int) -> Bool {
  (heat, other_heat) = (memory.link_at(link).heat(), memory.link_at(other).heat())
  heat > other_heat or (heat == other_heat and link < other)
}

pub spec fn Graph.is_hottest(self, object: Int, field: Int) -> Bool {
  0 <= field < @memory.links_of(object)
    and @child(object, field) != nowhere
    and every other in 0..@memory.links_of(object) {
      other == field
        or @child(object, other) == nowhere
        or is_preferred(@memory, object + 1 + field, object + 1 + other)
    }
}

// This is `nowhere` if all of the object's links are empty.
pub spec fn Graph.hottest_child(self, object: Int) -> Int {
  opaque

  field = range_list(0, @memory.links_of(object)).find_where(field => @is_hottest(object, field))
  if field is some(found) { @child(object, found) } else { nowhere }
}

// Each object's hottest child comes directly after it in the list, unless it comes earlier.
pub spec fn Graph.has_hottest_next(self, objects: [Int]) -> Bool {
  every at in 0..objects.size {
    child = @hottest_child(objects[at])
    child == nowhere or objects[..at + 1].has(child) or objects.get(at + 1) == child
  }
}

pub proof fn hottest_is(graph: Graph, object: Int, field: Int) {
  require graph.is_hottest(object, field)
  claim graph.hottest_child(object) == graph.child(object, field)

  fields = range_list(0, graph.memory.links_of(object))
  prove fields[field] == field
}

pub proof fn none_is_hottest(graph: Graph, object: Int) {
  require every field in 0..graph.memory.links_of(object) { graph.child(object, field) == nowhere }
  claim graph.hottest_child(object) == nowhere
}

pub proof fn roots_are_live(graph: Graph) {
  claim if graph.is_valid() { graph.are_live(graph.roots) }

  prove every root in graph.roots {
    if graph.is_valid() { graph.is_live(root) }
  }
}

pub proof fn child_is_live(graph: Graph, object: Int, field: Int) {
  spec child = graph.child(object, field)
  claim if graph.is_live(object)
      and 0 <= field < graph.memory.links_of(object)
      and child != nowhere {
    graph.is_live(child)
  } by {
    words.field_facts(graph.memory, object, field)
    unfold graph.is_live(object)
    prove every steps: Steps {
      if graph.reaches(object, steps.count) { graph.is_live(child) }
    } by {
      prove graph.reaches(object, max(steps.count, 0))
      reached_is_live(graph, child, Steps { count: max(steps.count, 0) + 1 })
    }
  }
}

proof fn reached_is_live(graph: Graph, object: Int, steps: Steps) {
  require graph.memory.is_valid(),
    graph.memory.is_object(object),
    graph.reaches(object, steps.count)
  claim graph.is_live(object)
}

// The survivors leave out nothing that's live.
pub proof fn live_is_listed(graph: Graph, survivors: [Int], object: Int) {
  require graph.has_survivors(survivors), graph.is_live(object)
  claim survivors.has(object)

  prove every steps: Steps {
    if graph.reaches(object, steps.count) { survivors.has(object) }
  } by {
    path_is_listed(graph, survivors, object, steps.count)
  }
}

proof fn path_is_listed(graph: Graph, survivors: [Int], object: Int, steps: Int) {
  require graph.has_survivors(survivors),
    graph.memory.is_valid(),
    graph.memory.is_object(object),
    graph.reaches(object, steps)
  decreases steps
  claim survivors.has(object)

  if steps > 0 {
    prove every parent in 0..graph.memory.roles.size {
      if graph.memory.is_object(parent) and graph.reaches(parent, steps - 1) {
        survivors.has(parent)
      }
    } by {
      path_is_listed(graph, survivors, parent, steps - 1)
    }
  }
}
