// Runs the same steps on a heap and on the plain version, and checks every rule at each collection.

import random
import ../heap/grain { Grain }
import ../locality { Duplicate, Handle, Object, ObjectHeap, Options, Order, Report }
import ./plain { Edge, Graph, Node }
import ./promises { Layout, Link, Placed }

// Large enough that the outline doesn't show every object's size.
pub type ByteCount = Int where 0 <= it < 600

// A step picks objects and fields by remainder, so every number picks something.
pub type Step =
  | allocate(u8, ByteCount)
  | link(u8, u8, u8)
  | unlink(u8, u8)
  | swap(u8, u8, u8, u8)
  | follow(u8, u8, u8)
  | collect(List<u8>, Order)
  | hold(u8, Bool)
  | release(u8)
  | duplicate

// An unreleased handle, and the node that it was made for.
data Held { handle: Handle, id: Int, is_strong: Bool }

// `objects` has the heap's object for each node that hasn't been freed. `held` is oldest first.
pub type Pair {
  options: Options,
  grain: Grain,
  heap: ObjectHeap,
  pub readonly graph: Graph,
  pub readonly objects: Map<Int, Object>,
  held: List<Held> = [],
}

pub fn Pair.new(options: Options, grain: Grain) -> Pair {
  Pair { options, grain, heap: ObjectHeap.new(options), graph: Graph {}, objects: Map() }
}

fn Pair.pick(self, number: u8) -> Int? { @objects.keys().get(Int(number) % max(@objects.size, 1)) }
fn Pair.object(self, id: Int) -> Object { @objects.get(id) else panic("{id} was freed") }

fn Pair.pick_field(self, number: u8, field: u8) -> (Int, Int)? {
  id = try @pick(number)
  fields = @graph.nodes[id].edges.size
  if fields == 0 { none } else { (id, Int(field) % fields) }
}

pub fn Pair.apply(edit self, step: Step) {
  match step {
    :allocate(links, size) => _ = @allocate(links, size)
    :link(from, any_field, to) => {
      (id, field) = @pick_field(from, any_field) else return
      @set_link(id, field, @pick(to))
    }
    :unlink(from, any_field) => {
      (id, field) = @pick_field(from, any_field) else return
      @set_link(id, field, none)
    }
    :swap(from, any_field, other_from, any_other_field) => {
      (id, field) = @pick_field(from, any_field) else return
      (other, other_field) = @pick_field(other_from, any_other_field) else return
      @swap_links(id, field, other, other_field)
    }
    :follow(from, any_field, times) => {
      (id, field) = @pick_field(from, any_field) else return
      for _ in 0..=times % 4 { @follow(id, field) }
    }
    :collect(roots, order) => @collect(roots.filter_map(root => @pick(root)), order)
    :hold(number, is_strong) => if @pick(number) is some(id) { @hold(id, is_strong) }
    :release(number) => if not @held.is_empty() {
      @heap.release(@held.remove(Int(number) % @held.size).handle)
    }
    :duplicate => self = @duplicate()
  }
}

pub fn Pair.duplicate(self) -> Pair {
  Duplicate { heap, objects, handles } =
    take @heap.duplicate(@objects.values(), @held.map(held => held.handle))
  Pair {
    options: @options,
    grain: @grain,
    heap,
    graph: @graph,
    objects: Map.of_pairs(List.filled_by(objects.size, at => (@objects.key_at(at), objects[at]))),
    held: List.filled_by(handles.size, at => Held { ..@held[at], handle: handles[at] }),
  }
}

fn Pair.strong(self) -> List<Held> { @held.filter(held => held.is_strong) }

pub fn Pair.strongly_held(self) -> List<Int> { @strong().map(held => held.id) }

pub fn Pair.hold(edit self, id: Int, is_strong: Bool) {
  object = @object(id)
  handle = if is_strong { @heap.strong_handle(object) } else { @heap.weak_handle(object) }
  @held.push(Held { handle, id, is_strong })
}

fn Pair.expect_same_handles(self) {
  expect @heap.handle_count() == @held.size
  for held in @held { expect @heap.object_of(held.handle) == @objects.get(held.id) }
  freed = @held.filter(held => not @objects.has(held.id))
  expect @heap.empty_handles() == freed.map(held => held.handle)
}

pub fn Pair.allocate(edit self, links: Size, size: Size) -> Int {
  id = @graph.nodes.size
  bytes = random.new(id).bytes(size)
  @objects[id] = @heap.allocate_with(links, bytes)
  @graph.nodes.push(Node { edges: List.filled(links, Edge {}), bytes })
  id
}

pub fn Pair.set_link(edit self, id: Int, field: Int, target: Int?) {
  @heap.set_link(@object(id), field, target.map(child => @object(child)))
  edit edge = @graph.nodes[id].edges[field]
  if edge.target != target { edge = Edge { target, is_followed: edge.is_followed } }
}

fn Pair.swap_links(edit self, id: Int, field: Int, other: Int, other_field: Int) {
  @heap.swap_links(@object(id), field, @object(other), other_field)
  (a, b) = (@graph.nodes[id].edges[field], @graph.nodes[other].edges[other_field])
  @graph.nodes[id].edges[field] = Edge { ..a, target: b.target, heat: b.heat }
  @graph.nodes[other].edges[other_field] = Edge { ..b, target: a.target, heat: a.heat }
  for node in [id, other] { @expect_same_links(node) }
}

fn Pair.expect_same_links(self, id: Int) {
  for field, edge in @graph.nodes[id].edges {
    expect @heap.peek(@object(id), field) == edge.target.map(child => @object(child))
    expect @heap.heat(@object(id), field) == edge.heat
    expect edge.target is not none or edge.heat == 0
  }
}

pub fn Pair.follow(edit self, id: Int, field: Int) {
  edge = @graph.nodes[id].edges[field]
  expect @heap.follow(@object(id), field) == edge.target.map(child => @object(child))
  child = edge.target else return

  // With a longer interval, only the heap can tell which follows it sampled.
  if @options.sample_interval == 1 or @heap.heat(@object(id), field) != edge.heat {
    @graph.nodes[id].edges[field] = Edge { target: child, heat: edge.heat + 1, is_followed: true }
    @graph.nodes[child].is_visited = true
  }
}

pub fn Pair.offsets(self, ids: [Int]) -> Map<Int, Int> {
  Map.of(ids, id => (id, @heap.offset(@object(id))))
}

pub fn Pair.collect(edit self, root_ids: [Int], order: Order) -> ignorable Report {
  @expect_same_handles()
  held_ids = @strongly_held()
  live = @graph.live(root_ids + held_ids)
  all_roots = @graph.all_roots(root_ids, held_ids)
  size_before = @heap.used_bytes()
  lines_before = @graph.count_lines(@offsets(live), @options.line_size)

  var roots = root_ids.map(id => @object(id))
  report = @heap.collect_with(edit roots, order, @grain)
  @objects.clear()
  for index, id in root_ids { @expect_same_graph(id, roots[index]) }
  for held in @strong() {
    @expect_same_graph(held.id, @heap.object_of(held.handle) else panic("a handle was emptied"))
  }

  @expect_same_handles()
  (layout, hot_count) = match order {
    :hot_first => @graph.hot_first(all_roots, @options.hot_threshold)
    :breadth_first => (@graph.breadth_first(all_roots), 0)
  }

  // The objects lie end to end, so no two were merged and nothing else was kept.
  var end = 0
  for id in layout {
    expect @heap.offset(@object(id)) == end
    end += @graph.nodes[id].size()
  }

  expect @heap.used_bytes() == end
  expect report == Report {
    live_objects: live.size,
    live_bytes: live.sum(id => @graph.nodes[id].size()),
    freed_bytes: size_before - end,
    hot_bytes: layout[..hot_count].sum(id => @graph.nodes[id].size()),
    lines_before,
    lines_after: @graph.count_lines(@offsets(live), @options.line_size),
  }

  if order == :hot_first { @layout(all_roots, report.hot_bytes).expect_all_promises() }

  @graph.age()
  for id, object in @objects {
    for field, edge in @graph.nodes[id].edges { expect @heap.heat(object, field) == edge.heat }
  }

  report
}

// Walks both graphs together, and finds each node's new object on the way.
fn Pair.expect_same_graph(edit self, id: Int, object: Object) {
  if @objects.get(id) is some(known) {
    expect known == object
    return
  }

  @objects[id] = object
  node = copy @graph.nodes[id]
  expect @heap.bytes(object) == node.bytes and @heap.link_count(object) == node.edges.size
  for field, edge in node.edges {
    found = @heap.peek(object, field)
    expect (found is none) == (edge.target is none)
    if edge.target is some(child) and found is some(moved) { @expect_same_graph(child, moved) }
  }
}

// What the checks of the promises need to know of the heap, before the plain version's heat fades.
fn Pair.layout(self, roots: [Int], hot_bytes: Int) -> Layout {
  objects = Map.of(@objects.keys(), id => {
    node = @graph.nodes[id]
    links =
      node.edges.filter_map(edge => edge.target.map(target => Link { target, heat: edge.heat }))
    offset = @heap.offset(@object(id))
    (id, Placed { offset, size: node.size(), links, is_leaf: node.edges.is_empty() })
  })

  Layout { objects, roots, hot_threshold: @options.hot_threshold, hot_bytes }
}
