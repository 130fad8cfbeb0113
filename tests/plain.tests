// A slow, plain version of the collector, which shares no code with the real one. An object is a
// position in a list, and never moves.

pub data Edge { target: Int? = none, heat: Int = 0, is_followed: Bool = false }
pub data Node { edges: List<Edge>, bytes: List<u8>, is_visited: Bool = false }
pub data Graph { nodes: List<Node> = [] }

pub fn Node.size(self) -> Int { 8 + 8 * @edges.size + @bytes.size.round_up(8) }

// The children and their heats, hottest first. The sort is stable, so ties stay in field order.
pub fn Node.ranked_children(self) -> List<(Int, Int)> {
  children = @edges.filter_map(edge => edge.target.map(child => (child, edge.heat)))
  children.sorted_by(((_, heat)) => -heat)
}

// What the roots reach, depth first and in field order.
pub fn Graph.live(self, roots: [Int]) -> List<Int> {
  var found = Set<Int>()
  for root in roots { @search(root, edit found) }
  found.keys()
}

fn Graph.search(self, id: Int, edit found: Set<Int>) {
  if found.has(id) { return }
  found.add(id)
  for edge in @nodes[id].edges {
    if edge.target is some(child) { @search(child, edit found) }
  }
}

// The given roots, and then each held node that neither they nor an earlier held one leads to.
pub fn Graph.all_roots(self, given: [Int], held: [Int]) -> List<Int> {
  var roots = copy given
  for index, id in held {
    if not @live(given + held[..index]).has(id) { roots.push(id) }
  }

  roots
}

pub fn Graph.breadth_first(self, roots: [Int]) -> List<Int> {
  var order = Set.of(roots).keys(), next = 0
  while next < order.size {
    for child in @nodes[order[next]].edges.filter_map(edge => edge.target) {
      order.push_unique(child)
    }

    next += 1
  }

  order
}

// Returns the live objects in their new order, and how many of them are in the hot part.
pub fn Graph.hot_first(self, roots: [Int], threshold: Int) -> (List<Int>, Int) {
  var placed = Set<Int>()
  hot_ids = @live(roots).filter(id => @nodes[id].edges.any(edge => edge.heat >= threshold))
  chain = Map.of(hot_ids, id => (id, @chain_from(id, threshold)))
  for id in hot_ids {
    is_in_middle = hot_ids.any(other => chain[other].has(id) and not chain[id].has(other))
    if not is_in_middle { @place(id, threshold, edit placed) }
  }

  // Out of turn, the far end only follows hottest links, and those of a node with only leaves.
  hot_count = placed.size
  for id in @live(roots) {
    @place(id, Int.max_value(), edit placed)
    children = @nodes[id].ranked_children().map(((child, _)) => child)
    if children.all(child => @nodes[child].edges.is_empty()) { placed.extend(children) }
  }

  (placed.keys(), hot_count)
}

fn Graph.chain_from(self, id: Int, threshold: Int) -> Set<Int> {
  var found = Set<Int>()
  @place(id, threshold, edit found)
  found
}

fn Graph.place(self, id: Int, min_heat: Int, edit placed: Set<Int>) {
  if placed.has(id) { return }
  placed.add(id)
  for rank, (child, heat) in @nodes[id].ranked_children() {
    if rank == 0 or heat >= min_heat { @place(child, min_heat, edit placed) }
  }
}

// Counts, a byte at a time, the lines that the visits touch if the objects are at these offsets.
pub fn Graph.count_lines(self, offsets: Map<Int, Int>, line_size: Int) -> Int {
  var touched = List<Int>()
  for id, offset in offsets {
    node = @nodes[id]
    for byte in 0..8 + 8 * node.edges.size + node.bytes.size {
      is_touched = if byte < 8 {
        node.is_visited or node.edges.any(edge => edge.is_followed)
      } else if byte < 8 + 8 * node.edges.size {
        node.edges[byte / 8 - 1].is_followed
      } else {
        node.is_visited
      }

      if is_touched { touched.push((offset + byte) / line_size) }
    }
  }

  Set.of(touched).size
}

pub fn Graph.age(edit self) {
  for edit node in @nodes {
    node.is_visited = false
    for edit edge in node.edges { edge = Edge { target: edge.target, heat: edge.heat / 2 } }
  }
}
