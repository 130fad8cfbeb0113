// A slow, plain version of the collector, which shares no code with the real one. An object is a
// position in a list, and never moves.

pub data Edge { target: Int? = none, heat: Int = 0, is_followed: Bool = false }
pub data Node { edges: List<Edge>, bytes: List<u8>, is_visited: Bool = false }
pub data Graph { nodes: List<Node> = [] }

pub fn Node.size(self) -> Int { 8 + 8 * @edges.size + @bytes.size.round_up(8) }

data Child { id: Int, heat: Int }

// Hottest first. The sort is stable, so ties stay in field order.
fn Node.ranked_children(self) -> List<Child> {
  children = @edges.filter_map(edge => edge.target.map(id => Child { id, heat: edge.heat }))
  children.sorted_by(child => -child.heat)
}

fn Graph.hottest_child(self, id: Int) -> Child? { @nodes[id].ranked_children().first() }

// What the roots reach, depth first and in field order.
pub fn Graph.live(self, roots: [Int]) -> List<Int> {
  var found = Set<Int>()
  for root in roots { @search(root, edit found) }
  found.keys()
}

fn Graph.search(self, id: Int, edit found: Set<Int>) {
  if found.has(id) { return }
  found.add(id)
  for edge in @nodes[id].edges {
    if edge.target is some(child) { @search(child, edit found) }
  }
}

// The given roots, and then each held node that neither they nor an earlier held one leads to.
pub fn Graph.all_roots(self, given: [Int], held: [Int]) -> List<Int> {
  var roots = copy given
  for index, id in held {
    if not @live(given + held[..index]).has(id) { roots.push(id) }
  }

  roots
}

pub fn Graph.breadth_first(self, roots: [Int]) -> List<Int> {
  var order = Set.of(roots).keys(), next = 0
  while next < order.size {
    for child in @nodes[order[next]].edges.filter_map(edge => edge.target) {
      order.push_unique(child)
    }

    next += 1
  }

  order
}

// Returns the live objects in their new order, and how many of them are in the front.
pub fn Graph.hot_first(self, roots: [Int], threshold: Int) -> (List<Int>, Int) {
  var placed = Set<Int>()
  search = @search_front(roots, threshold)
  for chain in search.chains {
    if @ending(chain) is not some(child) or chain.has(child.id) or placed.has(child.id) {
      placed.extend(chain)
    }
  }

  for chain in search.chains { @place_after_awaited(search, [chain], edit placed) }

  // Out of turn, the far end only follows hottest links, and those of a node with only leaves.
  hot_count = placed.size
  for id in @live(roots) {
    @place_chain(id, edit placed)
    children = @nodes[id].ranked_children().map(child => child.id)
    if children.all(child => @nodes[child].edges.is_empty()) { placed.extend(children) }
  }

  (placed.keys(), hot_count)
}

fn Graph.place_chain(self, id: Int, edit placed: Set<Int>) {
  if placed.has(id) { return }
  placed.add(id)
  if @hottest_child(id) is some(child) { @place_chain(child.id, edit placed) }
}

// The hottest child of a chain's last node.
fn Graph.ending(self, chain: [Int]) -> Child? { @hottest_child(chain[chain.size - 1]) }

// A depth-first search of the front, and the chains of hottest children that it has found.
data FrontSearch {
  threshold: Int,
  hot_targets: Set<Int>,

  // The targets of hot links that are their nodes' hottest.
  in_hot_chains: Set<Int>,
  met_targets: Set<Int> = Set(),
  seen: Set<Int> = Set(),
  chains: List<List<Int>> = [],
}

fn Graph.search_front(self, roots: [Int], threshold: Int) -> FrontSearch {
  hot_ids = @live(roots).filter(id => @nodes[id].edges.any(edge => edge.heat >= threshold))
  hot_edges = hot_ids.flat_map(id => @nodes[id].edges.filter(edge => edge.heat >= threshold))
  var search = FrontSearch {
    threshold,
    hot_targets: Set.of(hot_edges.filter_map(edge => edge.target)),
    in_hot_chains: Set.of(hot_ids.filter_map(id => @hottest_child(id)?.id)),
  }

  led_to = Map.of(hot_ids, id => (id, @led_to_from(id, search)))
  for id in hot_ids {
    leaders = hot_ids.filter(other => led_to[other].has(id))
    start = leaders.first_where(other => not search.in_hot_chains.has(other)) else leaders[0]
    if led_to[id].has_all(Set.of(leaders)) and start == id { @trace(id, true, edit search) }
  }

  search
}

fn Graph.led_to_from(self, id: Int, search: FrontSearch) -> Set<Int> {
  var found = Set.of([id]), next = 0
  while next < found.size {
    for rank, child in @nodes[found.keys()[next]].ranked_children() {
      if child.heat >= search.threshold or (rank == 0 and not search.hot_targets.has(child.id)) {
        found.add(child.id)
      }
    }

    next += 1
  }

  found
}

fn Graph.trace(self, id: Int, is_head: Bool, edit search: FrontSearch) {
  if search.seen.has(id) { return }
  search.seen.add(id)
  if is_head { search.chains.push([id]) } else { search.chains[search.chains.size - 1].push(id) }
  children = @nodes[id].ranked_children()
  for child in children {
    if child.heat >= search.threshold { search.met_targets.add(child.id) }
  }

  for rank, child in children {
    is_kept = search.in_hot_chains.has(child.id)
      or (search.hot_targets.has(child.id) and not search.met_targets.has(child.id))
    if child.heat >= search.threshold or (rank == 0 and not is_kept) {
      @trace(child.id, rank != 0, edit search)
    }
  }
}

// Places the last of some chains, each of which waits for the next.
fn Graph.place_after_awaited(
  self,
  search: FrontSearch,
  waiters: [List<Int>],
  edit placed: Set<Int>,
) {
  chain = waiters[waiters.size - 1]
  if placed.has(chain[0]) { return }
  child = @ending(chain) else panic("a chain that waits ends in a link")
  awaited =
    search.chains.first_where(other => other.has(child.id)) else panic("the front has each chain")
  if waiters.find(awaited) is some(start) {
    ring = search.chains.filter(other => waiters[start..].has(other))
    endings = ring.filter_map(other => @ending(other))
    cuts = endings.filter(end => end.heat < search.threshold and search.in_hot_chains.has(end.id))
    taker = ring.first_where(other => cuts.any(cut => other.has(cut.id))) else ring[0]
    @place_chain(taker[0], edit placed)
  } else {
    @place_after_awaited(search, waiters + [awaited], edit placed)
  }

  @place_chain(chain[0], edit placed)
}

// Counts, a byte at a time, the lines that the visits touch if the objects are at these offsets.
pub fn Graph.count_lines(self, offsets: Map<Int, Int>, line_size: Int) -> Int {
  var touched = List<Int>()
  for id, offset in offsets {
    node = @nodes[id]
    for byte in 0..8 + 8 * node.edges.size + node.bytes.size {
      is_touched = if byte < 8 {
        node.is_visited or node.edges.any(edge => edge.is_followed)
      } else if byte < 8 + 8 * node.edges.size {
        node.edges[byte / 8 - 1].is_followed
      } else {
        node.is_visited
      }

      if is_touched { touched.push((offset + byte) / line_size) }
    }
  }

  Set.of(touched).size
}

pub fn Graph.age(edit self) {
  for edit node in @nodes {
    node.is_visited = false
    for edit edge in node.edges { edge = Edge { target: edge.target, heat: edge.heat / 2 } }
  }
}
