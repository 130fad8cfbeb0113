// Checks what README.md promises of a hot-first layout. It shares no code with the collector or the
// plain version, in case those two share a mistake.

// What a collection left. Objects go by number, and the heat is what the collection went by.
pub data Layout { objects: Map<Int, Placed>, roots: List<Int>, hot_threshold: Int, hot_bytes: Int }

// `links` has those that aren't empty, in field order. A leaf doesn't even have an empty one.
pub data Placed { offset: Int, size: Int, links: List<Link>, is_leaf: Bool }
pub data Link { target: Int, heat: Int }

pub fn Layout.expect_all_promises(self) {
  @expect_hottest_children_next()
  @expect_only_hot_parts_in_front()
  @expect_hot_chains_whole()
  @expect_far_end_undisturbed()

  // A chain that waits may come after all that it leads to.
  if not @may_have_waiting_chain() { @expect_chains_from_their_starts() }
}

fn Layout.expect_hottest_children_next(self) {
  for id, object in @objects {
    child = @hottest_child(id) else continue
    expect @offset(child) == object.offset + object.size or @offset(child) <= object.offset
  }
}

// The front has both ends of each hot link, the hottest child of anything there, and nothing else.
fn Layout.expect_only_hot_parts_in_front(self) {
  var belongs = Set<Int>()
  for id in @objects.keys() {
    for child in @hot_children(id) { belongs.extend([id, child]) }
    if @is_in_front(id) and @hottest_child(id) is some(child) { belongs.add(child) }
  }

  for id in @objects.keys() { expect @is_in_front(id) == belongs.has(id) }
}

// Whether a chain in the front ends in a cold link to a hot one's target.
fn Layout.may_have_waiting_chain(self) -> Bool {
  hot_targets = @hot_targets()
  @front().filter_map(id => @hottest_target(id, is_hot: false)).any(id => hot_targets.has(id))
}

// An object that nothing before it leads to begins a chain. If a later chain then led to it, it was
// really the middle of that one, and has been torn off.
fn Layout.expect_chains_from_their_starts(self) {
  var led_to = Set<Int>(), starts = List<Int>()
  for id in @front() {
    if led_to.has(id) { continue }
    var chain = Set<Int>(), waiting: List<Int> = [id]
    while waiting.pop() is some(next) {
      if chain.has(next) { continue }
      chain.add(next)
      waiting.extend(@hot_children(next))
      if @hottest_child(next) is some(child) { waiting.push(child) }
    }

    torn_off = starts.filter(start => chain.has(start))
    expect torn_off == []
    starts.push(id)
    led_to.add_all(chain)
  }
}

// A hottest link that's hot is parted only by another hot link, or by a ring that has to part one.
fn Layout.expect_hot_chains_whole(self) {
  ids = @objects.keys()
  ending_at = Map.of(ids, id => (@offset(id) + @objects[id].size, id))
  hot_targets = @hot_targets()
  for id in ids {
    child = @hottest_target(id, is_hot: true) else continue
    before = ending_at.get(@offset(child))
    if before == id { continue }
    ring = @ring_through(child)
    if before is some(taker) and @hottest_target(taker, is_hot: false) == child {
      // A ring has just one way in, and that has to have saved another chain from the same cut.
      expect ring.has(taker)
      entry = ring.min_by(member => @offset(member))
      expect ring.any(member => @hottest_target(member, is_hot: false) == entry)
      expect ids.any(other => @hottest_target(other, is_hot: true) == entry)
    } else {
      expect hot_targets.count(target => target == child) >= 2
        or (ring.has(id) and ring.all(member => @hottest_target(member, is_hot: true) is not none))
    }
  }
}

// The objects of the ring of hottest links that an object is on, if any.
fn Layout.ring_through(self, id: Int) -> List<Int> {
  var ring: List<Int> = [id]
  while @hottest_child(ring[ring.size - 1]) is some(next) {
    if ring.has(next) {
      return if next == id { ring } else { [] }
    }

    ring.push(next)
  }

  []
}

// Heat may bring an object to the front, or make it the hottest child, which goes next along with
// its own hottest child and so on. It may also put a list of leaves in another order. Whatever the
// heat, all else keeps the order of a heap with none.
fn Layout.expect_far_end_undisturbed(self) {
  var drawn_ahead = Set<Int>()
  for id, object in @objects {
    var next = @hottest_child(id)
    if next == object.links.first()?.target { continue }
    while next is some(child) and not drawn_ahead.has(child) {
      drawn_ahead.add(child)
      next = @hottest_child(child)
    }
  }

  for _, object in @objects {
    if object.links.all(link => @objects[link.target].is_leaf) {
      drawn_ahead.extend(object.links.filter(link => link.heat > 0).map(link => link.target))
    }
  }

  others = @depth_first().filter(id => not @is_in_front(id) and not drawn_ahead.has(id))
  expect others.sorted_by(id => @offset(id)) == others
}

fn Layout.depth_first(self) -> List<Int> {
  var found = Set<Int>(), stack = @roots.reversed()
  while stack.pop() is some(id) {
    if found.has(id) { continue }
    found.add(id)
    for link in reverse @objects[id].links { stack.push(link.target) }
  }

  found.keys()
}

fn Layout.offset(self, id: Int) -> Int { @objects[id].offset }
fn Layout.is_in_front(self, id: Int) -> Bool { @offset(id) < @hot_bytes }
fn Layout.is_hot(self, link: Link) -> Bool { link.heat >= @hot_threshold }

fn Layout.front(self) -> List<Int> {
  @objects.keys().filter(id => @is_in_front(id)).sorted_by(id => @offset(id))
}

fn Layout.hot_children(self, id: Int) -> List<Int> {
  @objects[id].links.filter(link => @is_hot(link)).map(link => link.target)
}

// It lists an object once for each hot link that leads to it.
fn Layout.hot_targets(self) -> List<Int> { @objects.keys().flat_map(id => @hot_children(id)) }

fn Layout.hottest_link(self, id: Int) -> Link? {
  var hottest: Link? = none
  for link in @objects[id].links {
    if link.heat > (hottest?.heat else -1) { hottest = link }
  }

  hottest
}

fn Layout.hottest_child(self, id: Int) -> Int? { @hottest_link(id)?.target }

// An object's hottest child, if whether the link to it is hot is as given.
fn Layout.hottest_target(self, id: Int, is_hot: Bool) -> Int? {
  link = try @hottest_link(id)
  if @is_hot(link) == is_hot { link.target } else { none }
}
