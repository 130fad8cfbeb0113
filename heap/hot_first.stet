// Copies the heavily used chains first, and everything else after them.
//
// Both parts are copied depth first, with each object's children in order of rank, which is what
// puts its hottest child directly after it. The first part passes over any other child whose link
// isn't hot, and leaves that branch for the second.

import ./copier { Copier }
import ./rank { RankedLink }
import ./survey
import ./words { Address, Heat }

// Both lists hold links in the new memory that haven't been updated yet.
type Walk {
  // A link with less heat than this is deferred, unless it's the hottest of its object.
  min_heat: Heat,
  stack: List<RankedLink> = [],
  deferred: List<Address> = [],
}

// Returns the size of the hot part, in words.
pub fn copy_all(edit copier: Copier, roots: [Address], hot_threshold: Heat) -> Size {
  hot_objects = survey.find_hot_objects(edit copier.from, roots, hot_threshold)
  var hot = Walk { min_heat: hot_threshold }
  for object in hot_objects { hot.copy_from_object(edit copier, object) }
  hot_size = copier.to.size()

  var cold = Walk { min_heat: 0 }
  for root in roots { cold.copy_from_object(edit copier, root) }
  for at in hot.deferred { cold.copy_from_link(edit copier, at) }
  hot_size
}

fn Walk.copy_from_object(edit self, edit copier: Copier, object: Address) {
  end = copier.to.size()
  address = copier.forward(object)
  if address != end { return }  // It was already placed.
  @push_links(copier, address)
  if @stack.pop() is some(hottest) { @copy_from_link(edit copier, hottest.address()) }
}

// Updates the link and then those on the stack, and copies what they lead to.
fn Walk.copy_from_link(edit self, edit copier: Copier, first: Address) {
  var at = first
  loop {
    end = copier.to.size()
    target = copier.update_link(at)
    if target == end { @push_links(copier, target) }
    at = (@stack.pop() else return).address()
  }
}

// Puts the links of a new copy on the stack, with its hottest on top, or defers them.
fn Walk.push_links(edit self, copier: Copier, object: Address) {
  base = @stack.size
  for field in reverse 0..copier.to.header(object).link_count() {
    at = words.link_address(object, field)
    link = copier.to.link(at)
    if link.is_empty() { continue }
    copier.from.prefetch(link.target())
    @stack.push(RankedLink.new(link.heat(), Address(at)))
  }

  if @stack.size - base < 2 { return }
  rank.sort_for_stack(edit @stack[base..])

  var first_kept = base
  while first_kept < @stack.size - 1 and @stack[first_kept].heat() < @min_heat { first_kept += 1 }
  for index in reverse base..first_kept { @deferred.push(@stack[index].address()) }
  @stack.remove_range(base, first_kept)
}
