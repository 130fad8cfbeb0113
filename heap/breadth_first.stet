// Ordinary breadth-first copying (Cheney's algorithm).

import ./copier { Copier }
import ./words { Address }

pub fn copy_all(edit copier: Copier, roots: [Address]) {
  for root in roots { _ = copier.forward(root) }

  // The copies that haven't been scanned yet are the queue.
  var scan = 0
  while scan < copier.to.size() {
    header = copier.to.header(scan)
    for field in 0..header.link_count() {
      at = words.link_address(Address(scan), field)
      if not copier.to.link(at).is_empty() { copier.update_link(at) }
    }

    scan += header.size()
  }
}
