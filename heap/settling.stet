// Brings a run up to date once it has been copied.

import ./forwarding { Forwarding }
import ./lines { Lines }
import ./pieces { Move }
import ./transfer { Transfer }
import ./words { Header, Link, nowhere, word_size }

// Points a copied run's links at the new addresses, lets their heat fade, and takes out the marks
// of recorded visits. Returns the number of objects.
pub inline fn settle(
  edit run: [u8],
  move: Move,
  table: Forwarding,
  edit visits: Visits,
  job: ProofOnly<Transfer>,
) -> Int {
  var at = 0, objects = 0
  while at < run.size {
    header = Header { bits: run.load_le64(at) }
    objects += 1
    if header.is_unvisited_leaf() {
      at += word_size + header.byte_count().round_up(word_size)
      continue
    }

    links_end = at + (1 + header.link_count()) * word_size
    if header.is_visited() {
      run.store_le64(at, header.without_flags().bits)
      visits.touch(move, at, word_size)
    }

    for link_at in at + word_size..links_end by word_size {
      link = Link { bits: run.load_le64(link_at) }

      // Most links have no samples, and lead to an object in the same run.
      within = link.bits -% u64(move.from)
      if within < move.size {
        run.store_le64(link_at, within + move.to)
        continue
      }

      if link.is_followed() {
        if not header.is_visited() { visits.touch(move, at, word_size) }
        visits.touch(move, link_at, word_size)
      }

      target = if link.is_empty() { nowhere } else { table.new_address(link.target(), job) }
      run.store_le64(link_at, link.aged(target).bits)
    }

    if header.is_visited() { visits.touch(move, links_end, header.byte_count()) }
    at = links_end + header.byte_count().round_up(word_size)
  }

  objects
}

// A visit reads the link that it follows and that object's header, and then the header and the
// bytes of the target.
pub data Visits { before: Lines, after: Lines }

// Touches the bytes that start `at` bytes into a run, at its old address and its new one.
fn Visits.touch(edit self, move: Move, at: Int, bytes: Int) {
  @before.touch(move.from + at / word_size, bytes)
  @after.touch(move.to + at / word_size, bytes)
}
