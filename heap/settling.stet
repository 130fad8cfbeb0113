// Brings a run up to date once it has been copied.

part proofs/settling

import ./forwarding { Forwarding }
import ./lines { Lines }
import ./pieces { Move }
import ./transfer { Transfer }
import ./words { Header, Link, nowhere, word_size }

// Points a copied run's links at the new addresses, lets their heat fade, and takes out the marks
// of recorded visits. Returns the number of objects.
pub inline fn settle(
  edit run: [u8],
  move: Move,
  table: Forwarding,
  edit visits: Visits,
  job: ProofOnly<Transfer>,
) -> Int {
  spec is_sound = can_settle(job, move, table) and old run == job.old_bytes(move.from, move.size)
  claim if is_sound { run == job.image()[8 * move.to..8 * (move.to + move.size)] }

  proof if is_sound { begun(job, move, run) }
  var at = 0, objects = 0
  while at < run.size {
    invariant if is_sound {
      at % 8 == 0
        and is_settled_up_to(job, move, run, at / 8)
        and job.heap.memory.is_boundary(move.from + at / 8)
    }

    header = Header { bits: run.load_le64(at) }
    proof if is_sound { at_header(job, move, run, at / 8) }
    objects += 1
    if header.is_unvisited_leaf() {
      proof if is_sound { bytes_are_kept(job, move, run, at / 8) }

      at += word_size + header.byte_count().round_up(word_size)
      continue
    }

    links_end = at + (1 + header.link_count()) * word_size
    spec unsettled = run
    if header.is_visited() {
      run.store_le64(at, header.without_flags().bits)
      proof if is_sound { word_is_stored(job, move, unsettled, run, at / 8) }
      visits.touch(move, at, word_size)
    }

    proof if is_sound and not header.is_visited() { word_is_kept(job, move, run, at / 8) }
    var is_header_touched = header.is_visited()
    for field in 0..header.link_count() {
      invariant if is_sound { is_settled_up_to(job, move, run, at / 8 + 1 + field) }

      link_at = at + (1 + field) * word_size
      link = Link { bits: run.load_le64(link_at) }
      spec earlier = run
      proof if is_sound {
        words.field_facts(job.heap.memory, move.from + at / 8, field)
        at_link(job, move, run, link_at / 8)
      }

      // Most links have no samples, and lead to an object in the same run. One subtraction tests
      // all of that. Heat and the flag of a visit lie above the target's 32 bits, so either makes
      // the bits larger than any address. An empty link's target is past the end of every run. A
      // target before this run wraps round to a huge number.
      within = link.bits -% u64(move.from)
      if within < move.size {
        proof if is_sound { quick_path_ages(job, move, link) }
        run.store_le64(link_at, within + move.to)
        proof if is_sound { word_is_stored(job, move, earlier, run, link_at / 8) }
        continue
      }

      if link.is_followed() {
        if not is_header_touched { visits.touch(move, at, word_size) }
        is_header_touched = true
        visits.touch(move, link_at, word_size)
      }

      target = if link.is_empty() { nowhere } else { table.new_address(link.target(), job) }
      run.store_le64(link_at, link.aged(target).bits)
      proof if is_sound { word_is_stored(job, move, earlier, run, link_at / 8) }
    }

    if header.is_visited() { visits.touch(move, links_end, header.byte_count()) }
    proof if is_sound { bytes_are_kept(job, move, run, at / 8) }
    at = links_end + header.byte_count().round_up(word_size)
  }

  proof if is_sound { ended(job, move, run, at / 8) }
  objects
}

pub spec fn can_settle(job: Transfer, move: Move, table: Forwarding) -> Bool {
  job.is_valid() and move.is_part_of(job) and table.is_for(job)
}

// A visit reads the link that it follows and that object's header, and then the header and the
// bytes of the target.
pub data Visits { before: Lines, after: Lines }

// Touches the bytes that start `at` bytes into a run, at its old address and its new one.
fn Visits.touch(edit self, move: Move, at: Int, bytes: Int) {
  @before.touch(move.from + at / word_size, bytes)
  @after.touch(move.to + at / word_size, bytes)
}
