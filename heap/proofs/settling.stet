// Why settling a run a word at a time gives the words of the new layout.

part of settling

// The first few words of the run are the new ones, and the rest are still the old.
spec fn is_settled_up_to(job: Transfer, move: Move, run: [u8], done: Int) -> Bool {
  opaque

  claim if result { run.size == 8 * move.size and 0 <= done <= move.size }

  job.is_valid()
    and move.is_part_of(job)
    and run.size == 8 * move.size
    and 0 <= done <= move.size
    and every at in 0..move.size {
      words.word_at(run, 8 * at)
        == if at < done { job.new_word(move.to + at) } else { job.heap.memory.word(move.from + at) }
    }
}

proof fn begun(job: Transfer, move: Move, run: [u8]) {
  require job.is_valid(), move.is_part_of(job), run == job.old_bytes(move.from, move.size)
  claim is_settled_up_to(job, move, run, 0) and job.heap.memory.is_object(move.from)
}

proof fn ended(job: Transfer, move: Move, run: [u8], done: Int) {
  require is_settled_up_to(job, move, run, done), done >= move.size
  claim move.to + move.size <= job.size()
    and run == job.image()[8 * move.to..8 * (move.to + move.size)]

  transfer.image_has_words(job, run, move.to, move.size)
}

proof fn at_header(job: Transfer, move: Move, run: [u8], at: Int) {
  spec (memory, object) = (job.heap.memory, move.from + at)
  spec header = memory.header_at(object)

  require is_settled_up_to(job, move, run, at), at < move.size, memory.is_boundary(object)

  claim memory.is_object(object) and run.load_le64(8 * at) == header.bits
  claim at + header.size() <= move.size and memory.is_boundary(object + header.size())
  claim job.new_word(move.to + at)
    == if header.is_visited() { header.without_flags().bits } else { header.bits }
}

proof fn at_link(job: Transfer, move: Move, run: [u8], at: Int) {
  spec link = job.heap.memory.link_at(move.from + at)

  require is_settled_up_to(job, move, run, at),
    at < move.size,
    job.heap.memory.is_link(move.from + at)

  claim run.load_le64(8 * at) == link.bits and (link.is_empty() or job.survivors.has(link.target()))
  claim job.new_word(move.to + at)
    == link.aged(if link.is_empty() { nowhere } else { job.new_address(link.target()) }).bits

  transfer.target_survives(job, move.to + at)
}

// A link that takes the quick path gets just what `Link.aged` would give it.
proof fn quick_path_ages(job: Transfer, move: Move, link: Link) {
  spec within = link.bits -% u64(move.from)

  require job.is_valid(), move.is_part_of(job), within < move.size

  claim not link.is_empty() and not link.is_followed()
  claim link.aged(job.new_address(link.target())).bits == within + move.to

  transfer.source_goes_there(job, move.to + within)
}

proof fn word_is_kept(job: Transfer, move: Move, run: [u8], at: Int) {
  require is_settled_up_to(job, move, run, at),
    at < move.size,
    run.load_le64(8 * at) == job.new_word(move.to + at)
  claim is_settled_up_to(job, move, run, at + 1)
}

proof fn word_is_stored(job: Transfer, move: Move, before: [u8], after: [u8], at: Int) {
  require is_settled_up_to(job, move, before, at), at < move.size, after.size == before.size
  require after.load_le64(8 * at) == job.new_word(move.to + at)
  require every position in 0..before.size {
    8 * at <= position < 8 * at + 8 or after[position] == before[position]
  }

  claim is_settled_up_to(job, move, after, at + 1)
}

proof fn bytes_are_kept(job: Transfer, move: Move, run: [u8], at: Int) {
  spec (memory, object) = (job.heap.memory, move.from + at)
  spec (first, end) = (at + 1 + memory.links_of(object), at + memory.size_of(object))

  require is_settled_up_to(job, move, run, first), memory.is_object(object), end <= move.size

  claim is_settled_up_to(job, move, run, end)

  prove every word in first..end {
    job.new_word(move.to + word) == memory.word(move.from + word)
  } by {
    prove memory.roles[move.from + word] == :bytes
      and job.sources()[move.to + word] == move.from + word
  }
}
