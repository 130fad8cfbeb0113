// Why the pieces hold all of a plan, and why no two moves overlap.

part of pieces

// How many words the plan has before one of its runs.
spec fn words_before(plan: [List<Run>], list: Int, index: Int) -> Int {
  if not (0 <= list < plan.size and 0 <= index <= plan[list].size) { return 0 }
  transfer.all_words(plan[..list]).size + transfer.words_in(plan[list][..index]).size
}

spec fn Share.is_in(self, plan: [List<Run>]) -> Bool {
  0 <= @list < plan.size
    and 0 <= @first <= @first + @count <= plan[@list].size
    and @start == words_before(plan, @list, @first)
    and @end == words_before(plan, @list, @first + @count)
    and @start < @end
}

// The shares lie end to end, up to `end`.
spec fn are_shares(plan: [List<Run>], shares: [Share], end: Int) -> Bool {
  (shares.last()?.end else 0) == end
    and (every share in shares { share.is_in(plan) })
    and every index in 0..shares.size {
      shares[index].start == if index == 0 { 0 } else { shares[index - 1].end }
    }
}

spec fn has_sources(job: Transfer, list: [Run], start: Int, end: Int) -> Bool {
  runs.are_live(job.heap, list)
    and 0 <= start < end <= job.size()
    and job.sources()[start..end] == transfer.words_in(list)
}

proof fn share_has_words(plan: [List<Run>], share: Share) {
  require share.is_in(plan)

  spec all = transfer.all_words(plan)
  claim 0 <= share.start and share.end <= all.size
  claim all[share.start..share.end]
    == transfer.words_in(plan[share.list][share.first..][..share.count])

  (list, last) = (plan[share.list], share.first + share.count)
  own = list[share.first..][..share.count]
  prove plan == plan[..share.list] + [list] + plan[share.list + 1..]
  prove list[..last] == list[..share.first] + own
  prove list == list[..share.first] + own + list[last..]
}

pub proof fn any_order_fills(
  job: Transfer,
  moves: [Move],
  reordered: [Move],
  start: Int,
  end: Int,
) {
  require fill(job, moves, start, end), is_permutation(reordered, moves)
  claim fill(job, reordered, start, end)
}

pub proof fn move_facts(job: Transfer, move: Move) {
  require move.is_part_of(job)
  claim runs.is_live_span(job.heap, move.from, move.from + move.size)
  claim move.from + move.size <= job.heap.memory.roles.size
  claim every at in move.to..move.to + move.size { job.sources()[at] == move.from + at - move.to }
}

// If one move starts within another, it also lands within it.
pub proof fn overlaps_stay(job: Transfer, a: Move, b: Move) {
  require job.is_valid(), a.is_part_of(job), b.is_part_of(job)
  claim if a.from <= b.from < a.from + a.size { b.to - a.to == b.from - a.from }

  if a.from <= b.from < a.from + a.size {
    transfer.sources_differ(job, b.to, a.to + b.from - a.from)
  }
}

pub proof fn pieces_are_in_order(job: Transfer, all: [Piece], earlier: Int, later: Int) {
  require make_up(job, all), 0 <= earlier < later < all.size
  decreases later
  claim all[earlier].end <= all[later].start

  if earlier < later - 1 { pieces_are_in_order(job, all, earlier, later - 1) }
}

// No move starts within another, unless they're the same.
pub proof fn moves_are_apart(job: Transfer, all: [Piece], one: Int, a: Move, other: Int, b: Move) {
  require make_up(job, all), 0 <= one < all.size, 0 <= other < all.size
  require all[one].moves.has(a), all[other].moves.has(b)
  claim if a.from <= b.from < a.from + a.size { a == b }

  overlaps_stay(job, a, b)
  if one != other {
    pieces_are_in_order(job, all, min(one, other), max(one, other))
  }
}

pub proof fn word_has_piece(job: Transfer, all: [Piece], count: Int, at: Int) {
  require make_up(job, all), 0 < count <= all.size, 0 <= at < all[count - 1].end
  decreases count
  claim any piece in all { piece.start <= at < piece.end }

  if at < all[count - 1].start { word_has_piece(job, all, count - 1, at) }
}
