// Completing pieces does no harm, whatever pieces and spans it accepts.
part of proved

// Every sample and loss is afterward in some part, at the position that it had.
pub proof fn completing_pieces_drops_nothing(
  before: Backlog<Int>,
  after: Backlog<Int>,
  index: Int,
  position: Whole,
) {
  require is_completed(before, after), 0 <= index <= before.pieces.size
  require before.has(index, position.number)
  claim any i in 0..=after.pieces.size {
    after.has(i, position.number)
      and after.at(i, position.number) == before.at(index, position.number)
  }

  parts_are_due_in_order(before)
  prove before.gives(index, position.number) or after.has(index, position.number)
}

// Every sample and loss that a part has afterward came from some part.
pub proof fn completing_pieces_adds_nothing(
  before: Backlog<Int>,
  after: Backlog<Int>,
  index: Int,
  position: Whole,
) {
  require is_completed(before, after), 0 <= index <= before.pieces.size
  require after.has(index, position.number)
  claim any i in 0..=before.pieces.size {
    before.has(i, position.number)
      and before.at(i, position.number) == after.at(index, position.number)
  }

  parts_are_due_in_order(before)
  prove before.lacks(index, position.number) or before.has(index, position.number)
}

// No position is in two parts afterward, so none is repeated. Nor was it before, so none is merged.
pub proof fn completing_pieces_repeats_nothing(
  before: Backlog<Int>,
  after: Backlog<Int>,
  one: Int,
  other: Int,
  position: Whole,
) {
  require is_completed(before, after), 0 <= one < other <= before.pieces.size
  claim not (after.has(one, position.number) and after.has(other, position.number))
  claim not (before.has(one, position.number) and before.has(other, position.number))

  parts_are_due_in_order(before)
  prove if before.gives(one, position.number) or before.gives(other, position.number) {
    any i in 0..=before.pieces.size { before.lacks(i, position.number) }
  }
}

// A position has the same time in any part before as in any part afterward, however they number it.
pub proof fn completing_pieces_moves_nothing(
  before: Backlog<Int>,
  after: Backlog<Int>,
  index: Int,
  position: Int,
) {
  spec time = before.live.timing.exact_time(position)

  require is_completed(before, after), 0 <= index <= before.pieces.size

  claim time.equals(time_in(before, index, position))
  claim time.equals(time_in(after, index, position))

  if index < before.pieces.size {
    spec timing = before.pieces[index].timing
    prove before.live.can_share_with(before.pieces[index], before.spans[index], before.start(0))
    prove after.part(index).timing == timing
      and after.part(before.pieces.size).timing == before.live.timing
    timing.has_the_times_of(before.live.timing, position - timing.origin_in(before.live.timing))
  }
}

// What `complete_pieces` claims of each channel when it succeeds.
spec fn is_completed(before: Backlog<Int>, after: Backlog<Int>) -> Bool {
  follow_each_other(before.spans) and before.can_complete_all() and after.completes_all(before)
}

// The time that a part's own timing gives to a position.
spec fn time_in(backlog: Backlog<Int>, index: Int, position: Int) -> Ratio {
  part = backlog.part(index)
  part.timing.exact_time(part.first + position - backlog.start(index))
}

proof fn parts_are_due_in_order(backlog: Backlog<Int>) {
  require follow_each_other(backlog.spans), backlog.can_complete_all()
  claim every i in 0..=backlog.pieces.size {
    backlog.start(i) <= backlog.due_start(i) <= backlog.due_end(i)
      and backlog.end(i) <= backlog.due_end(i)
  }

  claim every later in 0..=backlog.pieces.size {
    every earlier in 0..later { backlog.due_end(earlier) <= backlog.due_start(later) }
  }

  backlog.spans_are_in_order()
  prove every i, piece in backlog.pieces {
    backlog.due_start(i) <= backlog.due_end(i)
      and backlog.start(i) <= backlog.due_start(i)
      and backlog.end(i) <= backlog.due_end(i)
      and backlog.end(i) <= backlog.live.first
  } by {
    spec span = backlog.spans[i]
    prove backlog.live.can_share_with(piece, span, backlog.start(0))
    backlog.live.timing.later_times_have_later_positions(span.start, span.end)
    piece.timing.compares_as(backlog.live.timing, piece.next_position() - 1, span.end)
  }
}
