// Terms and lemmas about one channel, for rules/completing_one.stet.
part of proved

// Whether `live` has all that it had when `rest` began it, apart from the first `done` pieces'.
spec fn is_left_after(
  live: Channel<Int>,
  whole: Channel<Int>,
  rest: Channel<Int>,
  times: [Fraction],
  done: Int,
) -> Bool {
  is_end_of(live, whole) and rest.first <= live.first and match times.get(done - 1) {
    some(time) => every position in rest.first..whole.next_position() {
      (position < live.first) == whole.timing.is_before(position, time)
    }
    none => live.first == rest.first
  }
}

// Whether each of `whole`'s positions in the span is in the piece or else in `live`, and the
// earlier ones are in neither.
spec fn is_waiting(
  piece: Channel<Int>,
  live: Channel<Int>,
  whole: Channel<Int>,
  span: Span,
) -> Bool {
  whole.contains(piece)
    and is_end_of(live, whole)
    and piece.next_position() <= live.first
    and (every position in whole.first..piece.first {
      whole.timing.is_before(position, span.start)
    })
    and (every position in piece.first..piece.next_position() {
      whole.timing.is_during(position, span)
    })
    and (every position in piece.next_position()..live.first {
      not whole.timing.is_during(position, span)
    })
    and every position in live.first..live.next_position() {
      not whole.timing.is_before(position, span.start)
    }
}

proof fn the_next_piece_is_waiting(
  piece: Channel<Int>,
  live: Channel<Int>,
  earlier: Channel<Int>,
  rest: Channel<Int>,
  whole: Channel<Int>,
  spans: [Span],
  times: [Fraction],
  next: Int,
) {
  require run_between(spans, times), 0 <= next < spans.size
  require whole.is_divided_at(whole.first, spans[0].start)
  require piece.is_part_of(earlier, times, next), rest.is_part_of(earlier, times, times.size)
  require whole.contains(earlier), whole.first == earlier.first
  require is_left_after(live, whole, rest, times, next)
  claim is_waiting(piece, live, whole, spans[next])

  later_cuts_follow_more_samples(whole.timing, spans, times, next, times.size - 1)
  prove piece.next_position() <= rest.first
}

proof fn later_cuts_follow_more_samples(
  timing: Timing,
  spans: [Span],
  times: [Fraction],
  from: Int,
  to: Int,
) {
  require run_between(spans, times), 0 <= from <= to < times.size
  claim every position: Whole {
    if timing.is_before(position.number, times[from]) {
      timing.is_before(position.number, times[to])
    }
  }

  decreases to

  if from < to {
    later_cuts_follow_more_samples(timing, spans, times, from, to - 1)
    timing.later_times_follow_more_samples(spans[to].start, spans[to].end)
  }
}

proof fn a_waiting_piece_lines_up(
  piece: Channel<Int>,
  live: Channel<Int>,
  whole: Channel<Int>,
  span: Span,
) {
  require is_waiting(piece, live, whole, span)
  claim piece.can_complete_one_from(live, span)

  spec gap = Whole { number: live.first - piece.next_position() }
  spec seam = Whole {
    number: skip_before(whole.timing, piece.next_position(), live.first, span.start),
  }

  prove piece.length() == 0 or not whole.timing.is_before(piece.first, span.start)
  prove piece.meets(live, span, seam.number, gap.number)
}

// The first position in `from..to` that isn't before `time`, or else `to`.
spec fn skip_before(timing: Timing, from: Int, to: Int, time: Fraction) -> Int {
  claim from <= result <= max(from, to)
  claim result == from or timing.is_before(result - 1, time)
  claim result >= to or not timing.is_before(result, time)
  decreases to - from

  if from < to and timing.is_before(from, time) {
    skip_before(timing, from + 1, to, time)
  } else {
    from
  }
}

proof fn completing_gives_all_of_the_span(
  done: Channel<Int>,
  piece: Channel<Int>,
  live: Channel<Int>,
  rest: Channel<Int>,
  whole: Channel<Int>,
  span: Span,
) {
  require is_waiting(piece, live, whole, span), done.completes_one(piece, live, rest, span)
  claim whole.contains(done) and is_end_of(rest, whole)
  claim whole.is_divided_at(done.first, span.start)
  claim whole.is_divided_at(done.next_position(), span.end)

  spec seam = done.first + piece.length()
  whole.timing.later_times_follow_more_samples(span.start, span.end)
  prove every gap: Whole {
    if piece.lines_up_with(live, gap.number) { piece.next_position() + gap.number == live.first }
  } by {
    whole.timing.times_compare_as_positions(
      whole.timing.exact_time(live.first),
      piece.next_position() + gap.number,
      live.first,
    )
  }

  prove piece.meets(live, span, seam, live.first - piece.next_position())
  prove seam == live.first or rest.first == live.first
}

proof fn channels_that_line_up_keep_step(
  piece: Channel<Int>,
  live: Channel<Int>,
  seam: Int,
  offset: Int,
) {
  require piece.lines_up_with(live, seam - piece.next_position())
  claim piece.timing.exact_time(seam + offset).equals(live.timing.exact_time(live.first + offset))
}
