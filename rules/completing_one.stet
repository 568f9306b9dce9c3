// The rules of `complete_piece` that span several calls.
part of proved

// Whatever piece and span it's given, a completion that succeeds moves no sample in time.
pub proof fn completing_one_moves_no_sample(
  done: Channel<Int>,
  piece: Channel<Int>,
  live: Channel<Int>,
  rest: Channel<Int>,
  span: Span,
  position: Int,
) {
  require done.completes_one(piece, live, rest, span), live.first <= position < rest.first

  spec renumbered = done.first + piece.length() + position - live.first

  claim done.at(renumbered) == live.at(position)
  claim done.timing.exact_time(renumbered).equals(live.timing.exact_time(position))

  spec seam = done.first + piece.length()
  prove every gap: Whole {
    if piece.meets(live, span, seam, gap.number) { seam == piece.next_position() + gap.number }
  } by {
    spec next = piece.next_position() + gap.number
    piece.timing.samples_are_in_order(seam, next, span.end)
  }

  channels_that_line_up_keep_step(piece, live, seam, position - live.first)
}

// If there's been no cut since the late samples arrived, completing the pieces one by one is never
// refused, and gives what cutting afterward would have. They were cut from `earlier`, which left
// `rest`. The same samples and losses then made `earlier` into `whole`, and `rest` into `live`.
pub fn complete_one_by_one(
  edit pieces: [Bundle<Int>],
  edit live: Bundle<Int>,
  spans: [Span],
  times: [Fraction],
  earlier: Bundle<Int>,
  rest: Bundle<Int>,
  whole: Bundle<Int>,
) {
  proved require are_spans_of(spans, times, whole), earlier.divides_into(pieces, rest, times)
  proved require whole.has_names_of(earlier)
    and live.has_names_of(whole)
    and every name, channel in whole.channels {
      got_the_same(channel, earlier.channels[name], live.channels[name], rest.channels[name])
    }

  claim succeeds and whole.divides_into(pieces, live, times)

  for next, span in spans {
    invariant every i, piece in pieces {
      if i < next { piece.is_part_of(whole, times, i) } else { identical(piece, (old pieces)[i]) }
    }

    invariant live.has_names_of(whole) and every name, channel in live.channels {
      is_left_after(channel, whole.channels[name], rest.channels[name], times, next)
    }

    spec waiting = pieces[next]
    spec before = live
    prove waiting.is_part_of(earlier, times, next)
    prove every name, channel in waiting.channels {
      is_waiting(channel, before.channels[name], whole.channels[name], span)
    } by {
      the_next_piece_is_waiting(
        channel,
        before.channels[name],
        earlier.channels[name],
        rest.channels[name],
        whole.channels[name],
        spans,
        times,
        next,
      )
    }

    prove every name, channel in waiting.channels {
      channel.can_complete_one_from(before.channels[name], span)
    } by {
      a_waiting_piece_lines_up(channel, before.channels[name], whole.channels[name], span)
    }

    prove live.can_complete_one(waiting, span)
    live.complete_piece(edit pieces[next], span)
    prove every name, channel in pieces[next].channels {
      channel.is_part_of(whole.channels[name], times, next)
        and is_left_after(
          live.channels[name],
          whole.channels[name],
          rest.channels[name],
          times,
          next + 1,
        )
    } by {
      completing_gives_all_of_the_span(
        channel,
        waiting.channels[name],
        before.channels[name],
        live.channels[name],
        whole.channels[name],
        span,
      )
      whole.channels[name].timing.later_times_follow_more_samples(span.start, span.end)
    }
  }

  prove every name, channel in live.channels {
    channel.is_part_of(whole.channels[name], times, times.size)
  }
}

// Whether each span runs from one cut to the next, and the first begins early enough.
spec fn are_spans_of(spans: [Span], times: [Fraction], whole: Bundle<Int>) -> Bool {
  run_between(spans, times) and every _, channel in whole.channels {
    if spans.first() is some(span) { channel.is_divided_at(channel.first, span.start) }
  }
}

spec fn run_between(spans: [Span], times: [Fraction]) -> Bool {
  spans.size == times.size and every i, span in spans {
    span.end == times[i] and (i == 0 or span.start == times[i - 1])
  }
}
