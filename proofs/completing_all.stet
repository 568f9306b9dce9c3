// Terms and lemmas for rules/completing_all.stet.
part of proved

spec fn Recorder.backlog(self, name: Text) -> Backlog<Int> {
  require @live.channels.has(name)

  backlog_of(name, @waiting, @live.channels[name])
}

// What holds between any two steps.
spec fn Recorder.is_sound(self) -> Bool {
  @live.has_names_of(@uncut)
    and are_before(spans_of(@waiting), @last_cut)
    and (every piece in @waiting { piece.bundle.has_names_of(@uncut) })
    and (every name, whole in @uncut.channels { is_spread(whole, @backlog(name), @last_cut) })
    and every piece in @handed_on {
      piece.bundle.has_names_of(@uncut) and every name, whole in @uncut.channels {
        is_final(piece.bundle.channels[name], whole, piece.span)
      }
    }
}

// Whether the spans are in order, and end by this time.
spec fn are_before(spans: [Span], time: Fraction) -> Bool {
  every later, span in spans {
    not time.value().is_below(span.end.value())
      and every earlier in 0..later { not span.start.value().is_below(spans[earlier].end.value()) }
  }
}

// The first position from `time` on that the channel has, or will have.
spec fn due_at(whole: Channel<Int>, time: Fraction) -> Int {
  max(whole.first, whole.timing.position_from(time))
}

spec fn is_due_in(whole: Channel<Int>, span: Span, position: Int) -> Bool {
  due_at(whole, span.start) <= position < due_at(whole, span.end)
}

// Whether the pieces and the live channel are stretches of `whole`, in order. The pieces have just
// those positions before the live channel's that are due in their spans, each in its own piece or a
// later one. Any that follow, up to the last cut, are due in one of the spans too.
spec fn is_spread(whole: Channel<Int>, backlog: Backlog<Int>, last_cut: Fraction) -> Bool {
  opaque
  Backlog { pieces, spans, live } = backlog
  is_end_of(live, whole)
    and live.first <= due_at(whole, last_cut)
    and (every i, piece in pieces {
      whole.contains(piece)
        and piece.is_cut_short
        and piece.first <= due_at(whole, spans[i].start)
        and piece.next_position() <= min(live.first, due_at(whole, spans[i].end))
        and every earlier in 0..i { pieces[earlier].next_position() <= piece.first }
    })
    and every position: Whole {
      (any i in 0..spans.size { is_due_in(whole, spans[i], position.number) })
        == (live.first <= position.number < due_at(whole, last_cut) or any i in 0..pieces.size {
          pieces[i].first <= position.number < pieces[i].next_position()
        })
    }
}

spec fn is_divided(whole: Channel<Int>, backlog: Backlog<Int>, last_cut: Fraction) -> Bool {
  backlog.live.is_part_of(whole, [last_cut], 1) and every i, piece in backlog.pieces {
    piece.is_part_of(whole, [backlog.spans[i].start, backlog.spans[i].end], 1)
  }
}

// Whether the piece has all that its span will ever have, and nothing else.
spec fn is_final(piece: Channel<Int>, whole: Channel<Int>, span: Span) -> Bool {
  whole.contains(piece)
    and piece.is_cut_short
    and piece.first == due_at(whole, span.start)
    and piece.next_position() == due_at(whole, span.end)
}

proof fn arrivals_keep_it_sound(before: Recorder, after: Recorder) {
  require before.is_sound(),
    identical(after, Recorder { ..before, uncut: after.uncut, live: after.live })
  require after.uncut.has_names_of(before.uncut), after.live.has_names_of(before.uncut)
  require every name, whole in after.uncut.channels {
    if is_end_of(before.live.channels[name], before.uncut.channels[name]) {
      got_the_same(
        whole,
        before.uncut.channels[name],
        after.live.channels[name],
        before.live.channels[name],
      )
    }
  }

  claim after.is_sound()

  prove every name, whole in after.uncut.channels {
    is_spread(whole, after.backlog(name), after.last_cut)
      and whole.contains(before.uncut.channels[name])
      and whole.first == before.uncut.channels[name].first
  } by {
    prove identical(after.backlog(name).pieces, before.backlog(name).pieces)
    an_arrival_keeps_it_spread(
      whole,
      before.uncut.channels[name],
      before.backlog(name),
      after.backlog(name),
      after.last_cut,
    )
  }
}

proof fn an_arrival_keeps_it_spread(
  whole: Channel<Int>,
  earlier: Channel<Int>,
  before: Backlog<Int>,
  after: Backlog<Int>,
  last_cut: Fraction,
) {
  require is_spread(earlier, before, last_cut),
    identical(after.pieces, before.pieces),
    after.spans == before.spans
  require if is_end_of(before.live, earlier) {
    got_the_same(whole, earlier, after.live, before.live)
  }

  claim is_spread(whole, after, last_cut)
    and whole.contains(earlier)
    and whole.first == earlier.first
}

proof fn a_cut_keeps_it_spread(
  whole: Channel<Int>,
  before: Backlog<Int>,
  after: Backlog<Int>,
  piece: Channel<Int>,
  span: Span,
  time: Fraction,
) {
  require is_spread(whole, before, span.start), before.live.splits_into(piece, after.live, time)
  require identical(after.pieces, before.pieces + [piece]), after.spans == before.spans + [span]
  require not span.end.value().is_below(time.value())
  claim is_spread(whole, after, span.end)

  whole.timing.later_times_have_later_positions(span.start, span.end)
  whole.timing.later_times_have_later_positions(time, span.end)
  prove piece.length() == 0 or whole.timing.is_before(after.live.first - 1, time)
  prove after.live.first <= due_at(whole, span.end)
  spec count = before.pieces.size
  prove identical(after.pieces[count], piece) and after.spans[count] == span
  prove every i in 0..count {
    identical(after.pieces[i], before.pieces[i]) and after.spans[i] == before.spans[i]
  }
}

proof fn it_has_one_numbering(whole: Channel<Int>, backlog: Backlog<Int>, last_cut: Fraction) {
  require is_spread(whole, backlog, last_cut), are_before(backlog.spans, last_cut)
  claim whole.timing.keeps_step_with(whole.timing) and whole.timing.origin_in(whole.timing) == 0
  claim every i, span in backlog.spans {
    backlog.start(i) == backlog.pieces[i].first
      and backlog.end(i) == backlog.pieces[i].next_position()
      and backlog.due_start(i) == min(due_at(whole, span.start), whole.next_position())
      and backlog.due_end(i) == min(due_at(whole, span.end), whole.next_position())
      and due_at(whole, span.start) <= due_at(whole, span.end) <= due_at(whole, last_cut)
  }

  claim every later, span in backlog.spans {
    every earlier in 0..later {
      due_at(whole, backlog.spans[earlier].end) <= due_at(whole, span.start)
    }
  }

  whole.timing.keeps_step_from(whole.timing, 0, 0)
  prove every later, span in backlog.spans {
    every earlier in 0..later {
      due_at(whole, backlog.spans[earlier].end) <= due_at(whole, span.start)
    }
  } by {
    whole.timing.later_times_have_later_positions(backlog.spans[earlier].end, span.start)
  }

  prove every span in backlog.spans {
    due_at(whole, span.start) <= due_at(whole, span.end) <= due_at(whole, last_cut)
  } by {
    whole.timing.later_times_have_later_positions(span.start, span.end)
    whole.timing.later_times_have_later_positions(span.end, last_cut)
  }
}

proof fn it_can_be_completed(whole: Channel<Int>, backlog: Backlog<Int>, last_cut: Fraction) {
  require is_spread(whole, backlog, last_cut), are_before(backlog.spans, last_cut)
  claim backlog.can_complete_all()

  spec count = backlog.pieces.size
  it_has_one_numbering(whole, backlog, last_cut)
  prove every i, piece in backlog.pieces {
    backlog.live.can_share_with(piece, backlog.spans[i], backlog.start(0))
  }

  prove every j in 0..=count {
    every position: Whole {
      if backlog.gives(j, position.number) {
        any i in 0..=count { backlog.lacks(i, position.number) }
      }
    }
  } by {
    prove if backlog.gives(j, position.number) {
      any i in 0..count { is_due_in(whole, backlog.spans[i], position.number) }
    }
  }

  prove every i in 0..count {
    every position: Whole {
      if backlog.lacks(i, position.number) {
        any j in 0..=count { backlog.gives(j, position.number) }
      }
    }
  } by {
    prove if backlog.lacks(i, position.number) and position.number >= backlog.live.first {
      backlog.gives(count, position.number)
    }
  }
}

proof fn completing_divides_it(
  whole: Channel<Int>,
  before: Backlog<Int>,
  after: Backlog<Int>,
  last_cut: Fraction,
) {
  require is_spread(whole, before, last_cut), are_before(before.spans, last_cut)
  require before.can_complete_all(), after.completes_all(before), after.spans == before.spans
  claim is_spread(whole, after, last_cut) and is_divided(whole, after, last_cut)

  spec count = before.pieces.size
  it_has_one_numbering(whole, before, last_cut)
  prove every j in 0..=count {
    whole.contains(before.part(j)) and before.start(j) == before.part(j).first
  }

  prove after.part(count).timing == whole.timing
  prove every i in 0..=count {
    after.part(i).timing == whole.timing and after.start(i) == after.part(i).first
  }

  prove every i in 0..=count {
    every position in after.part(i).first..after.part(i).next_position() {
      after.part(i).at(position) == whole.at(position)
    }
  } by {
    completing_all_adds_nothing(before, after, i, Whole { number: position })
  }

  prove every i, piece in after.pieces {
    piece.first == before.due_start(i)
      and piece.next_position() == before.due_end(i)
      and whole.contains(piece)
      and piece.is_cut_short
  } by {
    prove identical(piece, after.part(i))
  }

  prove after.live.first == min(due_at(whole, last_cut), whole.next_position()) by {
    spec position = Whole { number: after.live.first }
    prove not any i in 0..count { is_due_in(whole, before.spans[i], position.number) }
      or position.number == whole.next_position()
  }

  prove is_end_of(after.live, whole)
  prove is_spread(whole, after, last_cut)
}

proof fn handing_on_keeps_it_spread(
  whole: Channel<Int>,
  before: Backlog<Int>,
  after: Backlog<Int>,
  last_cut: Fraction,
  index: Int,
) {
  require is_spread(whole, before, last_cut), are_before(before.spans, last_cut)
  require 0 <= index < before.pieces.size,
    before.pieces[index].is_finished_with(before.spans[index])
  require identical(after.pieces, before.pieces.without(index)),
    after.spans == before.spans.without(index)
  require identical(after.live, before.live)
  claim is_spread(whole, after, last_cut)
    and is_final(before.pieces[index], whole, before.spans[index])

  it_has_one_numbering(whole, before, last_cut)
  spec piece = before.pieces[index]
  prove piece.length() == 0 or whole.timing.is_during(piece.first, before.spans[index])
  prove is_final(piece, whole, before.spans[index])
  prove every i in 0..before.pieces.size {
    moved = if i < index { i } else { i - 1 }
    i == index
      or (identical(after.pieces[moved], before.pieces[i])
        and after.spans[moved] == before.spans[i])
  }
}

proof fn parts_are_due_in_order(backlog: Backlog<Int>) {
  require follow_each_other(backlog.spans), backlog.can_complete_all()
  claim every i in 0..=backlog.pieces.size {
    backlog.start(i) <= backlog.due_start(i) <= backlog.due_end(i)
      and backlog.end(i) <= backlog.due_end(i)
  }

  claim every later in 0..=backlog.pieces.size {
    every earlier in 0..later { backlog.due_end(earlier) <= backlog.due_start(later) }
  }

  backlog.spans_are_in_order()
  prove every i, piece in backlog.pieces {
    backlog.due_start(i) <= backlog.due_end(i)
      and backlog.start(i) <= backlog.due_start(i)
      and backlog.end(i) <= backlog.due_end(i)
      and backlog.end(i) <= backlog.live.first
  } by {
    spec span = backlog.spans[i]
    prove backlog.live.can_share_with(piece, span, backlog.start(0))
    backlog.live.timing.later_times_have_later_positions(span.start, span.end)
    piece.timing.compares_as(backlog.live.timing, piece.next_position() - 1, span.end)
  }
}
