// Terms and lemmas for the proof that moving the shares completes a backlog.
part of channel

// Positions only ever move to earlier bundles.
internal spec fn Share.is_sound(self) -> Bool {
  @has.from.value() <= min(@has.to.value(), @gets.from.value())
    and max(@has.to.value(), @gets.from.value()) <= @gets.to.value()
}

internal spec fn Share.gives(self, position: Int) -> Bool {
  @has.has(position) and position < @gets.from.value()
}

internal spec fn Share.lacks(self, position: Int) -> Bool {
  @gets.has(position) and position >= @has.to.value()
}

// Whether the shares get positions in order, and the last lacks none.
internal spec fn are_planned(shares: [Share]) -> Bool {
  (every share in shares { share.is_sound() })
    and (shares.last() is some(live) and live.gets.to.value() == live.has.to.value())
    and every later in 0..shares.size {
      every earlier in 0..later {
        shares[earlier].gets.to.value() <= shares[later].gets.from.value()
      }
    }
}

// Whether they have to give just what they lack, in order.
internal spec fn are_balanced(shares: [Share]) -> Bool {
  are_planned(shares)
    and (every later in 0..shares.size {
      every earlier in 0..later {
        not shares[earlier].gives(shares[earlier].has.from.value())
          or not shares[later].gives(shares[later].has.from.value())
          or min(shares[earlier].has.to.value(), shares[earlier].gets.from.value())
            <= shares[later].has.from.value()
      }
    })
    and every position: Whole {
      (any share in shares { share.gives(position.number) })
        == any share in shares { share.lacks(position.number) }
    }
}

internal spec fn Channel.fits(self, share: Share) -> Bool {
  @length() == share.has.length() and @has_room_for(share.gets.to.value() - share.has.to.value())
}

internal spec fn Channel.is_share_of(self, original: Channel<Sample>, share: Share) -> Bool {
  @timing == original.timing
    and @due_from() == original.due_from()
    and @first == original.first + share.gets.from.value() - share.has.from.value()
    and @length() == share.gets.length()
}

// Whether two channels, whose positions are these runs, are the same wherever the runs meet.
internal spec fn Channel.agrees_with(
  self,
  run: Run,
  other: Channel<Sample>,
  other_run: Run,
) -> Bool {
  every position in @first..@next_position() {
    place = run.from.value() + position - @first
    if other_run.has(place) {
      identical(@at(position), other.at(other.first + place - other_run.from.value()))
    }
  }
}

// Whether `surplus` has this channel's positions from before its share, and `rest` has the others.
spec fn Channel.parts_with(
  self,
  surplus: Channel<Sample>,
  rest: Channel<Sample>,
  share: Share,
) -> Bool {
  skipped = share.gets.from.value() - share.has.from.value()
  surplus.length() == min(skipped, @length())
    and (surplus.length() == 0 or (@contains(surplus) and surplus.first == @first))
    and rest.length() == @length() - surplus.length()
    and (rest.length() == 0 or @contains(rest))
    and rest.first == @first + skipped
    and rest.timing == @timing
    and rest.due_from() == @due_from()
    and rest.is_cut_short == @is_cut_short
}

spec fn Channel.goes_on_from(self, original: Channel<Sample>, count: Int) -> Bool {
  @contains(original) and @first == original.first and @length() == original.length() + count
}

// Whether the positions from `seam` on, which begin the run that it lacked, agree with `late`'s.
spec fn Channel.got_from(self, late: Channel<Sample>, run: Run, seam: Int, lacked: Run) -> Bool {
  every position in seam..@next_position() {
    place = lacked.from.value() + position - seam
    if run.has(place) {
      identical(@at(position), late.at(late.first + place - run.from.value()))
    }
  }
}

// Whether this is `piece`, followed by what it lacked of `late`, whose positions are `run`.
spec fn Channel.is_joined_to(
  self,
  piece: Channel<Sample>,
  late: Channel<Sample>,
  run: Run,
  lacked: Run,
) -> Bool {
  from = late.first + run.count_before(lacked.from.value())
  @goes_on_from(piece, run.count_in(lacked))
    and every position in piece.next_position()..@next_position() {
      identical(@at(position), late.at(from + position - piece.next_position()))
    }
}

internal spec fn Backlog.has_share(self, index: Int, share: Share) -> Bool {
  share.has.has_bounds(@start(index), @end(index))
    and share.gets.has_bounds(@due_start(index), @due_end(index))
}

internal spec fn Backlog.has_shares(self, shares: [Share]) -> Bool {
  shares.size == @pieces.size + 1 and every i, share in shares { @has_share(i, share) }
}

internal spec fn Backlog.has_plan(self, shares: [Share]) -> Bool {
  opaque
  @has_shares(shares) and are_balanced(shares) and every i, share in shares { @part(i).fits(share) }
}

proof fn spans_follow(timing: Timing, spans: [Span], earlier: Int, later: Int) {
  require follow_each_other(spans), 0 <= earlier < later < spans.size
  claim timing.position_from(spans[earlier].end) <= timing.position_from(spans[later].start)
  decreases later

  timing.later_times_have_later_positions(spans[later - 1].end, spans[later].start)
  timing.later_times_have_later_positions(spans[later - 1].start, spans[later - 1].end)
  if earlier < later - 1 { spans_follow(timing, spans, earlier, later - 1) }
}

internal proof fn Backlog.spans_are_in_order(self) {
  require follow_each_other(@spans)
  claim every later in 0..=@spans.size {
    every earlier in 0..later { @due_end(earlier) <= @due_start(later) }
  } by {
    if later < @spans.size {
      spans_follow(@live.timing, @spans, earlier, later)
    } else if earlier < later - 1 {
      spans_follow(@live.timing, @spans, earlier, later - 1)
      @live.timing.later_times_have_later_positions(@spans[later - 1].start, @spans[later - 1].end)
    }
  }
}

internal proof fn Backlog.is_balanced_as(self, shares: [Share]) {
  require @has_shares(shares), follow_each_other(@spans), every share in shares { share.is_sound() }
  require every i, piece in @pieces { @live.can_share_with(piece, @spans[i], @start(0)) }
  claim are_planned(shares) and @can_complete_all() == are_balanced(shares)
  claim @has_plan(shares) == are_balanced(shares)

  @spans_are_in_order()
  prove every i, share in shares {
    every position: Whole {
      share.gives(position.number) == @gives(i, position.number)
        and share.lacks(position.number) == @lacks(i, position.number)
    }
  }
}

internal proof fn Backlog.is_completed_by(self, original: Backlog<Sample>, shares: [Share]) {
  require original.has_shares(shares), @pieces.size == original.pieces.size
  require every i in 0..shares.size { @part(i).is_share_of(original.part(i), shares[i]) }
  require every i in 0..shares.size {
    every j in 0..shares.size {
      @part(i).agrees_with(shares[i].gets, original.part(j), shares[j].has)
    }
  }

  require @live.is_cut_short == original.live.is_cut_short,
    every piece in @pieces { piece.is_cut_short }
  claim @completes_all(original)

  prove @part(@pieces.size).is_share_of(original.part(@pieces.size), shares[@pieces.size])

  prove every i in 0..shares.size { shares[i].gets.has_bounds(@start(i), @end(i)) }
}
