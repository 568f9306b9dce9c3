// `complete_pieces` for one channel. Each cut takes whatever has arrived from before its time, so a
// late position may be in any later piece, or still in the live channel.
part of channel

// Why one channel of the waiting pieces can't be completed. An Int is a piece's index, and a
// Fraction is the time of a position.
pub type Obstacle =
  | misaligned(Int, Mismatch)
  | wrong_span(Int)
  | gap(Fraction)
  | overlap(Fraction)
  | skipped_piece(Fraction)

pub Obstacle is Shown {
  fn text(self) -> Text {
    match self {
      :misaligned(index, mismatch) => "{mismatch}, comparing piece {index} with the live bundle"
      :wrong_span(index) => "goes past the end of its span in piece {index}"
      :gap(time) => "would have a gap at {time} s, which was left out or cut away"
      :overlap(time) => "is repeated or out of order at {time} s"
      :skipped_piece(time) => "has a position at {time} s, whose piece was left out"
    }
  }
}

// The positions that one bundle has of a channel, and those that it gets once the pieces are
// completed. Both are by the live channel's numbers.
internal data Share { has: Run, gets: Run }

// What each bundle has from before its span.
fn surpluses_of(shares: [Share]) -> List<Run> {
  claim result.size == shares.size and every i, run in result {
    run.from.value() == shares[i].has.from.value()
      and run.to.value() == min(shares[i].has.to.value(), shares[i].gets.from.value())
  }

  shares.map(share => Run { from: share.has.from, to: lower(share.has.to, share.gets.from) })
}

// What later bundles have of each one's span.
fn shortfalls_of(shares: [Share]) -> List<Run> {
  claim result.size == shares.size and every i, run in result {
    run.from.value() == max(shares[i].has.to.value(), shares[i].gets.from.value())
      and run.to.value() == shares[i].gets.to.value()
  }

  shares.map(share => Run { from: higher(share.has.to, share.gets.from), to: share.gets.to })
}

// Whether it has reached the span's end, and has no position outside the span.
internal fn Channel.is_finished(self, span: Span) -> Bool {
  claim result == @is_finished_with(span)

  end = @end_time()
  proof end.value().equals_compare_alike(@timing.exact_time(@next_position()), span.end.value())
  not end.is_below(span.end)
    and not @has_positions_before(span.start)
    and not @has_positions_from(span.end)
}

// Returns the share of the piece that follows those with the `earlier` shares.
internal fn Channel.share_for(self, piece: Channel<Sample>, span: Span, earlier: [Share]) -> Share
    fails Obstacle {
  spec start = piece.first + piece.timing.origin_in(@timing)
  spec oldest = earlier.last()?.gets.to.value() else start

  claim succeeds == @can_share_with(piece, span, oldest)
  claim if succeeds {
    result.has.has_bounds(start, start + piece.length())
      and result.gets.has_bounds(@cut_at(span.start, oldest), @cut_at(span.end, oldest))
      and result.is_sound()
  }

  proof @timing.later_times_have_later_positions(span.start, span.end)
  proof if piece.timing.keeps_step_with(@timing) {
    piece.timing.compares_as(@timing, piece.next_position() - 1, span.end)
  }

  has = @run_of(piece) else fail @misalignment(piece, earlier.size)
  if piece.has_positions_from(span.end) { fail Obstacle.wrong_span(earlier.size) }

  // Whatever came before the oldest piece was handed on or cut away.
  from = higher(earlier.last()?.gets.to else has.from, @cut_position(span.start))
  gets = Run { from, to: higher(from, @cut_position(span.end)) }
  if from.compare(has.from) < 0 { fail Obstacle.gap(@timing.wide_time_of(from)) }
  if gets.to.sub(has.from).add_int(piece.first).to_int() is none {
    fail Obstacle.misaligned(earlier.size, Mismatch.past_largest_position())
  }

  Share { has, gets }
}

// Returns this live channel's own share, which is all that follows the pieces'.
internal fn Channel.share_after(self, earlier: [Share]) -> Share {
  has = Run { from: Integer.from_int(@first), to: Integer.from_int(@end()) }
  from = higher(earlier.last()?.gets.to else has.from, has.from)
  Share { has, gets: Run { from, to: has.to } }
}

// Returns a piece's positions by this live channel's numbers, or none unless they all come before
// its own, at the same rate and in step with them.
fn Channel.run_of(self, piece: Channel<Sample>) -> Run? {
  spec origin = piece.timing.origin_in(@timing)

  claim (result is not none)
    == (piece.timing.keeps_step_with(@timing) and piece.next_position() + origin <= @first)
  claim if result is some(run) {
    run.has_bounds(piece.first + origin, piece.next_position() + origin)
  }

  proof if piece.timing.keeps_step_with(@timing) {
    piece.timing.has_the_times_of(@timing, piece.first)
    prove @lines_up_with(piece, Whole { number: piece.first + origin - @next_position() }.number)
  }

  from = try @position_of_start(piece)
  proof piece.timing.keeps_step_from(@timing, piece.first, from.value())
  to = from.add_int(piece.layout.size)
  if to.compare(Integer.from_int(@first)) > 0 { none } else { Run { from, to } }
}

fn Channel.misalignment(self, piece: Channel<Sample>, index: Int) -> Obstacle {
  :misaligned(index, piece.mismatch(self) else panic("a piece that can be joined has a run"))
}

// Returns where a cut at this time would fall, if all that has arrived were still here.
fn Channel.cut_position(self, time: Fraction) -> Integer {
  claim result.value() == min(@timing.position_from(time), @next_position())

  lower(@timing.first_position_from(time), Integer.from_int(@end()))
}

// Fails unless the bundles have to give just what the pieces lack, in order.
internal fn Channel.check_shares(self, shares: [Share]) fails Obstacle {
  proved require are_planned(shares)
  claim succeeds == are_balanced(shares)

  surpluses = surpluses_of(shares)
  shortfalls = shortfalls_of(shares)
  if first_out_of_order(surpluses) is some(position) {
    fail Obstacle.overlap(@timing.wide_time_of(position))
  }

  if first_outside(surpluses, shortfalls) is some(position) {
    time = @timing.wide_time_of(position)
    if shares.any(share => share.gets.contains(position)) { fail Obstacle.overlap(time) }
    fail Obstacle.skipped_piece(time)
  }

  if first_outside(shortfalls, surpluses) is some(position) {
    fail Obstacle.gap(@timing.wide_time_of(position))
  }
}

// Gives each piece its share, and leaves it closed. The last share is this live channel's.
internal fn Channel.complete_all(edit self, edit pieces: [Channel<Sample>], shares: [Share]) {
  proved require shares.size == pieces.size + 1, are_balanced(shares)
  proved require every i in 0..shares.size { piece_or_live(pieces, self, i).fits(shares[i]) }
  claim every i in 0..shares.size {
    piece_or_live(pieces, self, i).is_share_of(piece_or_live(old pieces, old self, i), shares[i])
  }

  claim every i in 0..shares.size {
    every j in 0..shares.size {
      piece_or_live(pieces, self, i)
        .agrees_with(shares[i].gets, piece_or_live(old pieces, old self, j), shares[j].has)
    }
  }

  claim @is_cut_short == old @is_cut_short and every piece in pieces { piece.is_cut_short }

  var late = List<Channel<Sample>>()
  for i, edit piece in pieces {
    invariant late.size == i
    invariant every done in 0..i {
      (old pieces)[done].parts_with(late[done], pieces[done], shares[done])
    }

    invariant every later in i..pieces.size { identical(pieces[later], (old pieces)[later]) }

    late.push(piece.take_surplus(shares[i]))
  }

  late.push(@take_surplus(shares[pieces.size]))
  spec kept = pieces
  spec taken = late
  prove every j in 0..shares.size {
    piece_or_live(old pieces, old self, j)
      .parts_with(taken[j], piece_or_live(kept, self, j), shares[j])
  }

  surpluses = surpluses_of(shares)
  shortfalls = shortfalls_of(shares)
  hand_back_all(late, surpluses, edit pieces, shortfalls[..pieces.size])
  spec given = pieces
  for edit piece in pieces { piece.is_cut_short = true }
  prove every i, piece in pieces { identical(piece, Channel { ..given[i], is_cut_short: true }) }
}

// Removes and returns the positions before the share. A channel that's left empty moves up to it.
fn Channel.take_surplus(edit self, share: Share) -> Channel<Sample> {
  proved require @fits(share), share.is_sound()
  claim (old self).parts_with(result, self, share)

  skipped = distance(share.has.from, share.gets.from)
  count = min(skipped, @layout.size)

  // Splitting off all the rest would move its samples for nothing.
  var surplus = @split_off(if count == 0 { @layout.size } else { count })
  if count > 0 { swap(edit self, edit surplus) }
  @first += skipped - count
  surplus
}

// Gives the pieces all that they lack. Each of the late channels has one run of `surpluses`, and
// since those are in order, what it has for a piece always follows on from that piece's end.
fn hand_back_all<Sample: Owned>(
  take late: List<Channel<Sample>>,
  surpluses: [Run],
  edit pieces: [Channel<Sample>],
  shortfalls: [Run],
) {
  proved require late.size == surpluses.size, pieces.size == shortfalls.size
  proved require every j, run in surpluses { late[j].length() == run.length() }
  proved require every i, run in shortfalls { pieces[i].has_room_for(run.length()) }
  proved require are_in_order(surpluses), are_rising(shortfalls)
  proved require are_within(surpluses, shortfalls), are_within(shortfalls, surpluses)
  claim every i, piece in pieces {
    piece.goes_on_from((old pieces)[i], shortfalls[i].length()) and every j, run in surpluses {
      piece.got_from((old late)[j], run, (old pieces)[i].next_position(), shortfalls[i])
    }
  }

  spec var reached = shortfalls.first()?.from.value() else 0
  prove every run in surpluses { run.length() == 0 or reached <= run.from.value() } by {
    spec position = Whole { number: run.from.value() }
    prove if run.has(position.number) { any_run_has(surpluses, position.number) }
  }

  for next, surplus in take late {
    invariant every j, run in surpluses {
      run.length() == 0
        or if j < next { run.to.value() <= reached } else { reached <= run.from.value() }
    }

    invariant every i, piece in pieces {
      piece.goes_on_from((old pieces)[i], shortfalls[i].count_before(reached))
    }

    invariant every i, piece in pieces {
      every j, run in surpluses {
        piece.got_from((old late)[j], run, (old pieces)[i].next_position(), shortfalls[i])
      }
    }

    spec run = surpluses[next]
    prove every lacked in shortfalls {
      run.length() == 0 or lacked.count_before(reached) == lacked.count_before(run.from.value())
    } by {
      spec position = Whole { number: max(reached, lacked.from.value()) }
      prove if lacked.has(position.number) { any_run_has(shortfalls, position.number) }
    }

    surplus.hand_back(surpluses[next], edit pieces, shortfalls)
    spec reached = if run.length() == 0 { reached } else { run.to.value() }
  }

  prove every lacked in shortfalls { lacked.count_before(reached) == lacked.length() } by {
    spec position = Whole { number: lacked.to.value() - 1 }
    prove if lacked.has(position.number) { any_run_has(shortfalls, position.number) }
  }
}

// Adds each of these positions, which are `run`, to the piece that lacks it. They're cut off from
// last to first, so that each cut moves only its own samples.
fn Channel.hand_back(take self, run: Run, edit pieces: [Channel<Sample>], shortfalls: [Run]) {
  proved require pieces.size == shortfalls.size, are_rising(shortfalls), @length() == run.length()
  proved require every position in run.from.value()..run.to.value() {
    any_run_has(shortfalls, position)
  }

  proved require every i, lacked in shortfalls { pieces[i].has_room_for(run.count_in(lacked)) }
  claim every i, piece in pieces {
    piece.is_joined_to((old pieces)[i], old self, run, shortfalls[i])
  }

  var index = shortfalls.partition_point(lacked => lacked.from.compare(run.to) < 0)
  while @layout.size > 0 {
    decreases index
    invariant 0 <= index <= pieces.size and (old self).contains(self) and @first == old @first
    invariant @length()
      == if index == pieces.size {
        run.length()
      } else {
        run.count_before(shortfalls[index].from.value())
      }

    invariant every i, piece in pieces {
      if i < index {
        identical(piece, (old pieces)[i])
      } else {
        piece.is_joined_to((old pieces)[i], old self, run, shortfalls[i])
      }
    }

    prove any_run_has(shortfalls, run.from.value() + @length() - 1)
    index -= 1
    var part = @split_off(distance(run.from, higher(run.from, shortfalls[index].from)))
    pieces[index].join(edit part)
  }
}

fn distance(from: Integer, to: Integer) -> Int {
  claim result == to.value() - from.value()

  to.sub(from).to_int() else panic("both are positions of one channel")
}
