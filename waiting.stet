// Completing one channel of all the waiting pieces together. Each cut takes whatever has arrived
// from before its time, so a late position may be in any later piece, or still in the live channel.
part of channel

// Why one channel of the waiting pieces can't be completed. An Int is a piece's index, and a
// Fraction is the time of a position.
pub type Obstacle =
  | misaligned(Int, Mismatch)
  | wrong_span(Int)
  | gap(Fraction)
  | overlap(Fraction)
  | skipped_piece(Fraction)

pub Obstacle is Shown {
  fn text(self) -> Text {
    match self {
      :misaligned(index, mismatch) => "{mismatch}, if the live bundle were joined to piece {index}"
      :wrong_span(index) => "goes past the end of its span in piece {index}"
      :gap(time) => "would have a gap at {time} s, so a piece that's needed was left out"
      :overlap(time) => "is repeated or out of order at {time} s"
      :skipped_piece(time) => "has a position at {time} s, whose piece was left out"
    }
  }
}

// The positions that one bundle has of a channel, and those that it gets once the pieces are
// completed. Both are by the live channel's numbers.
internal data Share { has: Run, gets: Run }

// What it has from before its span.
fn Share.surplus(self) -> Run { Run { from: @has.from, to: lower(@has.to, @gets.from) } }

// What later bundles have of its span.
fn Share.shortfall(self) -> Run { Run { from: higher(@has.to, @gets.from), to: @gets.to } }

// Whether it has reached the span's end, and has no position outside the span.
internal fn Channel.is_finished(self, span: Span) -> Bool {
  not @end_time().is_below(span.end)
    and not @has_positions_before(span.start)
    and not @has_positions_from(span.end)
}

// Returns the share of the piece that follows those with the `earlier` shares.
internal fn Channel.share_for(self, piece: Channel<Sample>, span: Span, earlier: [Share]) -> Share
    fails Obstacle {
  has = @run_of(piece) else fail @misalignment(piece, earlier.size)
  if piece.has_positions_from(span.end) { fail Obstacle.wrong_span(earlier.size) }

  // Whatever came before the oldest piece was handed on or cut away.
  from = higher(earlier.last()?.gets.to else has.from, @cut_position(span.start))
  gets = Run { from, to: higher(from, @cut_position(span.end)) }
  if from.compare(has.from) < 0 { fail Obstacle.gap(@timing.wide_time_of(from)) }
  if gets.to.sub(has.from).add_int(piece.first).to_int() is none {
    fail Obstacle.misaligned(earlier.size, :gap(Fraction(0)))
  }

  Share { has, gets }
}

// Returns this live channel's own share, which is all that follows the pieces'.
internal fn Channel.share_after(self, earlier: [Share]) -> Share {
  has = Run { from: Integer.from_int(@first), to: Integer.from_int(@end()) }
  from = higher(earlier.last()?.gets.to else has.from, has.from)
  Share { has, gets: Run { from, to: has.to } }
}

// Returns a piece's positions by this live channel's numbers, or none unless they all come before
// its own, at the same rate and in step with them.
fn Channel.run_of(self, piece: Channel<Sample>) -> Run? {
  from = try @position_of_start(piece)
  to = from.add_int(piece.layout.size)
  if to.compare(Integer.from_int(@first)) > 0 { none } else { Run { from, to } }
}

fn Channel.misalignment(self, piece: Channel<Sample>, index: Int) -> Obstacle {
  :misaligned(index, piece.mismatch(self) else panic("a piece that can be joined has a run"))
}

// Returns where a cut at this time would fall, if all that has arrived were still here.
fn Channel.cut_position(self, time: Fraction) -> Integer {
  lower(@timing.first_position_from(time), Integer.from_int(@end()))
}

// Fails unless the bundles have to give just what the pieces lack, in order.
internal fn Channel.check_shares(self, shares: [Share]) fails Obstacle {
  surpluses = shares.map(share => share.surplus())
  shortfalls = shares.map(share => share.shortfall())
  if first_out_of_order(surpluses) is some(position) {
    fail Obstacle.overlap(@timing.wide_time_of(position))
  }

  if first_outside(surpluses, shortfalls) is some(position) {
    time = @timing.wide_time_of(position)
    if shares.any(share => share.gets.contains(position)) { fail Obstacle.overlap(time) }
    fail Obstacle.skipped_piece(time)
  }

  if first_outside(shortfalls, surpluses) is some(position) {
    fail Obstacle.gap(@timing.wide_time_of(position))
  }
}

// Gives each piece its share, and leaves it closed. The last share is this live channel's.
internal fn Channel.complete_each(edit self, edit pieces: [Channel<Sample>], shares: [Share]) {
  var late = List<Channel<Sample>>()
  for i, edit piece in pieces { late.push(piece.take_surplus(shares[i])) }
  late.push(@take_surplus(shares[pieces.size]))

  shortfalls = shares[..pieces.size].map(share => share.shortfall())
  for i, surplus in take late {
    surplus.hand_back(shares[i].surplus(), edit pieces, shortfalls)
  }

  for edit piece in pieces { piece.is_cut_short = true }
}

// Removes and returns the positions before the share. A channel that's left empty moves up to it.
fn Channel.take_surplus(edit self, share: Share) -> Channel<Sample> {
  skipped = distance(share.has.from, share.gets.from)
  count = min(skipped, @layout.size)

  // Splitting off all the rest would move its samples for nothing.
  var surplus = @split_off(if count == 0 { @layout.size } else { count })
  if count > 0 { swap(edit self, edit surplus) }
  @first += skipped - count
  surplus
}

// Adds each of these positions, which are `run`, to the piece that lacks it. They're cut off from
// last to first, so that each cut moves only its own samples.
fn Channel.hand_back(take self, run: Run, edit pieces: [Channel<Sample>], shortfalls: [Run]) {
  var index = shortfalls.partition_point(lacked => lacked.from.compare(run.to) < 0)
  while @layout.size > 0 {
    index -= 1
    var part = @split_off(distance(run.from, higher(run.from, shortfalls[index].from)))
    pieces[index].join(edit part)
  }
}

fn distance(from: Integer, to: Integer) -> Int {
  to.sub(from).to_int() else panic("both are positions of one channel")
}
