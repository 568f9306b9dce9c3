// What it means to complete pieces together. Only claims use this.
part of channel

// One channel of each waiting piece, oldest first, and of the live bundle. Those are its parts, and
// the live one has the last index. Positions here are by the live one's numbers.
pub spec data Backlog<Sample: Owned> {
  pieces: [Channel<Sample>],
  spans: [Span],
  live: Channel<Sample>,
} where pieces.size == spans.size

pub spec fn Backlog.part(self, index: Int) -> Channel<Sample> {
  piece_or_live(@pieces, @live, index)
}

pub spec fn Backlog.start(self, index: Int) -> Int {
  if 0 <= index < @pieces.size {
    @pieces[index].first + @pieces[index].timing.origin_in(@live.timing)
  } else {
    @live.first
  }
}

pub spec fn Backlog.end(self, index: Int) -> Int { @start(index) + @part(index).length() }

pub spec fn Backlog.has(self, index: Int, position: Int) -> Bool {
  @start(index) <= position < @end(index)
}

pub spec fn Backlog.at(self, index: Int, position: Int) -> Sample? {
  @part(index).at(@part(index).first + position - @start(index))
}

// Where a part would begin if all that has arrived had come before the cuts.
pub spec fn Backlog.due_start(self, index: Int) -> Int {
  if 0 <= index < @spans.size { return @live.cut_at(@spans[index].start, @start(0)) }
  last = @spans.last() else return @live.first
  max(@live.first, @live.cut_at(last.end, @start(0)))
}

pub spec fn Backlog.due_end(self, index: Int) -> Int {
  if 0 <= index < @spans.size {
    @live.cut_at(@spans[index].end, @start(0))
  } else {
    @live.next_position()
  }
}

// Whether the part has this position, though it's from before its span.
pub spec fn Backlog.gives(self, index: Int, position: Int) -> Bool {
  @has(index, position) and position < @due_start(index)
}

pub spec fn Backlog.lacks(self, index: Int, position: Int) -> Bool {
  max(@end(index), @due_start(index)) <= position < @due_end(index)
}

// Whether every piece lines up, and the parts have to give just what they lack, in order.
pub spec fn Backlog.can_complete_all(self) -> Bool {
  opaque
  (every i, piece in @pieces { @live.can_share_with(piece, @spans[i], @start(0)) })
    and (every later in 0..=@pieces.size {
      every earlier in 0..later {
        not @gives(earlier, @start(earlier))
          or not @gives(later, @start(later))
          or min(@end(earlier), @due_start(earlier)) <= @start(later)
      }
    })
    and every position: Whole {
      (any i in 0..=@pieces.size { @gives(i, position.number) })
        == any i in 0..=@pieces.size { @lacks(i, position.number) }
    }
}

// Whether each part has just the positions that it's due, with the samples and losses that the
// original had at those, in whichever part. It keeps its numbering, and a piece is closed.
pub spec fn Backlog.completes_all(self, original: Backlog<Sample>) -> Bool {
  opaque
  @pieces.size == original.pieces.size
    and (every i in 0..=@pieces.size {
      @part(i).timing == original.part(i).timing
        and @part(i).due_from() == original.part(i).due_from()
        and @part(i).is_cut_short == (i < @pieces.size or original.live.is_cut_short)
        and @start(i) == original.due_start(i)
        and @end(i) == original.due_end(i)
    })
    and every i in 0..=@pieces.size {
      every j in 0..=@pieces.size {
        every position in @start(i)..@end(i) {
          if original.has(j, position) { identical(@at(i, position), original.at(j, position)) }
        }
      }
    }
}

// The piece with this index, or the live channel if it's past the last.
pub spec fn piece_or_live<Sample: Owned>(
  pieces: [Channel<Sample>],
  live: Channel<Sample>,
  index: Int,
) -> Channel<Sample> {
  if 0 <= index < pieces.size { pieces[index] } else { live }
}

// Where a cut would fall, if this live channel still had all of its positions from `oldest` on.
pub spec fn Channel.cut_at(self, time: Fraction, oldest: Int) -> Int {
  max(oldest, min(@timing.position_from(time), @next_position()))
}

// Whether a piece has this live channel's sample times, and ends before it begins. The piece also
// begins early enough for its span, has nothing after that, and has room for all of it.
pub spec fn Channel.can_share_with(self, piece: Channel<Sample>, span: Span, oldest: Int) -> Bool {
  origin = piece.timing.origin_in(@timing)
  piece.timing.keeps_step_with(@timing)
    and piece.next_position() + origin <= @first
    and piece.first + origin <= @cut_at(span.start, oldest)
    and piece.is_divided_at(piece.next_position(), span.end)
    and piece.has_room_for(@cut_at(span.end, oldest) - origin - piece.next_position())
}

// Whether all of its positions are during the span, and its next one is after it.
pub spec fn Channel.is_finished_with(self, span: Span) -> Bool {
  (every position in @first..@next_position() { @timing.is_during(position, span) })
    and not @timing.is_before(@next_position(), span.end)
}

pub spec fn follow_each_other(spans: [Span]) -> Bool {
  every i in 1..spans.size {
    not spans[i].start.value().is_below(spans[i - 1].end.value())
  }
}
