// `complete_piece` for one channel. The piece gets the positions that reached the live channel
// after it was cut off. The seam is where the first of those goes, by the piece's numbers.
part of channel

// Moves the live channel's positions before the span's end to this piece, and leaves it closed.
internal fn Channel.complete_one_from(edit self, edit live: Channel<Sample>, span: Span) {
  claim @completes_one(old self, old live, live, span)

  seam = @seam_with(live, span) else panic("a piece with no seam is a mismatch")
  if @layout.size == 0 { @first = seam }
  @is_cut_short = true

  // Taking even nothing would move all of the live channel's samples.
  if live.has_positions_before(span.end) {
    var late = live.take_before(span.end)
    @join(edit late)
  }
}

// Returns the seam, or none if the live channel can't continue this piece there.
internal fn Channel.seam_with(self, live: Channel<Sample>, span: Span) -> Int? {
  claim (result is not none) == @can_complete_one_from(live, span)
  claim if result is some(seam) {
    any gap: Whole { @meets(live, span, seam, gap.number) }
  }

  live_start = try @position_of_start(live)
  overlaps = live_start.compare(Integer.from_int(@end())) < 0
  if overlaps { return none }

  wanted = @first_wanted(span, live_start)
  if @is_out_of_reach(wanted, span, live_start) { return none }

  // What it gets mustn't pass the largest position.
  late_count = live.count_before(span.end)
  proof {
    @timing.divides_all_positions(@timing.position_from(span.start), span.start)
    @timing.divides_all_positions(@timing.position_from(span.end), span.end)
    @timing.later_times_follow_more_samples(span.start, span.end)
    live.has_one_division(live.first + late_count, span.end)
  }

  seam = try wanted.to_int()
  if late_count > Int.max_value() - seam { return none }

  spec gap = Whole { number: live_start.value() - @next_position() }
  prove @meets(live, span, Whole { number: seam }.number, gap.number)
  seam
}

// Returns the next position that this piece should get, which is its end unless it's empty. A cut
// leaves an empty channel wherever recording had got to. So that one moves up to its span, or to
// the live channel's start if the earlier pieces have only been filled that far.
fn Channel.first_wanted(self, span: Span, live_start: Integer) -> Integer {
  claim result.value()
    == if @length() > 0 {
      @next_position()
    } else {
      max(@next_position(), min(@timing.position_from(span.start), live_start.value()))
    }

  end = Integer.from_int(@end())
  if @layout.size > 0 { return end }
  higher(end, lower(@timing.first_position_from(span.start), live_start))
}

// Whether a position that the piece wants for its span has already left the live channel.
fn Channel.is_out_of_reach(self, wanted: Integer, span: Span, live_start: Integer) -> Bool {
  claim result
    == (wanted.value() < live_start.value() and @timing.is_before(wanted.value(), span.end))

  wanted.compare(live_start) < 0 and wanted.compare(@timing.first_position_from(span.end)) < 0
}

pub spec fn Channel.can_complete_one_from(self, live: Channel<Sample>, span: Span) -> Bool {
  any seam: Whole {
    any gap: Whole { @meets(live, span, seam.number, gap.number) }
  }
}

// Whether `live` begins `gap` positions after this piece ends, and none of those belongs to the
// piece. The ones from `seam` on are after its span. Any others are before it, and it's empty. What
// `live` has for it also fits, from `seam` on.
pub spec fn Channel.meets(self, live: Channel<Sample>, span: Span, seam: Int, gap: Int) -> Bool {
  end = @next_position()
  @lines_up_with(live, gap)
    and end <= seam <= end + gap
    and (seam == end or (@length() == 0 and @timing.is_before(seam - 1, span.start)))
    and (seam == end + gap or not @timing.is_before(seam, span.end))
    and every cut in live.first..=live.next_position() {
      if live.is_divided_at(cut, span.end) { @has_room_for(seam - end + cut - live.first) }
    }
}

// Whether this is `piece`, closed, and followed by those of `live`'s samples and losses that are
// before the span's end, at the times that they had. `rest` has all the others.
pub spec fn Channel.completes_one(
  self,
  piece: Channel<Sample>,
  live: Channel<Sample>,
  rest: Channel<Sample>,
  span: Span,
) -> Bool {
  seam = @first + piece.length()
  identical(@samples + rest.samples, piece.samples + live.samples)
    and live.contains(rest)
    and live.is_divided_at(rest.first, span.end)
    and rest.next_position() == live.next_position()
    and rest.is_cut_short == live.is_cut_short
    and (any gap: Whole { piece.meets(live, span, seam, gap.number) })
    and @timing == piece.timing
    and @due_from() == piece.due_from()
    and (piece.length() == 0 or @contains(piece))
    and @next_position() == seam + rest.first - live.first
    and @is_cut_short
    and every position in live.first..rest.first {
      identical(@at(seam + position - live.first), live.at(position))
    }
}
