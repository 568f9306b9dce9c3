// The operations that act on all of a recording's channels together.
part bundle/cutting, bundle/failures, bundle/joining, bundle/recording, pieces

import ./channel {
  Backlog, Channel, LateSample, Mismatch, Obstacle, Share, are_balanced, are_planned,
  follow_each_other,
}
import ./cuts { Cuts }
import ./exact { Ratio, Whole }
import ./fraction { Fraction }
import ./span { BackwardSpan, Span }
import ./timing { InvalidRate, Timing }

// Named channels on one clock, in the order that they were declared. To mix pictures, sound and
// readings, make Sample a variant with a case for each.
pub type Bundle<Sample: Owned> { pub readonly channels: Map<Text, Channel<Sample>> }

Bundle is Equal

// The live bundle has this channel from `time` on, which is before the span that was given.
pub data SkippedPiece { name: Text, time: Fraction }

// The piece has positions of this channel after the span that was given, so it isn't its own.
pub data WrongSpan { name: Text }

pub SkippedPiece is Shown {
  fn text(self) -> Text {
    "the live bundle still has {@name} from {@time} s, which belongs to an earlier piece"
  }
}

pub WrongSpan is Shown {
  fn text(self) -> Text { "the piece's {@name} goes past the end of the span" }
}

pub fn Bundle.new() -> Bundle<Sample> { Bundle { channels: Map() } }

pub fn Bundle.channel(self, name: Str) -> read Channel<Sample> fails UnknownChannel {
  claim succeeds == @channels.has(name)
  claim if succeeds { identical(result, @channels[name]) }

  @channels.get(name) else fail UnknownChannel { name }
}

// Whether every channel has all of its samples for a span. If not, `missing` says what's lacking.
pub fn Bundle.is_complete(self, span: Span) -> Bool {
  claim result == every _, channel in @channels { channel.holds_all_of(span) }

  @channels.all((_, channel) => channel.is_complete(span))
}

// Lists the runs of samples that are due during a span and aren't here, whether they were lost,
// were cut away or haven't arrived. Channels keep their order, and one that lacks nothing is left
// out.
pub fn Bundle.missing(self, span: Span) -> Map<Text, List<Span>> {
  claim every name: Text {
    result.has(name) == (@channels.has(name) and not @channels[name].holds_all_of(span))
  }

  claim every name, entries in result { @channels[name].lacks_just(entries, span) }
  claim result.is_empty() == @is_complete(span)

  var found = Map<Text, List<Span>>()
  for name, channel in @channels {
    entries = channel.missing(span)
    if not entries.is_empty() { found[name] = entries }
  }

  found
}

// Moves into a piece the samples and losses of its span that came here after it was taken, so that
// both bundles are as if those had come before the cut. Pieces go oldest first, and `span` runs
// from the cut before the piece to its own. If it's refused, neither bundle changes.
//
// This can't reach late samples that another cut has since taken, and `complete_pieces` can.
pub fn Bundle.complete_piece(edit self, edit piece: Bundle<Sample>, span: Span)
    fails Misaligned | WrongSpan | SkippedPiece {
  claim succeeds == (old self).can_complete(old piece, span)
  claim if fails { identical(self, old self) and identical(piece, old piece) }
  claim if fails Misaligned { channels } {
    not channels.is_empty()
      and (every name: Text {
        channels.has(name) == piece.stops_completion(self, span, name)
      })
      and every name, reason in channels { piece.differs_by(self, name, reason) }
  }

  claim if fails WrongSpan { name } {
    piece.channels.get(name) is some(channel) and channel.has_positions_from(span.end)
  }

  claim if fails SkippedPiece { name, .. } {
    @channels.get(name) is some(live) and live.has_positions_before(span.start)
  }

  claim if succeeds {
    @has_names_of(old self)
      and piece.has_names_of(old piece)
      and every name, channel in piece.channels {
        channel.is_completion_of(
          (old piece).channels[name],
          (old self).channels[name],
          @channels[name],
          span,
        )
      }
  }

  mismatches = piece.mismatches_with_live(self, span)
  if not mismatches.is_empty() { fail Misaligned { channels: mismatches } }
  for name, channel in piece.channels {
    invariant every key, done in piece.channels {
      _rest.has(key) or done.is_divided_at(done.next_position(), span.end)
    }

    if channel.has_positions_from(span.end) { fail WrongSpan { name } }
  }

  for name, live in @channels {
    invariant every key, done in @channels {
      _rest.has(key) or done.is_divided_at(done.first, span.start)
    }

    if live.has_positions_before(span.start) { fail SkippedPiece { name, time: live.start_time() } }
  }

  for name, edit channel in piece.channels {
    invariant @has_names_of(old self)
    invariant every key, live in @channels {
      if _rest.has(key) { identical(live, (old self).channels[key]) }
    }

    invariant every key, done in piece.channels {
      _rest.has(key)
        or done.is_completion_of(
          (old piece).channels[key],
          (old self).channels[key],
          @channels[key],
          span,
        )
    }

    channel.complete_from(edit @channels[name], span)
  }
}

// Makes every sample `delay` seconds later, or earlier if that's negative. Positions don't change.
// Use it to bring a clip up to the end of another before joining them.
pub fn Bundle.shift(edit self, delay: Fraction) {
  claim @has_names_of(old self)
    and every name, channel in @channels { channel.is_shift_of((old self).channels[name], delay) }

  for _, edit channel in @channels { channel.shift(delay) }
}

// Numbers each channel's positions from 0, starting with its first, held or lost, or with its next
// if it has none. Nothing moves in time, and samples that were cut away still count as missing.
pub fn Bundle.renumber(edit self) {
  claim @has_names_of(old self)
    and every name, channel in @channels { channel.is_renumbering_of((old self).channels[name]) }

  claim every name, original in old @channels {
    if original.first == 0 { identical(@channels[name], original) }
  }

  for _, edit channel in @channels { channel.renumber() }
}

// Returns every channel of this piece that doesn't line up with the live bundle, with the reason
// that joining the two would give.
fn Bundle.mismatches_with_live(self, live: Bundle<Sample>, span: Span) -> Map<Text, Mismatch> {
  claim every name: Text { result.has(name) == @stops_completion(live, span, name) }
  claim every name, reason in result { @differs_by(live, name, reason) }

  var found = @mismatches(live)
  found.retain((name, _) => {
    channel = @channels.get(name) else return true
    next = live.channels.get(name) else return true
    channel.seam_with(next, span) is none
  })

  found
}

pub spec fn Bundle.differs_only_in(self, name: Str, other: Bundle<Sample>) -> Bool {
  every key: Text {
    key == name or identical(@channels.get(key), other.channels.get(key))
  }
}

// Whether a piece lines up with this live bundle and has nothing after its span, and nothing here
// is from before that span.
pub spec fn Bundle.can_complete(self, piece: Bundle<Sample>, span: Span) -> Bool {
  @has_names_of(piece) and every name, channel in piece.channels {
    channel.can_complete_from(@channels[name], span)
      and channel.is_divided_at(channel.next_position(), span.end)
      and @channels[name].is_divided_at(@channels[name].first, span.start)
  }
}

pub spec fn Bundle.stops_completion(self, live: Bundle<Sample>, span: Span, name: Text) -> Bool {
  if @channels.has(name) and live.channels.has(name) {
    not @channels[name].can_complete_from(live.channels[name], span)
  } else {
    @channels.has(name) or live.channels.has(name)
  }
}

pub spec fn Bundle.has_names_of(self, other: Bundle<Sample>) -> Bool {
  (every name, _ in @channels { other.channels.has(name) })
    and every name, _ in other.channels { @channels.has(name) }
}
