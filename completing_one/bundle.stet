// `complete_piece`, which gives one piece what the live bundle still has for it. To reach the late
// samples that went into other pieces too, there's `complete_pieces`, in completing_all/.
part of bundle

// The live bundle has this channel from `time` on, which is before the span that was given.
pub data SkippedPiece { name: Text, time: Fraction }

pub SkippedPiece is Shown {
  fn text(self) -> Text {
    "the live bundle still has {@name} from {@time} s, which belongs to an earlier piece"
  }
}

// The piece has positions of this channel after the span that was given, so it isn't its own.
pub data WrongSpan { name: Text }

pub WrongSpan is Shown {
  fn text(self) -> Text { "the piece's {@name} goes past the end of the span" }
}

// Moves into a piece the samples and losses of its span that came here after it was taken, so that
// both bundles are as if those had come before the cut. Pieces go oldest first, and `span` runs
// from the cut before the piece to its own. If it's refused, neither bundle changes.
//
// This can't reach late samples that another cut has since taken, and `complete_pieces` can.
pub fn Bundle.complete_piece(edit self, edit piece: Bundle<Sample>, span: Span)
    fails Misaligned | WrongSpan | SkippedPiece {
  claim succeeds == (old self).can_complete_one(old piece, span)
  claim if fails { identical(self, old self) and identical(piece, old piece) }
  claim if fails Misaligned { channels } {
    not channels.is_empty()
      and (every name: Text {
        channels.has(name) == piece.stops_completing_one(self, span, name)
      })
      and every name, reason in channels { piece.differs_by(self, name, reason) }
  }

  claim if fails WrongSpan { name } {
    piece.channels.get(name) is some(channel) and channel.has_positions_from(span.end)
  }

  claim if fails SkippedPiece { name, .. } {
    @channels.get(name) is some(live) and live.has_positions_before(span.start)
  }

  claim if succeeds {
    @has_names_of(old self)
      and piece.has_names_of(old piece)
      and every name, channel in piece.channels {
        channel.completes_one(
          (old piece).channels[name],
          (old self).channels[name],
          @channels[name],
          span,
        )
      }
  }

  mismatches =
    piece.mismatches_unless(self, (channel, live) => channel.seam_with(live, span) is not none)
  if not mismatches.is_empty() { fail Misaligned { channels: mismatches } }
  for name, channel in piece.channels {
    invariant every key, done in piece.channels {
      _rest.has(key) or done.is_divided_at(done.next_position(), span.end)
    }

    if channel.has_positions_from(span.end) { fail WrongSpan { name } }
  }

  for name, live in @channels {
    invariant every key, done in @channels {
      _rest.has(key) or done.is_divided_at(done.first, span.start)
    }

    if live.has_positions_before(span.start) { fail SkippedPiece { name, time: live.start_time() } }
  }

  for name, edit channel in piece.channels {
    invariant @has_names_of(old self)
    invariant every key, live in @channels {
      if _rest.has(key) { identical(live, (old self).channels[key]) }
    }

    invariant every key, done in piece.channels {
      _rest.has(key)
        or done.completes_one(
          (old piece).channels[key],
          (old self).channels[key],
          @channels[key],
          span,
        )
    }

    channel.complete_one_from(edit @channels[name], span)
  }
}

// Whether a piece lines up with this live bundle and has nothing after its span, and nothing here
// is from before that span.
pub spec fn Bundle.can_complete_one(self, piece: Bundle<Sample>, span: Span) -> Bool {
  @has_names_of(piece) and every name, channel in piece.channels {
    channel.can_complete_one_from(@channels[name], span)
      and channel.is_divided_at(channel.next_position(), span.end)
      and @channels[name].is_divided_at(@channels[name].first, span.start)
  }
}

pub spec fn Bundle.stops_completing_one(
  self,
  live: Bundle<Sample>,
  span: Span,
  name: Text,
) -> Bool {
  @is_stopped_by(live, name, (channel, next) => channel.can_complete_one_from(next, span))
}
