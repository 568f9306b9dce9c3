// `complete_pieces`, which moves late samples among a live bundle and all the pieces that wait for
// them. It plans every channel first, so that a refusal changes nothing.
part of bundle

// The span runs from the cut before the piece to its own.
pub data Piece<Sample: Owned> { bundle: Bundle<Sample>, span: Span }

// The span of the piece with this index begins before the one that it follows ends.
pub data OutOfOrder { index: Int }

pub data CantComplete { channels: Map<Text, Obstacle> }

pub OutOfOrder is Shown {
  fn text(self) -> Text {
    "the span of piece {@index} begins before the previous one ends"
  }
}

pub CantComplete is Shown {
  fn text(self) -> Text {
    @channels.map((name, obstacle) => "{name} {obstacle}").join("; ")
  }
}

// Whether the piece has nothing of another's, and no more to get, so that it can be left out from
// now on. Being complete isn't enough, and isn't needed if the piece has a hole.
pub fn Piece.can_hand_on(self) -> Bool {
  claim result == every _, channel in @bundle.channels { channel.is_finished_with(@span) }

  @bundle.channels.all((_, channel) => channel.is_finished(@span))
}

// Moves each late sample and loss into its own piece, from here or from a later piece, so that all
// the bundles are as if those had come before the cuts. Give it every piece that's waiting, oldest
// first. If it's refused, no bundle changes.
pub fn Bundle.complete_pieces(edit self, edit pieces: [Piece<Sample>])
    fails OutOfOrder | CantComplete {
  claim succeeds
    == (follow_each_other(spans_of(old pieces))
      and every name: Text { not (old self).has_obstacle(name, old pieces) })
  claim (fails OutOfOrder) == not follow_each_other(spans_of(old pieces))
  claim if fails { identical(self, old self) and identical(pieces, old pieces) }
  claim if fails CantComplete { channels } {
    every name: Text { channels.has(name) == @has_obstacle(name, pieces) }
  }

  claim if succeeds {
    @has_names_of(old self) and are_like(pieces, old pieces) and every name, live in @channels {
      backlog_of(name, pieces, live)
        .completes_all(backlog_of(name, old pieces, (old self).channels[name]))
    }
  }

  for index in 1..pieces.size {
    if pieces[index].span.start.is_below(pieces[index - 1].span.end) { fail OutOfOrder { index } }
  }

  plans = @plan_completion(pieces)
  for name, edit live in @channels {
    invariant are_like(pieces, old pieces)
    invariant every key, done in @channels {
      if _rest.has(key) {
        identical(
          backlog_of(key, pieces, done),
          backlog_of(key, old pieces, (old self).channels[key]),
        )
      } else {
        backlog_of(key, pieces, done)
          .completes_all(backlog_of(key, old pieces, (old self).channels[key]))
      }
    }

    complete_channel(name, edit live, edit pieces, plans[name])
  }
}

// Returns each channel's shares, or fails with every channel that has an obstacle.
fn Bundle.plan_completion(self, pieces: [Piece<Sample>]) -> Map<Text, List<Share>>
    fails CantComplete {
  proved require follow_each_other(spans_of(pieces))
  claim succeeds == every name: Text { not @has_obstacle(name, pieces) }
  claim if fails CantComplete { channels } {
    every name: Text { channels.has(name) == @has_obstacle(name, pieces) }
  }

  claim if succeeds {
    every name, live in @channels {
      result.get(name) is some(shares) and backlog_of(name, pieces, live).has_plan(shares)
    }
  }

  var plans = Map<Text, List<Share>>(), obstacles = Map<Text, Obstacle>()
  for name, live in @channels {
    invariant every key: Text {
      obstacles.has(key)
        == (@channels.has(key) and not _rest.has(key) and @has_obstacle(key, pieces))
    }

    invariant every key, done in @channels {
      _rest.has(key)
        or obstacles.has(key)
        or (plans.get(key) is some(shares) and backlog_of(key, pieces, done).has_plan(shares))
    }

    plans[name] = shares_of(name, live, pieces) catch obstacle {
      obstacles[name] = obstacle
      continue
    }
  }

  for index, piece in pieces {
    invariant every key: Text {
      obstacles.has(key)
        == if @channels.has(key) {
          @has_obstacle(key, pieces)
        } else {
          any i in 0..index { pieces[i].bundle.channels.has(key) }
        }
    }

    spec before = obstacles
    for name, _ in piece.bundle.channels {
      invariant every key: Text {
        obstacles.has(key)
          == (before.has(key)
            or (not @channels.has(key) and piece.bundle.channels.has(key) and not _rest.has(key)))
      }

      if not @channels.has(name) and not obstacles.has(name) {
        obstacles[name] = :misaligned(index, :only_in_earlier)
      }
    }
  }

  if not obstacles.is_empty() { fail CantComplete { channels: obstacles } }
  plans
}

// Returns each piece's share of a channel, and then the live bundle's.
fn shares_of<Sample: Owned>(
  name: Text,
  live: Channel<Sample>,
  pieces: [Piece<Sample>],
) -> List<Share> fails Obstacle {
  spec backlog = backlog_of(name, pieces, live)

  proved require follow_each_other(spans_of(pieces))
  claim succeeds == (all_have_channel(pieces, name) and backlog.can_complete_all())
  claim if succeeds { backlog.has_plan(result) }

  var shares = List<Share>()
  for index, piece in pieces {
    invariant shares.size == index
    invariant every i, share in shares {
      pieces[i].bundle.channels.has(name)
        and live.can_share_with(backlog.pieces[i], backlog.spans[i], backlog.start(0))
        and backlog.has_share(i, share)
        and share.is_sound()
    }

    proof if index > 0 {
      live.timing.later_times_have_later_positions(backlog.spans[index - 1].end, piece.span.start)
      live.timing.later_times_have_later_positions(piece.span.start, piece.span.end)
    }

    prove backlog.spans[index] == piece.span
    channel = piece.bundle.channels.get(name) else fail Obstacle.misaligned(index, :only_in_later)
    prove identical(backlog.pieces[index], channel)
    shares.push(live.share_for(channel, piece.span, shares))
  }

  shares.push(live.share_after(shares))
  proof backlog.is_balanced_as(shares)
  live.check_shares(shares)
  shares
}

// Completes one channel in all the bundles, which `Channel.complete_all` needs side by side.
//
// A sample may be impossible to copy, and removing a channel from its bundle would lose its place
// in the order. So each piece lends its channel in exchange for an empty stand-in, and then swaps
// back.
fn complete_channel<Sample: Owned>(
  name: Text,
  edit live: Channel<Sample>,
  edit pieces: [Piece<Sample>],
  shares: [Share],
) {
  proved require all_have_channel(pieces, name), backlog_of(name, pieces, live).has_plan(shares)
  claim are_like(pieces, old pieces) and spans_of(pieces) == spans_of(old pieces)
  claim every key: Text {
    key == name or identical(channels_of(key, pieces), channels_of(key, old pieces))
  }

  claim backlog_of(name, pieces, live).completes_all(backlog_of(name, old pieces, old live))

  spec before = backlog_of(name, pieces, live)
  var parts = List.filled_by(pieces.size, _ => Channel<Sample>.new(live.timing))  // The stand-ins.
  swap_channels(name, edit parts, edit pieces)
  prove identical(parts, before.pieces)
  live.complete_all(edit parts, shares)
  spec completed = parts
  swap_channels(name, edit parts, edit pieces)
  prove identical(completed, backlog_of(name, pieces, live).pieces)
  proof backlog_of(name, pieces, live).is_completed_by(before, shares)
}

// Exchanges each piece's channel of this name with the one in `parts` that has its index.
fn swap_channels<Sample: Owned>(
  name: Text,
  edit parts: [Channel<Sample>],
  edit pieces: [Piece<Sample>],
) {
  proved require parts.size == pieces.size, all_have_channel(pieces, name)
  claim every i, piece in pieces {
    piece.span == (old pieces)[i].span
      and piece.bundle.differs_only_in(name, (old pieces)[i].bundle)
      and identical(piece.bundle.channels.get(name), some((old parts)[i]))
      and identical((old pieces)[i].bundle.channels.get(name), some(parts[i]))
  }

  for i, edit piece in pieces { swap(edit parts[i], edit piece.bundle.channels[name]) }
}

pub spec fn spans_of<Sample: Owned>(pieces: [Piece<Sample>]) -> [Span] {
  pieces.map(piece => piece.span)
}

pub spec fn channels_of<Sample: Owned>(name: Text, pieces: [Piece<Sample>]) -> [Channel<Sample>?] {
  pieces.map(piece => piece.bundle.channels.get(name))
}

pub spec fn all_have_channel<Sample: Owned>(pieces: [Piece<Sample>], name: Text) -> Bool {
  every piece in pieces { piece.bundle.channels.has(name) }
}

// Whether the pieces have the same spans as the others, and the same names of channels.
pub spec fn are_like<Sample: Owned>(pieces: [Piece<Sample>], others: [Piece<Sample>]) -> Bool {
  pieces.size == others.size and every i, piece in pieces {
    piece.span == others[i].span and piece.bundle.has_names_of(others[i].bundle)
  }
}

pub spec fn backlog_of<Sample: Owned>(
  name: Text,
  pieces: [Piece<Sample>],
  live: Channel<Sample>,
) -> Backlog<Sample> {
  Backlog {
    pieces: channels_of(name, pieces).map(channel => channel else live),
    spans: spans_of(pieces),
    live,
  }
}

pub spec fn Bundle.has_obstacle(self, name: Text, pieces: [Piece<Sample>]) -> Bool {
  match @channels.get(name) {
    some(live) =>
      not (all_have_channel(pieces, name) and backlog_of(name, pieces, live).can_complete_all())
    none => any piece in pieces { piece.bundle.channels.has(name) }
  }
}
