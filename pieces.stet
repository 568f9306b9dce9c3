// The pieces that were taken from a live bundle, and wait for their late samples.
part of bundle

// The span runs from the cut before the piece to its own.
pub data Piece<Sample: Owned> { bundle: Bundle<Sample>, span: Span }

// The span of the piece with this index begins before the one that it follows ends.
pub data OutOfOrder { index: Int }

pub data CantComplete { channels: Map<Text, Obstacle> }

pub OutOfOrder is Shown {
  fn text(self) -> Text {
    "the span of piece {@index} begins before the previous one ends"
  }
}

pub CantComplete is Shown {
  fn text(self) -> Text {
    @channels.map((name, obstacle) => "{name} {obstacle}").join("; ")
  }
}

// Whether the piece has nothing of another's, and no more to get, so that it can be left out from
// now on. Being complete isn't enough, and isn't needed if the piece has a hole.
pub fn Piece.can_hand_on(self) -> Bool {
  @bundle.channels.all((_, channel) => channel.is_finished(@span))
}

// Moves each late sample and loss into its own piece, from here or from a later piece, so that all
// the bundles are as if those had come before the cuts. Give it every piece that's waiting, oldest
// first. If it's refused, no bundle changes.
pub fn Bundle.complete_pieces(edit self, edit pieces: [Piece<Sample>])
    fails OutOfOrder | CantComplete {
  for index in 1..pieces.size {
    if pieces[index].span.start.is_below(pieces[index - 1].span.end) { fail OutOfOrder { index } }
  }

  plans = @plan_completion(pieces)
  for name, edit live in @channels {
    var parts = List.filled_by(pieces.size, _ => Channel<Sample>.new(live.timing))
    swap_channels(name, edit parts, edit pieces)
    live.complete_each(edit parts, plans[name])
    swap_channels(name, edit parts, edit pieces)
  }
}

// Returns each channel's shares, or fails with every channel that has an obstacle.
fn Bundle.plan_completion(self, pieces: [Piece<Sample>]) -> Map<Text, List<Share>>
    fails CantComplete {
  var plans = Map<Text, List<Share>>(), obstacles = Map<Text, Obstacle>()
  for name, live in @channels {
    plans[name] = shares_of(name, live, pieces) catch obstacle {
      obstacles[name] = obstacle
      continue
    }
  }

  for index, piece in pieces {
    for name, _ in piece.bundle.channels {
      if not @channels.has(name) and not obstacles.has(name) {
        obstacles[name] = :misaligned(index, :only_in_earlier)
      }
    }
  }

  if not obstacles.is_empty() { fail CantComplete { channels: obstacles } }
  plans
}

// Returns each piece's share of a channel, and then the live bundle's.
fn shares_of<Sample: Owned>(
  name: Text,
  live: Channel<Sample>,
  pieces: [Piece<Sample>],
) -> List<Share> fails Obstacle {
  var shares = List<Share>()
  for index, piece in pieces {
    channel = piece.bundle.channels.get(name) else fail Obstacle.misaligned(index, :only_in_later)
    shares.push(live.share_for(channel, piece.span, shares))
  }

  shares.push(live.share_after(shares))
  live.check_shares(shares)
  shares
}

fn swap_channels<Sample: Owned>(
  name: Text,
  edit parts: [Channel<Sample>],
  edit pieces: [Piece<Sample>],
) {
  for i, edit piece in pieces { swap(edit parts[i], edit piece.bundle.channels[name]) }
}
