// Finding a cut, and splitting, dividing, slicing and trimming a bundle.
part of bundle

// Returns the time nearest to `target` that's on a sample boundary in every channel, or the earlier
// of two that are equally near. A boundary is the time of a sample that's held or lost, or of the
// next one. Returns none if the channels share no boundary.
pub fn Bundle.nearest_cut(self, target: Fraction) -> Fraction? {
  claim if result is some(cut) { @has_boundary_at(cut.value()) }
  claim every time: Ratio {
    if @has_boundary_at(time) {
      result is some(cut) and not time.is_nearer(cut.value(), target.value())
    }
  }

  if @channels.is_empty() { return target }
  var cuts = Cuts.of(@channels.value_at(0))
  for index in 1..@channels.size {
    invariant every time: Ratio {
      cuts.has(time) == every done in 0..index { @channels.value_at(done).has_boundary_at(time) }
    }

    cuts.narrow(@channels.value_at(index))
  }

  cuts.nearest(target)
}

// Cuts the bundle in two: the samples that were taken before `time`, and the rest. Both halves have
// every channel, and the first refuses new samples in all of them until a join continues it.
pub fn Bundle.split_at(take self, time: Fraction) -> (Bundle<Sample>, Bundle<Sample>) {
  claim (old self).splits_into(result.0, result.1, time)

  before = @take_before(time)
  (before, self)
}

// Removes the first half that `split_at` would give, and returns it. Recording can go on, and if a
// sample from before `time` arrives late, it stays here with its proper time, until the next cut or
// `complete_pieces` moves it.
//
// This moves the samples that remain, so use `take_before_each` to divide a long recording.
pub fn Bundle.take_before(edit self, time: Fraction) -> Bundle<Sample> {
  claim (old self).splits_into(result, self, time)

  var before = Bundle<Sample>.new()
  for name, edit channel in @channels { before.channels[name] = channel.take_before(time) }
  before
}

// Returns the pieces that `take_before` would give for each time in turn, and keeps the rest. It
// doesn't move the rest for each one. If a time is before the one that it follows, nothing changes.
pub fn Bundle.take_before_each(edit self, times: [Fraction]) -> List<Bundle<Sample>>
    fails BackwardSpan {
  claim fails == any i in 1..times.size { times[i].value().is_below(times[i - 1].value()) }
  claim if fails { identical(self, old self) } else { (old self).divides_into(result, self, times) }

  for i in 1..times.size {
    if times[i].is_below(times[i - 1]) { fail BackwardSpan { start: times[i - 1], end: times[i] } }
  }

  var pieces = List.filled_by(times.size, _ => Bundle<Sample>.new())
  for name, edit channel in @channels {
    invariant pieces.size == times.size
    invariant every piece in pieces {
      every key: Text {
        piece.channels.has(key) == ((old @channels).has(key) and not _rest.has(key))
      }
    }

    invariant every index, piece in pieces {
      every key, done in piece.channels { done.is_part_of((old @channels)[key], times, index) }
    }

    invariant every key, done in @channels {
      _rest.has(key) or done.is_part_of((old @channels)[key], times, times.size)
    }

    deal(name, channel.take_before_each(times), edit pieces)
  }

  pieces
}

// Gives each piece its part of a channel.
fn deal<Sample: Owned>(
  name: Text,
  take parts: List<Channel<Sample>>,
  edit pieces: [Bundle<Sample>],
) {
  proved require parts.size == pieces.size
  claim every i, piece in pieces {
    piece.differs_only_in(name, (old pieces)[i])
      and identical(piece.channels.get(name), some((old parts)[i]))
  }

  for next, part in take parts {
    invariant every i, piece in pieces {
      piece.differs_only_in(name, (old pieces)[i])
        and (i >= next or identical(piece.channels.get(name), some((old parts)[i])))
    }

    pieces[next].channels[name] = part
  }
}

// Returns a copy of the samples that were taken during a span. If some of those aren't here, it has
// the ones that are, so ask `is_complete` if that matters.
pub fn Bundle.slice<Sample: Owned + Copy>(self, span: Span) -> Bundle<Sample> {
  claim result.is_slice_of(self, span)

  var part = Bundle<Sample>.new()
  for name, channel in @channels { part.channels[name] = channel.slice(span) }
  part
}

// Slices every channel by one channel's positions `from..to`, as in "all that goes with these
// frames".
pub fn Bundle.slice_by<Sample: Owned + Copy>(self, name: Str, from: Int, to: Int) -> Bundle<Sample>
    fails UnknownChannel | BackwardSpan {
  claim succeeds == (@channels.has(name) and from <= to)
  claim (fails UnknownChannel) == not @channels.has(name)
  claim if succeeds { result.is_slice_of(self, @span_of(name, from, to)) }

  @slice(@span_of(name, from, to))
}

// Returns the span from a channel's position `from` up to its position `to`. Those samples needn't
// be here.
pub fn Bundle.span_of(self, name: Str, from: Int, to: Int) -> Span
    fails UnknownChannel | BackwardSpan {
  claim succeeds == (@channels.has(name) and from <= to)
  claim (fails UnknownChannel) == not @channels.has(name)
  claim if succeeds {
    result.start.value().equals(@channels[name].timing.exact_time(from))
      and result.end.value().equals(@channels[name].timing.exact_time(to))
  }

  timing = @channel(name).timing
  start = timing.time_of(from)
  end = timing.time_of(to)
  proof {
    start.value().equals_compare_alike(timing.exact_time(from), end.value())
    end.value().equals_compare_alike(timing.exact_time(to), timing.exact_time(from))
    prove timing.exact_time(to).is_below(timing.exact_time(from)) == (to < from)
  }

  Span(start, end)
}

// Keeps only what `slice` would return, without copying it. A channel that loses its latest samples
// accepts no more, so use `take_before` to drop just the old part of a live recording.
pub fn Bundle.trim(edit self, span: Span) {
  claim @is_slice_of(old self, span)

  for _, edit channel in @channels { channel.trim(span) }
}

pub spec fn Bundle.has_boundary_at(self, time: Ratio) -> Bool {
  every _, channel in @channels { channel.has_boundary_at(time) }
}

// Whether `before` and `after` have just this bundle's channels, each of them cut at `time`.
pub spec fn Bundle.splits_into(
  self,
  before: Bundle<Sample>,
  after: Bundle<Sample>,
  time: Fraction,
) -> Bool {
  @has_names_of(before) and @has_names_of(after) and every name, channel in @channels {
    channel.splits_into(before.channels[name], after.channels[name], time)
  }
}

// Whether the pieces and the rest have just this bundle's channels, each of them cut at every time.
pub spec fn Bundle.divides_into(
  self,
  pieces: [Bundle<Sample>],
  rest: Bundle<Sample>,
  times: [Fraction],
) -> Bool {
  pieces.size == times.size
    and (every i, piece in pieces { piece.is_part_of(self, times, i) })
    and rest.is_part_of(self, times, times.size)
}

pub spec fn Bundle.is_part_of(self, whole: Bundle<Sample>, times: [Fraction], index: Int) -> Bool {
  @has_names_of(whole)
    and every name, channel in @channels { channel.is_part_of(whole.channels[name], times, index) }
}

pub spec fn Bundle.is_slice_of(self, whole: Bundle<Sample>, span: Span) -> Bool {
  @has_names_of(whole)
    and every name, channel in @channels { channel.is_slice_of(whole.channels[name], span) }
}
