// The operations that act on all of a recording's channels together.
part bundle/failures, bundle/recording, pieces

import ./channel {
  Backlog, Channel, LateSample, Mismatch, Obstacle, Share, are_balanced, are_planned,
  follow_each_other,
}
import ./cuts { Cuts }
import ./exact { Ratio, Whole }
import ./fraction { Fraction }
import ./span { BackwardSpan, Span }
import ./timing { InvalidRate, Timing }

// Named channels on one clock, in the order that they were declared. To mix pictures, sound and
// readings, make Sample a variant with a case for each.
pub type Bundle<Sample: Owned> { pub readonly channels: Map<Text, Channel<Sample>> }

Bundle is Equal

// The live bundle has this channel from `time` on, which is before the span that was given.
pub data SkippedPiece { name: Text, time: Fraction }

// The piece has positions of this channel after the span that was given, so it isn't its own.
pub data WrongSpan { name: Text }

pub SkippedPiece is Shown {
  fn text(self) -> Text {
    "the live bundle still has {@name} from {@time} s, which belongs to an earlier piece"
  }
}

pub WrongSpan is Shown {
  fn text(self) -> Text { "the piece's {@name} goes past the end of the span" }
}

pub fn Bundle.new() -> Bundle<Sample> { Bundle { channels: Map() } }

pub fn Bundle.channel(self, name: Str) -> read Channel<Sample> fails UnknownChannel {
  claim succeeds == @channels.has(name)
  claim if succeeds { identical(result, @channels[name]) }

  @channels.get(name) else fail UnknownChannel { name }
}

// Whether every channel has all of its samples for a span. If not, `missing` says what's lacking.
pub fn Bundle.is_complete(self, span: Span) -> Bool {
  claim result == every _, channel in @channels { channel.holds_all_of(span) }

  @channels.all((_, channel) => channel.is_complete(span))
}

// Lists the runs of samples that are due during a span and aren't here, whether they were lost,
// were cut away or haven't arrived. Channels keep their order, and one that lacks nothing is left
// out.
pub fn Bundle.missing(self, span: Span) -> Map<Text, List<Span>> {
  claim every name: Text {
    result.has(name) == (@channels.has(name) and not @channels[name].holds_all_of(span))
  }

  claim every name, entries in result { @channels[name].lacks_just(entries, span) }
  claim result.is_empty() == @is_complete(span)

  var found = Map<Text, List<Span>>()
  for name, channel in @channels {
    entries = channel.missing(span)
    if not entries.is_empty() { found[name] = entries }
  }

  found
}

// Returns the time nearest to `target` that's on a sample boundary in every channel, or the earlier
// of two that are equally near. A boundary is the time of a sample that's held or lost, or of the
// next one. Returns none if the channels share no boundary.
pub fn Bundle.nearest_cut(self, target: Fraction) -> Fraction? {
  claim if result is some(cut) { @has_boundary_at(cut.value()) }
  claim every time: Ratio {
    if @has_boundary_at(time) {
      result is some(cut) and not time.is_nearer(cut.value(), target.value())
    }
  }

  if @channels.is_empty() { return target }
  var cuts = Cuts.of(@channels.value_at(0))
  for index in 1..@channels.size {
    invariant every time: Ratio {
      cuts.has(time) == every done in 0..index { @channels.value_at(done).has_boundary_at(time) }
    }

    cuts.narrow(@channels.value_at(index))
  }

  cuts.nearest(target)
}

// Cuts the bundle in two: the samples that were taken before `time`, and the rest. Both halves have
// every channel, and the first refuses new samples in all of them until a join continues it.
pub fn Bundle.split_at(take self, time: Fraction) -> (Bundle<Sample>, Bundle<Sample>) {
  claim (old self).splits_into(result.0, result.1, time)

  before = @take_before(time)
  (before, self)
}

// Removes the first half that `split_at` would give, and returns it. Recording can go on, and if a
// sample from before `time` arrives late, it stays here with its proper time, until the next cut or
// `complete_pieces` moves it.
//
// This moves the samples that remain, so use `take_before_each` to divide a long recording.
pub fn Bundle.take_before(edit self, time: Fraction) -> Bundle<Sample> {
  claim (old self).splits_into(result, self, time)

  var before = Bundle<Sample>.new()
  for name, edit channel in @channels { before.channels[name] = channel.take_before(time) }
  before
}

// Returns the pieces that `take_before` would give for each time in turn, and keeps the rest. It
// doesn't move the rest for each one. If a time is before the one that it follows, nothing changes.
pub fn Bundle.take_before_each(edit self, times: [Fraction]) -> List<Bundle<Sample>>
    fails BackwardSpan {
  claim fails == any i in 1..times.size { times[i].value().is_below(times[i - 1].value()) }
  claim if fails { identical(self, old self) } else { (old self).divides_into(result, self, times) }

  for i in 1..times.size {
    if times[i].is_below(times[i - 1]) { fail BackwardSpan { start: times[i - 1], end: times[i] } }
  }

  var pieces = List.filled_by(times.size, _ => Bundle<Sample>.new())
  for name, edit channel in @channels {
    invariant pieces.size == times.size
    invariant every piece in pieces {
      every key: Text {
        piece.channels.has(key) == ((old @channels).has(key) and not _rest.has(key))
      }
    }

    invariant every index, piece in pieces {
      every key, done in piece.channels { done.is_part_of((old @channels)[key], times, index) }
    }

    invariant every key, done in @channels {
      _rest.has(key) or done.is_part_of((old @channels)[key], times, times.size)
    }

    deal(name, channel.take_before_each(times), edit pieces)
  }

  pieces
}

// Gives each piece its part of a channel.
fn deal<Sample: Owned>(
  name: Text,
  take parts: List<Channel<Sample>>,
  edit pieces: [Bundle<Sample>],
) {
  proved require parts.size == pieces.size
  claim every i, piece in pieces {
    piece.differs_only_in(name, (old pieces)[i])
      and identical(piece.channels.get(name), some((old parts)[i]))
  }

  for next, part in take parts {
    invariant every i, piece in pieces {
      piece.differs_only_in(name, (old pieces)[i])
        and (i >= next or identical(piece.channels.get(name), some((old parts)[i])))
    }

    pieces[next].channels[name] = part
  }
}

// Moves into a piece the samples and losses of its span that came here after it was taken, so that
// both bundles are as if those had come before the cut. Pieces go oldest first, and `span` runs
// from the cut before the piece to its own. If it's refused, neither bundle changes.
//
// This can't reach late samples that another cut has since taken, and `complete_pieces` can.
pub fn Bundle.complete_piece(edit self, edit piece: Bundle<Sample>, span: Span)
    fails Misaligned | WrongSpan | SkippedPiece {
  claim succeeds == (old self).can_complete(old piece, span)
  claim if fails { identical(self, old self) and identical(piece, old piece) }
  claim if fails Misaligned { channels } {
    not channels.is_empty()
      and (every name: Text {
        channels.has(name) == piece.stops_completion(self, span, name)
      })
      and every name, reason in channels { piece.differs_by(self, name, reason) }
  }

  claim if fails WrongSpan { name } {
    piece.channels.get(name) is some(channel) and channel.has_positions_from(span.end)
  }

  claim if fails SkippedPiece { name, .. } {
    @channels.get(name) is some(live) and live.has_positions_before(span.start)
  }

  claim if succeeds {
    @has_names_of(old self)
      and piece.has_names_of(old piece)
      and every name, channel in piece.channels {
        channel.is_completion_of(
          (old piece).channels[name],
          (old self).channels[name],
          @channels[name],
          span,
        )
      }
  }

  mismatches = piece.mismatches_with_live(self, span)
  if not mismatches.is_empty() { fail Misaligned { channels: mismatches } }
  for name, channel in piece.channels {
    invariant every key, done in piece.channels {
      _rest.has(key) or done.is_divided_at(done.next_position(), span.end)
    }

    if channel.has_positions_from(span.end) { fail WrongSpan { name } }
  }

  for name, live in @channels {
    invariant every key, done in @channels {
      _rest.has(key) or done.is_divided_at(done.first, span.start)
    }

    if live.has_positions_before(span.start) { fail SkippedPiece { name, time: live.start_time() } }
  }

  for name, edit channel in piece.channels {
    invariant @has_names_of(old self)
    invariant every key, live in @channels {
      if _rest.has(key) { identical(live, (old self).channels[key]) }
    }

    invariant every key, done in piece.channels {
      _rest.has(key)
        or done.is_completion_of(
          (old piece).channels[key],
          (old self).channels[key],
          @channels[key],
          span,
        )
    }

    channel.complete_from(edit @channels[name], span)
  }
}

// Returns a copy of the samples that were taken during a span. If some of those aren't here, it has
// the ones that are, so ask `is_complete` if that matters.
pub fn Bundle.slice<Sample: Owned + Copy>(self, span: Span) -> Bundle<Sample> {
  claim result.is_slice_of(self, span)

  var part = Bundle<Sample>.new()
  for name, channel in @channels { part.channels[name] = channel.slice(span) }
  part
}

// Slices every channel by one channel's positions `from..to`, as in "all that goes with these
// frames".
pub fn Bundle.slice_by<Sample: Owned + Copy>(self, name: Str, from: Int, to: Int) -> Bundle<Sample>
    fails UnknownChannel | BackwardSpan {
  claim succeeds == (@channels.has(name) and from <= to)
  claim (fails UnknownChannel) == not @channels.has(name)
  claim if succeeds { result.is_slice_of(self, @span_of(name, from, to)) }

  @slice(@span_of(name, from, to))
}

// Returns the span from a channel's position `from` up to its position `to`. Those samples needn't
// be here.
pub fn Bundle.span_of(self, name: Str, from: Int, to: Int) -> Span
    fails UnknownChannel | BackwardSpan {
  claim succeeds == (@channels.has(name) and from <= to)
  claim (fails UnknownChannel) == not @channels.has(name)
  claim if succeeds {
    result.start.value().equals(@channels[name].timing.exact_time(from))
      and result.end.value().equals(@channels[name].timing.exact_time(to))
  }

  timing = @channel(name).timing
  start = timing.time_of(from)
  end = timing.time_of(to)
  proof {
    start.value().equals_compare_alike(timing.exact_time(from), end.value())
    end.value().equals_compare_alike(timing.exact_time(to), timing.exact_time(from))
    prove timing.exact_time(to).is_below(timing.exact_time(from)) == (to < from)
  }

  Span(start, end)
}

// Keeps only what `slice` would return, without copying it. A channel that loses its latest samples
// accepts no more, so use `take_before` to drop just the old part of a live recording.
pub fn Bundle.trim(edit self, span: Span) {
  claim @is_slice_of(old self, span)

  for _, edit channel in @channels { channel.trim(span) }
}

// Makes every sample `delay` seconds later, or earlier if that's negative. Positions don't change.
// Use it to bring a clip up to the end of another before joining them.
pub fn Bundle.shift(edit self, delay: Fraction) {
  claim @has_names_of(old self)
    and every name, channel in @channels { channel.is_shift_of((old self).channels[name], delay) }

  for _, edit channel in @channels { channel.shift(delay) }
}

// Numbers each channel's positions from 0, starting with its first, held or lost, or with its next
// if it has none. Nothing moves in time, and samples that were cut away still count as missing.
pub fn Bundle.renumber(edit self) {
  claim @has_names_of(old self)
    and every name, channel in @channels { channel.is_renumbering_of((old self).channels[name]) }

  claim every name, original in old @channels {
    if original.first == 0 { identical(@channels[name], original) }
  }

  for _, edit channel in @channels { channel.renumber() }
}

// Adds the samples of a bundle that carries on where this one ends, matching channels by name. They
// keep their times, and are numbered on from this bundle's. They're moved, and each of `later`'s
// channels is left empty and closed, where it began. If any channel doesn't line up, neither bundle
// changes, and the failure has what `mismatches` returns.
pub fn Bundle.join(edit self, edit later: Bundle<Sample>) fails Misaligned {
  claim succeeds == (old self).can_join(old later)
  claim if fails { identical(self, old self) and identical(later, old later) }
  claim if succeeds { later.is_emptied_from(old later) }
  claim if fails Misaligned { channels } { identical(channels, (old self).mismatches(old later)) }
  claim if succeeds {
    @has_names_of(old self) and every name, channel in @channels {
      channel.is_join_of((old self).channels[name], (old later).channels[name], 0)
    }
  }

  mismatches = @mismatches(later)
  if not mismatches.is_empty() { fail Misaligned { channels: mismatches } }
  for name, edit channel in @channels {
    invariant later.has_names_of(old later)
    invariant every key, next in later.channels {
      if _rest.has(key) {
        identical(next, (old later).channels[key])
      } else {
        next.is_emptied_from((old later).channels[key])
      }
    }

    invariant every key, done in @channels {
      _rest.has(key) or done.is_join_of((old self).channels[key], (old later).channels[key], 0)
    }

    channel.join(edit later.channels[name])
  }
}

// The same as `join`, but also accepts a channel whose gap is a whole number of its sample periods,
// and marks those positions as lost. A failure names only the channels that stop this join.
pub fn Bundle.join_across_gap(edit self, edit later: Bundle<Sample>) fails Misaligned {
  claim succeeds == every name: Text { not (old self).stops_join_across_gap(old later, name) }
  claim if fails { identical(self, old self) and identical(later, old later) }
  claim if succeeds { later.is_emptied_from(old later) }
  claim if fails Misaligned { channels } {
    (every name: Text { channels.has(name) == @stops_join_across_gap(later, name) })
      and every name, reason in channels { @differs_by(later, name, reason) }
  }

  claim if succeeds {
    @has_names_of(old self) and every name, channel in @channels {
      channel.is_join_across_gap_of((old self).channels[name], (old later).channels[name])
    }
  }

  mismatches = @mismatches_across_gap(later)
  if not mismatches.is_empty() { fail Misaligned { channels: mismatches } }
  for name, edit channel in @channels {
    invariant later.has_names_of(old later)
    invariant every key, next in later.channels {
      if _rest.has(key) {
        identical(next, (old later).channels[key])
      } else {
        next.is_emptied_from((old later).channels[key])
      }
    }

    invariant every key, done in @channels {
      _rest.has(key)
        or done.is_join_across_gap_of((old self).channels[key], (old later).channels[key])
    }

    channel.join_across_gap(edit later.channels[name])
  }
}

// Returns every channel that would stop `join`, with the reason.
pub fn Bundle.mismatches(self, later: Bundle<Sample>) -> Map<Text, Mismatch> {
  claim every name: Text { result.has(name) == @is_mismatched(later, name) }
  claim every name, reason in result { @differs_by(later, name, reason) }

  var found = Map<Text, Mismatch>()
  for name, channel in @channels {
    invariant every key: Text {
      found.has(key) == (@channels.has(key) and not _rest.has(key) and @is_mismatched(later, key))
    }

    invariant every key, reason in found { @differs_by(later, key, reason) }

    if later.channels.get(name) is some(next) {
      if channel.mismatch(next) is some(mismatch) { found[name] = mismatch }
    } else {
      found[name] = :only_in_earlier
    }
  }

  for name, _ in later.channels {
    invariant every key: Text {
      found.has(key) == ((@channels.has(key) or not _rest.has(key)) and @is_mismatched(later, key))
    }

    invariant every key, reason in found { @differs_by(later, key, reason) }

    if not @channels.has(name) { found[name] = :only_in_later }
  }

  found
}

// Returns every channel that would stop `join_across_gap`, with the reason.
fn Bundle.mismatches_across_gap(self, later: Bundle<Sample>) -> Map<Text, Mismatch> {
  claim every name: Text { result.has(name) == @stops_join_across_gap(later, name) }
  claim every name, reason in result { @differs_by(later, name, reason) }

  var found = @mismatches(later)
  prove every name, channel in @channels {
    if later.channels.get(name) is some(next)
        and channel.can_join(next, Whole { number: 0 }.number) {
      channel.can_join_across_gap(next)
    }
  }

  found.retain((name, _) => {
    channel = @channels.get(name) else return true
    next = later.channels.get(name) else return true
    channel.gap_before(next) is none
  })

  found
}

// Returns every channel of this piece that doesn't line up with the live bundle, with the reason
// that joining the two would give.
fn Bundle.mismatches_with_live(self, live: Bundle<Sample>, span: Span) -> Map<Text, Mismatch> {
  claim every name: Text { result.has(name) == @stops_completion(live, span, name) }
  claim every name, reason in result { @differs_by(live, name, reason) }

  var found = @mismatches(live)
  found.retain((name, _) => {
    channel = @channels.get(name) else return true
    next = live.channels.get(name) else return true
    channel.seam_with(next, span) is none
  })

  found
}

pub spec fn Bundle.differs_only_in(self, name: Str, other: Bundle<Sample>) -> Bool {
  every key: Text {
    key == name or identical(@channels.get(key), other.channels.get(key))
  }
}

pub spec fn Bundle.has_boundary_at(self, time: Ratio) -> Bool {
  every _, channel in @channels { channel.has_boundary_at(time) }
}

// Whether `before` and `after` have just this bundle's channels, each of them cut at `time`.
pub spec fn Bundle.splits_into(
  self,
  before: Bundle<Sample>,
  after: Bundle<Sample>,
  time: Fraction,
) -> Bool {
  @has_names_of(before) and @has_names_of(after) and every name, channel in @channels {
    channel.splits_into(before.channels[name], after.channels[name], time)
  }
}

// Whether the pieces and the rest have just this bundle's channels, each of them cut at every time.
pub spec fn Bundle.divides_into(
  self,
  pieces: [Bundle<Sample>],
  rest: Bundle<Sample>,
  times: [Fraction],
) -> Bool {
  pieces.size == times.size
    and (every i, piece in pieces { piece.is_part_of(self, times, i) })
    and rest.is_part_of(self, times, times.size)
}

pub spec fn Bundle.is_part_of(self, whole: Bundle<Sample>, times: [Fraction], index: Int) -> Bool {
  @has_names_of(whole)
    and every name, channel in @channels { channel.is_part_of(whole.channels[name], times, index) }
}

pub spec fn Bundle.is_slice_of(self, whole: Bundle<Sample>, span: Span) -> Bool {
  @has_names_of(whole)
    and every name, channel in @channels { channel.is_slice_of(whole.channels[name], span) }
}

pub spec fn Bundle.is_emptied_from(self, original: Bundle<Sample>) -> Bool {
  @has_names_of(original)
    and every name, channel in @channels { channel.is_emptied_from(original.channels[name]) }
}

pub spec fn Bundle.can_join(self, later: Bundle<Sample>) -> Bool {
  @has_names_of(later)
    and every name, channel in @channels { channel.can_join(later.channels[name], 0) }
}

pub spec fn Bundle.is_mismatched(self, later: Bundle<Sample>, name: Text) -> Bool {
  if @channels.has(name) and later.channels.has(name) {
    not @channels[name].can_join(later.channels[name], 0)
  } else {
    @channels.has(name) or later.channels.has(name)
  }
}

pub spec fn Bundle.stops_join_across_gap(self, later: Bundle<Sample>, name: Text) -> Bool {
  if @channels.has(name) and later.channels.has(name) {
    not @channels[name].can_join_across_gap(later.channels[name])
  } else {
    @channels.has(name) or later.channels.has(name)
  }
}

// Whether a piece lines up with this live bundle and has nothing after its span, and nothing here
// is from before that span.
pub spec fn Bundle.can_complete(self, piece: Bundle<Sample>, span: Span) -> Bool {
  @has_names_of(piece) and every name, channel in piece.channels {
    channel.can_complete_from(@channels[name], span)
      and channel.is_divided_at(channel.next_position(), span.end)
      and @channels[name].is_divided_at(@channels[name].first, span.start)
  }
}

pub spec fn Bundle.stops_completion(self, live: Bundle<Sample>, span: Span, name: Text) -> Bool {
  if @channels.has(name) and live.channels.has(name) {
    not @channels[name].can_complete_from(live.channels[name], span)
  } else {
    @channels.has(name) or live.channels.has(name)
  }
}

// Whether this is the true reason that the named channel doesn't line up.
pub spec fn Bundle.differs_by(self, later: Bundle<Sample>, name: Text, reason: Mismatch) -> Bool {
  match (@channels.get(name), later.channels.get(name)) {
    (some(channel), some(next)) => channel.differs_by(next, reason)
    (some(_), none) => reason is :only_in_earlier
    (none, some(_)) => reason is :only_in_later
    (none, none) => false
  }
}

pub spec fn Bundle.has_names_of(self, other: Bundle<Sample>) -> Bool {
  (every name, _ in @channels { other.channels.has(name) })
    and every name, _ in other.channels { @channels.has(name) }
}
