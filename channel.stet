// One sequence of evenly spaced samples. Only a Bundle can make or change one.
part held, repairing, proofs/channel
part completing_all/backlog, completing_all/channel, proofs/completing_all_shares
part completing_one/channel

import big { Integer }
import ./completing_all/run {
  Run, any_run_has, are_in_order, are_rising, are_within, first_out_of_order, first_outside,
}
import ./exact { Ratio, Whole }
import ./fraction { Fraction }
import ./layout { Layout }
import ./span { Span }
import ./timing { Timing }

// Has the positions `first..end()`, each of which holds a sample or was lost. Cutting a channel
// leaves its timing alone and only moves `first`, so each sample keeps its position and its time.
pub type Channel<Sample: Owned> {
  pub readonly timing: Timing,
  pub readonly first: Int,
  // The samples that are held, in order. After a hole, one's position isn't `first` plus its index.
  pub readonly samples: List<Sample>,
  layout: Layout,
  // The position of the declared start. Renumbering takes it below 0, so that what was cut away
  // still counts as missing, and doing that again and again can take it beyond an Int.
  first_due: Integer,
  // Whether a cut has closed the channel to new samples. Either it lost its latest ones, and a new
  // one would get the time of one of those, or it's a first half, and the second has to count them.
  pub readonly is_cut_short: Bool = false,
}
  claim @first >= 0 and @first + @layout.size <= Int.max_value()
  claim @samples.size == @layout.rank(@layout.size)
  claim @first_due.value() <= 0

Channel is Equal

// The positions `from..to`, which are a longest run of lost ones.
pub data Hole { from: Int, to: Int }

pub Hole is Shown {
  fn text(self) -> Text { "{@from}..{@to}" }
}

// Why one bundle's channel can't be continued by another's. Gaps and overlaps are in seconds. A
// channel that would pass the largest position is reported by its gap, which is 0 if it lines up.
pub type Mismatch =
  | only_in_earlier
  | only_in_later
  | different_rates(Fraction, Fraction)
  | gap(Fraction)
  | overlap(Fraction)

// The reason for a channel that lines up, but has too little room. It's a gap of 0 because a case
// of its own would break every caller that matches on a Mismatch.
internal fn Mismatch.past_largest_position() -> Mismatch { :gap(Fraction(0)) }

pub Mismatch is Shown {
  fn text(self) -> Text {
    match self {
      :only_in_earlier => "is only in the earlier bundle"
      :only_in_later => "is only in the later bundle"
      :different_rates(earlier, later) => "would change its rate from {earlier} to {later}"
      :gap(length) if length.numerator.is_zero() => "would pass the largest position"
      :gap(length) => "would have a gap of {length} s"
      :overlap(length) => "would overlap by {length} s"
    }
  }
}

internal fn Channel.new(take timing: Timing) -> Channel<Sample> {
  Channel { timing, first: 0, samples: [], layout: Layout.new(), first_due: Integer.from_int(0) }
}

// Returns the position that the next sample will have.
pub fn Channel.end(self) -> Int { @first + @layout.size }

// Returns how many more positions the channel can take, given that `end()` has to fit in an Int.
pub fn Channel.room(self) -> Int {
  claim @has_room_for(result) and not @has_room_for(result + 1)

  Int.max_value() - @end()
}

// Returns the time of the first position, held or lost, or of the next one if there are none.
pub fn Channel.start_time(self) -> Fraction {
  claim result.value().equals(@timing.exact_time(@first))

  @timing.time_of(@first)
}

// Returns the time that the next sample will have.
pub fn Channel.end_time(self) -> Fraction {
  claim result.value().equals(@timing.exact_time(@next_position()))

  @timing.time_of(@end())
}

// Returns the sample at a position, or none if it was lost, was cut away or hasn't arrived.
pub fn Channel.get(self, position: Int) -> read Sample? {
  claim (result is not none) == @holds(position)
  claim if result is some(sample) { identical(sample, @samples[@index_at(position)]) }

  if position < @first { return none }

  // Searching even an empty list of holes would make each read much slower.
  offset = position - @first
  @samples.get(if @layout.losses.is_empty() { offset } else { try @layout.index_of(offset) })
}

// Lists the holes, earliest first.
pub fn Channel.holes(self) -> List<Hole> {
  claim every position: Whole {
    @is_lost(position.number) == any hole in result { hole.from <= position.number < hole.to }
  }

  claim every hole in result { hole.from < hole.to }
  claim every i in 1..result.size { result[i - 1].to < result[i].from }

  @layout.losses.map(loss => Hole { from: @first + loss.from, to: @first + loss.to })
}

// Whether every sample that's due during the span is here. None is due before the declared start,
// but one that was lost or cut away is missing, just like one that hasn't arrived.
pub fn Channel.is_complete(self, span: Span) -> Bool {
  claim result == @holds_all_of(span)

  (from, to) = @positions_due(span)
  to.compare(@skip_held(from)) <= 0
}

// Lists each longest run of samples that are due during the span and aren't here, earliest first.
// An entry goes from its first sample's time to the time of the position after its last.
pub fn Channel.missing(self, span: Span) -> List<Span> {
  claim @lacks_just(result, span)
  claim result.is_empty() == @holds_all_of(span)

  (from, to) = @positions_due(span)
  var entries = List<Span>(), start = @skip_held(from)
  while start.compare(to) < 0 {
    invariant from.value() <= start.value() and not @holds(start.value())
    invariant every position: Whole {
      (position.number < start.value() and @is_missing(position, span))
        == any entry in entries { @timing.is_during(position.number, entry) }
    }

    invariant every entry in entries { @timing.is_run(entry) }
    invariant every i in 1..entries.size {
      entries[i - 1].end.value().is_below(entries[i].start.value())
    }

    invariant if entries.last() is some(last) {
      not @holds_all_of(span)
        and (start.value() >= to.value()
          or last.end.value().is_below(@timing.exact_time(start.value())))
    }

    prove @is_missing(Whole { number: start.value() }, span)
    end = @skip_missing(start, to)
    entries.push(@timing.span_between(start, end))
    start = @skip_held(end)
    proof @timing.times_compare_as_positions(
      entries[entries.size - 1].end.value(),
      end.value(),
      start.value(),
    )
  }

  entries
}

internal fn Channel.push(edit self, take sample: Sample) {
  proved require @has_room_for(1)
  claim @extends(old self, [old sample], 0)

  @layout.add_held(1)
  @samples.push(sample)
}

internal fn Channel.append(edit self, take samples: List<Sample>) {
  proved require @has_room_for(samples.size)
  claim @extends(old self, old samples, 0)

  @layout.add_held(samples.size)
  @samples.append(samples)
}

internal fn Channel.mark_lost(edit self, count: Int) {
  proved require count >= 0, @has_room_for(count)
  claim @extends(old self, [], count)

  @layout.add_lost(count)
}

internal fn Channel.fill(edit self, position: Int, take samples: List<Sample>) {
  proved require samples.size > 0, @has_lost_all(position, position + samples.size)
  claim @is_fill_of(old self, position, old samples)

  offset = position - @first
  index = @layout.held_before(offset)
  proof @lost_positions_have_no_samples(position, position + samples.size)
  @layout.fill(offset, offset + samples.size)
  @samples.replace_range(index, index, samples)
}

// Returns the first position from this one on that isn't lost.
internal fn Channel.skip_lost(self, position: Int) -> Int {
  claim result >= position and @has_lost_all(position, result) and not @is_lost(result)

  if @first <= position < @end() { @first + @layout.skip_lost(position - @first) } else { position }
}

// Removes the positions before `time`, and returns them as a closed channel.
internal fn Channel.take_before(edit self, time: Fraction) -> Channel<Sample> {
  claim (old self).splits_into(result, self, time)

  later = @split_off(@count_before(time))
  var before = replace(edit self, later)
  before.is_cut_short = true

  // Otherwise each short piece would keep a whole recording's memory.
  before.samples.shrink_to_fit()
  before.layout.shrink_to_fit()
  before
}

// The pieces are cut off from last to first, so that each cut moves only its own samples.
internal fn Channel.take_before_each(edit self, times: [Fraction]) -> List<Channel<Sample>> {
  proved require every i in 1..times.size { not times[i].value().is_below(times[i - 1].value()) }
  claim result.size == times.size
    and every i, piece in result { piece.is_part_of(old self, times, i) }
  claim @is_part_of(old self, times, times.size)

  last = times.last() else return []
  var earlier = @take_before(last), pieces = List<Channel<Sample>>()
  for i in reverse 1..times.size {
    invariant (old self).contains(earlier) and earlier.first == old @first and earlier.is_cut_short
    invariant (old self).is_divided_at(earlier.next_position(), times[i - 1])
    invariant pieces.size == times.size - i
    invariant every back, piece in pieces {
      piece.is_part_of(old self, times, times.size - 1 - back)
    }

    proof @timing.later_times_follow_more_samples(times[i - 1], times[i])
    pieces.push(earlier.split_off(earlier.count_before(times[i - 1])))
  }

  // All that's left is the first piece, and taking it leaves the others' memory behind.
  pieces.push(earlier.take_before(times[0]))
  pieces.reverse()
  pieces
}

// Removes all but the first `count` positions, and returns them, in time that's in proportion to
// those. What's left isn't closed, and keeps all of its memory.
fn Channel.split_off(edit self, count: Int) -> Channel<Sample> {
  proved require 0 <= count <= @layout.size
  claim (old self).contains(self) and (old self).contains(result)
  claim identical(@samples + result.samples, old @samples)
  claim @first == old @first and @length() == count
  claim result.first == @next_position() and result.next_position() == old @next_position()
  claim @is_cut_short == old @is_cut_short and result.is_cut_short == @is_cut_short

  layout = @layout.slice(count, @layout.size)
  samples = @samples.split_off(@layout.held_before(count))
  @layout.truncate(count)
  @part_at(count, layout, samples)
}

// Makes the part that begins at this offset from `first`, out of its layout and its samples. It has
// this channel's timing and declared start, and is closed if this one is.
fn Channel.part_at(
  self,
  offset: Int,
  take layout: Layout,
  take samples: List<Sample>,
) -> Channel<Sample> {
  proved require offset >= 0, @first + offset + layout.size <= Int.max_value()
  proved require samples.size == layout.rank(layout.size)

  Channel {
    timing: @timing,
    first: @first + offset,
    samples,
    layout,
    first_due: @first_due,
    is_cut_short: @is_cut_short,
  }
}

internal fn Channel.slice<Sample: Owned + Copy>(self, span: Span) -> Channel<Sample> {
  claim result.is_slice_of(self, span)

  (from, to) = @offsets_during(span)
  samples = copy @samples[@layout.held_before(from)..@layout.held_before(to)]
  var part = @part_at(from, @layout.slice(from, to), samples)
  if to < @layout.size { part.is_cut_short = true }
  part
}

internal fn Channel.trim(edit self, span: Span) {
  claim @is_slice_of(old self, span)

  (from, to) = @offsets_during(span)
  if to < @layout.size { @is_cut_short = true }
  @samples.truncate(@layout.held_before(to))
  @samples.remove_range(0, @layout.held_before(from))
  @samples.shrink_to_fit()
  @layout = @layout.slice(from, to)
  @first += from
}

internal fn Channel.shift(edit self, delay: Fraction) {
  claim @is_shift_of(old self, delay)

  @timing.shift(delay)
}

// The layout counts from `first`, so neither it nor the samples have to change.
internal fn Channel.renumber(edit self) {
  claim @is_renumbering_of(old self)
  claim if old @first == 0 { identical(self, old self) }

  if @first == 0 { return }
  @timing.renumber(@first)
  @first_due = @first_due.sub_int(@first)
  @first = 0
}

// Returns why `later` can't carry on exactly where this channel ends, or none if it can.
internal fn Channel.mismatch(self, later: Channel<Sample>) -> Mismatch? {
  claim (result is none) == @can_join(later, 0)
  claim if result is some(reason) { @differs_by(later, reason) }

  if not @timing.rate.sub(later.timing.rate).numerator.is_zero() {
    return :different_rates(@timing.rate, later.timing.rate)
  }

  end = @end_time()
  next = later.start_time()
  spec exact_end = @timing.exact_time(@next_position())
  spec exact_next = later.timing.exact_time(later.first)
  proof {
    end.value().equals_differ_alike(exact_end, next.value(), exact_next)
    next.value().equals_differ_alike(exact_next, end.value(), exact_end)
  }

  if end.is_below(next) { return :gap(next.sub(end)) }
  if next.is_below(end) { return :overlap(end.sub(next)) }
  if later.layout.size > @room() { return Mismatch.past_largest_position() }
  none
}

// Returns how many positions would have to be marked as lost before `later` could be joined, or
// none if no number of them would do.
internal fn Channel.gap_before(self, later: Channel<Sample>) -> Int? {
  claim if result is some(lost) { lost >= 0 and @can_join(later, lost) }
  claim (result is not none) == @can_join_across_gap(later)

  position = try @position_of_start(later)?.to_int()
  if position < @end() or later.layout.size > Int.max_value() - position { return none }
  position - @end()
}

// Returns the position, by this channel's numbers, at which `later` begins. Returns none if its
// rate differs, or it begins between two positions.
fn Channel.position_of_start(self, later: Channel<Sample>) -> Integer? {
  claim if result is some(next) { @lines_up_with(later, next.value() - @next_position()) }
  claim every gap: Whole {
    if @lines_up_with(later, gap.number) { result?.value() == @next_position() + gap.number }
  }

  if not @timing.rate.sub(later.timing.rate).numerator.is_zero() { return none }
  start = later.start_time()
  found = @timing.position_of(start)
  prove every gap: Whole {
    if @lines_up_with(later, gap.number) { found?.value() == @next_position() + gap.number }
  } by {
    prove @timing.exact_time(Whole { number: @next_position() + gap.number }.number)
      .equals(start.value())
  }

  proof if found is some(next) {
    start.value()
      .equals_compare_alike(later.timing.exact_time(later.first), @timing.exact_time(next.value()))
  }

  found
}

internal fn Channel.join(edit self, edit later: Channel<Sample>) {
  proved require @has_room_for(later.length())
  claim @is_join_of(old self, old later, 0)
  claim later.is_emptied_from(old later)

  @is_cut_short = later.is_cut_short
  @layout.append(later.layout)
  @samples.append(later.samples.take())
  later.layout = Layout.new()
  later.is_cut_short = true
}

// Marks as lost the positions between this channel and `later`, after which the two line up.
internal fn Channel.mark_gap_before(edit self, later: Channel<Sample>) {
  claim @adds_only_losses_to(old self) and @can_join(later, 0)

  @mark_lost(@gap_before(later) else panic("any other gap is a mismatch"))
}

// Returns the range of positions that are due during a span, however far away it is.
fn Channel.positions_due(self, span: Span) -> (Integer, Integer) {
  claim every position: Whole {
    (result.0.value() <= position.number < result.1.value())
      == (position.number >= @due_from() and @timing.is_during(position.number, span))
  }

  var from = @timing.first_position_from(span.start)
  if from.compare(@first_due) < 0 { from = @first_due }
  (from, @timing.first_position_from(span.end))
}

// Returns the first position from this one on that isn't held.
fn Channel.skip_held(self, position: Integer) -> Integer {
  claim result.value() >= position.value() and not @holds(result.value())
  claim every skipped in position.value()..result.value() { @holds(skipped) }

  if position.to_int() is some(small) and @first <= small < @end() {
    return Integer.from_int(@first + @layout.skip_held(small - @first))
  }

  position
}

// Returns the first position in `from..to` that's held, or `to` if there's none.
fn Channel.skip_missing(self, from: Integer, to: Integer) -> Integer {
  proved require from.value() <= to.value()
  claim from.value() <= result.value() <= to.value()
  claim result.value() == to.value() or @holds(result.value())
  claim every skipped in from.value()..result.value() { not @holds(skipped) }

  offset = @layout.skip_lost(clamp_position(from, @first, @end()) - @first)
  found = Integer.from_int(@first + offset)
  if offset < @layout.size and found.compare(to) < 0 { found } else { to }
}

// Returns the channel's positions during a span, as offsets from `first`.
fn Channel.offsets_during(self, span: Span) -> (Int, Int) {
  claim 0 <= result.0 <= result.1 <= @layout.size
  claim @is_divided_at(@first + result.0, span.start)
  claim @is_divided_at(@first + result.1, span.end)

  (@count_before(span.start), @count_before(span.end))
}

// Whether any position, held or lost, is before `time`.
internal fn Channel.has_positions_before(self, time: Fraction) -> Bool {
  claim result == not @is_divided_at(@first, time)

  @count_before(time) > 0
}

// Whether any position, held or lost, is at `time` or later.
internal fn Channel.has_positions_from(self, time: Fraction) -> Bool {
  claim result == not @is_divided_at(@next_position(), time)

  @count_before(time) < @layout.size
}

// Returns how many of the channel's positions, held or lost, are before `time`.
fn Channel.count_before(self, time: Fraction) -> Int {
  claim @is_divided_at(@first + result, time)

  clamp_position(@timing.first_position_from(time), @first, @end()) - @first
}

fn clamp_position(position: Integer, low: Int, high: Int) -> Int {
  require low <= high
  claim result == min(max(position.value(), low), high)

  match position.to_int() {
    some(small) => small.clamp(low, high)
    none => if position.sign() < 0 { low } else { high }
  }
}

fn lower(one: Integer, other: Integer) -> Integer {
  claim result.value() == min(one.value(), other.value())

  if one.compare(other) < 0 { one } else { other }
}

fn higher(one: Integer, other: Integer) -> Integer {
  claim result.value() == max(one.value(), other.value())

  if one.compare(other) < 0 { other } else { one }
}

pub spec fn Channel.next_position(self) -> Int { @first + @layout.size }

// The position of the declared start, before which no sample is due.
pub spec fn Channel.due_from(self) -> Int { @first_due.value() }

pub spec fn Channel.length(self) -> Int { @next_position() - @first }

// The largest position is 2^63 - 2.
pub spec fn Channel.has_room_for(self, count: Int) -> Bool {
  @next_position() + count - 1 <= (1 << 63) - 2
}

pub spec fn Channel.holds(self, position: Int) -> Bool { @layout.holds(position - @first) }

pub spec fn Channel.is_lost(self, position: Int) -> Bool {
  @first <= position < @next_position() and not @holds(position)
}

pub spec fn Channel.has_lost_all(self, from: Int, to: Int) -> Bool {
  every position in from..to { @is_lost(position) }
}

// How many of `samples` come before a position.
pub spec fn Channel.index_at(self, position: Int) -> Int { @layout.rank(position - @first) }

// What `get` returns.
pub spec fn Channel.at(self, position: Int) -> Sample? {
  if @holds(position) { @samples.get(@index_at(position)) } else { none }
}

// Whether all of a part's positions have the same times here, and the same samples or losses.
pub spec fn Channel.contains(self, part: Channel<Sample>) -> Bool {
  @timing == part.timing
    and @due_from() == part.due_from()
    and @first <= part.first
    and part.next_position() <= @next_position()
    and every position in part.first..part.next_position() {
      identical(@at(position), part.at(position))
    }
}

// Whether this is the original, followed by more samples and then by some lost positions.
pub spec fn Channel.extends(self, original: Channel<Sample>, more: [Sample], lost: Int) -> Bool {
  end = original.next_position()
  @contains(original)
    and identical(@samples, original.samples + more)
    and (every i, sample in more { identical(@at(end + i), some(sample)) })
    and (every position in end + more.size..@next_position() { @is_lost(position) })
    and @first == original.first
    and @next_position() == end + more.size + lost
    and @is_cut_short == original.is_cut_short
}

internal spec fn Channel.adds_only_losses_to(self, original: Channel<Sample>) -> Bool {
  @extends(original, [], @length() - original.length())
}

// Whether the two have the same positions at the same times, the same declared start, and are both
// open or both closed. What's held at each position may differ.
pub spec fn Channel.differs_only_in_samples(self, original: Channel<Sample>) -> Bool {
  @timing == original.timing
    and @due_from() == original.due_from()
    and @first == original.first
    and @next_position() == original.next_position()
    and @is_cut_short == original.is_cut_short
}

// Whether this is the original with these samples from position `start` on, and no other change.
pub spec fn Channel.is_fill_of(
  self,
  original: Channel<Sample>,
  start: Int,
  late: [Sample],
) -> Bool {
  @differs_only_in_samples(original)
    and (every i, sample in late { identical(@at(start + i), some(sample)) })
    and every position in @first..@next_position() {
      start <= position < start + late.size or identical(@at(position), original.at(position))
    }
}

pub spec fn Channel.holds_all_of(self, span: Span) -> Bool {
  every position: Whole { not @is_missing(position, span) }
}

internal spec fn Channel.is_missing(self, position: Whole, span: Span) -> Bool {
  position.number >= @due_from()
    and @timing.is_during(position.number, span)
    and not @holds(position.number)
}

// Whether these entries cover just the samples that are missing from a span. Each starts and ends
// at a position's time, and they're in order and apart, so each is a longest run.
pub spec fn Channel.lacks_just(self, entries: [Span], span: Span) -> Bool {
  (every position: Whole {
    @is_missing(position, span)
      == any entry in entries { @timing.is_during(position.number, entry) }
  })
    and (every entry in entries { @timing.is_run(entry) })
    and every i in 1..entries.size {
      entries[i - 1].end.value().is_below(entries[i].start.value())
    }
}

// Whether one of the positions, held or lost, or else the next one, is at exactly this time.
pub spec fn Channel.has_boundary_at(self, time: Ratio) -> Bool {
  any position: Whole {
    @first <= position.number <= @next_position()
      and @timing.exact_time(position.number).equals(time)
  }
}

// Whether `cut` separates the channel's positions that are before `time` from the rest.
pub spec fn Channel.is_divided_at(self, cut: Int, time: Fraction) -> Bool {
  @first <= cut <= @next_position() and every position in @first..@next_position() {
    (position < cut) == @timing.is_before(position, time)
  }
}

// Whether `before` and `after` are the halves of this channel at `time`: each sample or loss is in
// just one of them, on its own side of the cut, with the position and the time that it had. Only
// `after` may go on recording.
pub spec fn Channel.splits_into(
  self,
  before: Channel<Sample>,
  after: Channel<Sample>,
  time: Fraction,
) -> Bool {
  identical(before.samples + after.samples, @samples)
    and @contains(before)
    and @contains(after)
    and before.first == @first
    and before.next_position() == after.first
    and after.next_position() == @next_position()
    and @is_divided_at(after.first, time)
    and before.is_cut_short
    and after.is_cut_short == @is_cut_short
}

// Whether this is the part with this index when `whole` is cut at each time. It has the samples and
// losses between its two cuts, with the positions and the times that they had. Only the last part
// may go on recording.
pub spec fn Channel.is_part_of(
  self,
  whole: Channel<Sample>,
  times: [Fraction],
  index: Int,
) -> Bool {
  begins_right = match times.get(index - 1) {
    some(time) => whole.is_divided_at(@first, time)
    none => @first == whole.first
  }

  ends_right = match times.get(index) {
    some(time) => whole.is_divided_at(@next_position(), time) and @is_cut_short
    none => @next_position() == whole.next_position() and @is_cut_short == whole.is_cut_short
  }

  whole.contains(self) and begins_right and ends_right
}

// Whether this channel has just those of `whole`'s samples and losses that are in the span, with
// the positions and the times that they had, and is cut short if this cut or an earlier one took
// its end. Even an empty slice has its place, between the positions before the span and those
// after.
pub spec fn Channel.is_slice_of(self, whole: Channel<Sample>, span: Span) -> Bool {
  from = whole.index_at(@first)
  to = whole.index_at(@next_position())
  whole.contains(self)
    and 0 <= from <= to <= whole.samples.size
    and identical(@samples, whole.samples[from..to])
    and @is_cut_short == (whole.is_cut_short or @next_position() < whole.next_position())
    and whole.is_divided_at(@first, span.start)
    and whole.is_divided_at(@next_position(), span.end)
}

pub spec fn Channel.is_shift_of(self, original: Channel<Sample>, delay: Fraction) -> Bool {
  @timing.is_shift_of(original.timing, delay)
    and identical(self, Channel { ..original, timing: @timing })
}

// Whether this has just the original's samples and losses, at the same times, numbered from 0.
pub spec fn Channel.is_renumbering_of(self, original: Channel<Sample>) -> Bool {
  @first == 0
    and @length() == original.length()
    and @timing.is_renumbering_of(original.timing, original.first)
    and @due_from() == original.due_from() - original.first
    and @is_cut_short == original.is_cut_short
    and identical(@samples, original.samples)
    and every position in 0..@length() {
      identical(@at(position), original.at(original.first + position))
    }
}

// Whether `later` has the same rate, and begins just when this channel's next sample would be due
// after `lost` more positions.
pub spec fn Channel.lines_up_with(self, later: Channel<Sample>, lost: Int) -> Bool {
  @timing.rate.value().equals(later.timing.rate.value())
    and @timing.exact_time(@next_position() + lost).equals(later.timing.exact_time(later.first))
}

pub spec fn Channel.can_join(self, later: Channel<Sample>, lost: Int) -> Bool {
  @lines_up_with(later, lost) and @has_room_for(lost + later.length())
}

pub spec fn Channel.can_join_across_gap(self, later: Channel<Sample>) -> Bool {
  any lost: Whole { lost.number >= 0 and @can_join(later, lost.number) }
}

// Whether this is the true reason that `later` can't be joined, with its exact size. A difference
// in rates comes first, since no shift would mend that.
pub spec fn Channel.differs_by(self, later: Channel<Sample>, reason: Mismatch) -> Bool {
  has_same_rate = @timing.rate.value().equals(later.timing.rate.value())
  end = @timing.exact_time(@next_position())
  next = later.timing.exact_time(later.first)
  match reason {
    :only_in_earlier | :only_in_later => false
    :different_rates(from, to) =>
      not has_same_rate and from == @timing.rate and to == later.timing.rate
    :gap(length) => has_same_rate
      and length.value().equals(next.minus(end))
      and (length.value().top > 0
        or (length.value().top == 0 and not @has_room_for(later.length())))
    :overlap(length) =>
      has_same_rate and length.value().top > 0 and length.value().equals(end.minus(next))
  }
}

// Whether this is `earlier`, followed by `lost` lost positions, and then by `later`'s samples and
// losses.
pub spec fn Channel.is_join_of(
  self,
  earlier: Channel<Sample>,
  later: Channel<Sample>,
  lost: Int,
) -> Bool {
  renumbering = earlier.next_position() + lost - later.first
  identical(@samples, earlier.samples + later.samples)
    and @contains(earlier)
    and @has_lost_all(earlier.next_position(), earlier.next_position() + lost)
    and @first == earlier.first
    and @next_position() == later.next_position() + renumbering
    and @is_cut_short == later.is_cut_short
    and every position in later.first..later.next_position() {
      identical(@at(position + renumbering), later.at(position))
    }
}

// Whether this is empty and closed, at the position where the original began.
pub spec fn Channel.is_emptied_from(self, original: Channel<Sample>) -> Bool {
  @timing == original.timing
    and @due_from() == original.due_from()
    and @first == original.first
    and @length() == 0
    and @samples.is_empty()
    and @is_cut_short
}

// Whether this is their join, with just as many lost positions between as keep `later` on time.
pub spec fn Channel.is_join_across_gap_of(
  self,
  earlier: Channel<Sample>,
  later: Channel<Sample>,
) -> Bool {
  lost = @length() - earlier.length() - later.length()
  lost >= 0 and earlier.lines_up_with(later, lost) and @is_join_of(earlier, later, lost)
}
