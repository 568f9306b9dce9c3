// One sequence of evenly spaced samples. Only a Bundle can make or change one.
import big { Integer }
import ./exact { Ratio, Whole }
import ./fraction { Fraction }
import ./span { Span }
import ./timing { Timing }

// Holds the samples at positions `first..end()`. Cutting a channel leaves its timing alone and only
// moves `first`, so each sample keeps both its position and its time.
pub type Channel<Sample: Owned> {
  pub readonly timing: Timing,
  pub readonly first: Int,
  pub readonly samples: List<Sample>,
  // Whether a cut has closed the channel to new samples. Either it lost its latest ones, and a new
  // one would get the time of one of those, or it's a first half, and the second has to count them.
  pub readonly is_cut_short: Bool = false,
}
  claim @first >= 0

Channel is Equal

// Why one bundle's channel can't be continued by another's. Gaps and overlaps are in seconds.
pub type Mismatch =
  | only_in_earlier
  | only_in_later
  | different_rates(Fraction, Fraction)
  | gap(Fraction)
  | overlap(Fraction)

pub Mismatch is Shown {
  fn text(self) -> Text {
    match self {
      :only_in_earlier => "is only in the earlier bundle"
      :only_in_later => "is only in the later bundle"
      :different_rates(earlier, later) => "would change its rate from {earlier} to {later}"
      :gap(length) => "would have a gap of {length} s"
      :overlap(length) => "would overlap by {length} s"
    }
  }
}

internal fn Channel.new(take timing: Timing) -> Channel<Sample> {
  Channel { timing, first: 0, samples: [] }
}

// Returns the position that the next sample will have.
pub fn Channel.end(self) -> Int { @first + @samples.size }

// Returns the time of the first sample that's held, or of the next one if there are none.
pub fn Channel.start_time(self) -> Fraction {
  claim result.value().equals(@timing.exact_time(@first))

  @timing.time_of(@first)
}

// Returns the time that the next sample will have.
pub fn Channel.end_time(self) -> Fraction {
  claim result.value().equals(@timing.exact_time(@first + @samples.size))

  @timing.time_of(@end())
}

// Returns the sample at a position, or none if it hasn't arrived or was cut away.
pub fn Channel.get(self, position: Int) -> read Sample? {
  claim (result is not none) == (@first <= position < @first + @samples.size)
  claim if result is some(sample) { identical(sample, @samples[position - @first]) }

  if position < @first { none } else { @samples.get(position - @first) }
}

// Whether every sample that's due during the span is here. None is due before the declared start,
// but one that was cut away is missing, just like one that hasn't arrived.
pub fn Channel.is_complete(self, span: Span) -> Bool {
  claim result == @holds_all_of(span)

  var from = @timing.first_position_from(span.start)
  if from.sign() < 0 { from = Integer.from_int(0) }
  to = @timing.first_position_from(span.end)
  if to.compare(from) <= 0 { return true }

  // If any sample is missing, then the first or the last one is.
  prove if @holds_all_of(span) {
    not @is_missing(Whole { number: from.value() }, span)
      and not @is_missing(Whole { number: to.value() - 1 }, span)
  }

  from.compare(Integer.from_int(@first)) >= 0 and to.compare(Integer.from_int(@end())) <= 0
}

internal fn Channel.push(edit self, take sample: Sample) { @samples.push(sample) }

internal fn Channel.append(edit self, take samples: List<Sample>) { @samples.append(samples) }

// Removes the samples that were taken before `time`, and returns them as a closed channel.
internal fn Channel.take_before(edit self, time: Fraction) -> Channel<Sample> {
  claim (old self).splits_into(result, self, time)

  later = @samples.split_off(@count_before(time))
  var samples = replace(edit @samples, later)
  samples.shrink_to_fit()  // Otherwise each short piece would keep a whole recording's memory.

  before = Channel { timing: @timing, first: @first, samples, is_cut_short: true }
  @first = before.end()
  before
}

internal fn Channel.slice<Sample: Owned + Copy>(self, span: Span) -> Channel<Sample> {
  claim result.is_slice_of(self, span)

  (from, to) = @indexes_during(span)
  Channel {
    timing: @timing,
    first: @first + from,
    samples: copy @samples[from..to],
    is_cut_short: @is_cut_short or to < @samples.size,
  }
}

internal fn Channel.trim(edit self, span: Span) {
  claim @is_slice_of(old self, span)

  (from, to) = @indexes_during(span)
  if to < @samples.size { @is_cut_short = true }
  @samples.truncate(to)
  @samples.remove_range(0, from)
  @samples.shrink_to_fit()
  @first += from
}

internal fn Channel.shift(edit self, delay: Fraction) {
  claim @is_shift_of(old self, delay)

  @timing.shift(delay)
}

// Returns why `later` doesn't carry on exactly where this channel ends, or none if it does.
internal fn Channel.mismatch(self, later: Channel<Sample>) -> Mismatch? {
  claim (result is none) == @lines_up_with(later)
  claim if result is some(reason) { @differs_by(later, reason) }

  if not @timing.rate.sub(later.timing.rate).numerator.is_zero() {
    return :different_rates(@timing.rate, later.timing.rate)
  }

  end = @end_time()
  next = later.start_time()
  spec exact_end = @timing.exact_time(@first + @samples.size)
  spec exact_next = later.timing.exact_time(later.first)
  proof {
    end.value().equals_differ_alike(exact_end, next.value(), exact_next)
    next.value().equals_differ_alike(exact_next, end.value(), exact_end)
  }

  if end.is_below(next) { return :gap(next.sub(end)) }
  if next.is_below(end) { return :overlap(end.sub(next)) }
  none
}

internal fn Channel.join(edit self, take later: Channel<Sample>) {
  claim @is_join_of(old self, old later)

  @is_cut_short = later.is_cut_short
  @samples.append(later.samples)
}

// Returns the range of `samples` that was taken during a span.
fn Channel.indexes_during(self, span: Span) -> (Int, Int) {
  claim 0 <= result.0 <= result.1 <= @samples.size
  claim every i in 0..@samples.size {
    (i < result.0) == @timing.is_before(@first + i, span.start)
      and (i < result.1) == @timing.is_before(@first + i, span.end)
  }

  (@count_before(span.start), @count_before(span.end))
}

// Returns how many of the samples that are held were taken before `time`.
fn Channel.count_before(self, time: Fraction) -> Int {
  claim 0 <= result <= @samples.size
  claim every i in 0..@samples.size { (i < result) == @timing.is_before(@first + i, time) }

  clamp_position(@timing.first_position_from(time), @first, @end()) - @first
}

fn clamp_position(position: Integer, low: Int, high: Int) -> Int {
  require low <= high
  claim result == min(max(position.value(), low), high)

  match position.to_int() {
    some(small) => small.clamp(low, high)
    none => if position.sign() < 0 { low } else { high }
  }
}

pub spec fn Channel.holds_all_of(self, span: Span) -> Bool {
  every position: Whole { not @is_missing(position, span) }
}

spec fn Channel.is_missing(self, position: Whole, span: Span) -> Bool {
  position.number >= 0
    and @timing.is_during(position.number, span)
    and not (@first <= position.number < @first + @samples.size)
}

// Whether one of the samples that are held, or else the next one, is at exactly this time.
pub spec fn Channel.has_boundary_at(self, time: Ratio) -> Bool {
  any position: Whole {
    @first <= position.number <= @first + @samples.size
      and @timing.exact_time(position.number).equals(time)
  }
}

// Whether `before` and `after` are the halves of this channel at `time`: each sample is in just one
// of them, on its own side of the cut, with the position and the time that it had. Only `after`
// may go on recording.
pub spec fn Channel.splits_into(
  self,
  before: Channel<Sample>,
  after: Channel<Sample>,
  time: Fraction,
) -> Bool {
  identical(before.samples + after.samples, @samples)
    and before.timing == @timing
    and after.timing == @timing
    and before.first == @first
    and after.first == @first + before.samples.size
    and (every i in 0..@samples.size {
      (i < before.samples.size) == @timing.is_before(@first + i, time)
    })
    and before.is_cut_short
    and after.is_cut_short == @is_cut_short
}

// Whether this channel has just those of `whole`'s samples that were taken during the span, with
// the positions and the times that they had, and is cut short if this cut or an earlier one took
// its end. Even an empty slice has its place, between the samples before the span and those after.
pub spec fn Channel.is_slice_of(self, whole: Channel<Sample>, span: Span) -> Bool {
  from = @first - whole.first
  to = from + @samples.size
  @timing == whole.timing
    and 0 <= from <= to <= whole.samples.size
    and identical(@samples, whole.samples[from..to])
    and @is_cut_short == (whole.is_cut_short or to < whole.samples.size)
    and every i in 0..whole.samples.size {
      (from <= i < to) == whole.timing.is_during(whole.first + i, span)
        and (i < from) == whole.timing.is_before(whole.first + i, span.start)
        and (i < to) == whole.timing.is_before(whole.first + i, span.end)
    }
}

pub spec fn Channel.is_shift_of(self, original: Channel<Sample>, delay: Fraction) -> Bool {
  @timing.is_shift_of(original.timing, delay)
    and identical(self, Channel { ..original, timing: @timing })
}

// Whether `later` has the same rate, and begins just when this channel's next sample is due.
pub spec fn Channel.lines_up_with(self, later: Channel<Sample>) -> Bool {
  @timing.rate.value().equals(later.timing.rate.value())
    and @timing.exact_time(@first + @samples.size).equals(later.timing.exact_time(later.first))
}

// Whether this is the true reason that `later` doesn't line up, with its exact size. A difference
// in rates comes first, since no shift would mend that.
pub spec fn Channel.differs_by(self, later: Channel<Sample>, reason: Mismatch) -> Bool {
  has_same_rate = @timing.rate.value().equals(later.timing.rate.value())
  end = @timing.exact_time(@first + @samples.size)
  next = later.timing.exact_time(later.first)
  match reason {
    :only_in_earlier | :only_in_later => false
    :different_rates(from, to) =>
      not has_same_rate and from == @timing.rate and to == later.timing.rate
    :gap(length) =>
      has_same_rate and length.value().top > 0 and length.value().equals(next.minus(end))
    :overlap(length) =>
      has_same_rate and length.value().top > 0 and length.value().equals(end.minus(next))
  }
}

pub spec fn Channel.is_join_of(self, earlier: Channel<Sample>, later: Channel<Sample>) -> Bool {
  identical(@samples, earlier.samples + later.samples)
    and @timing == earlier.timing
    and @first == earlier.first
    and @is_cut_short == later.is_cut_short
}
