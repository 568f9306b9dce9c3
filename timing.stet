// When a channel's samples are taken, and conversions between their positions and times.
import big { Integer }
import ./exact { Ratio, Whole }
import ./fraction { Fraction }
import ./span { Span }

// Sample 0 is at `start` seconds, and `rate` samples follow in each second.
pub type Timing { pub readonly rate: Fraction, pub readonly start: Fraction }
  claim @rate.value().top > 0

Timing is Equal

pub data InvalidRate { rate: Fraction }

pub InvalidRate is Shown {
  fn text(self) -> Text { "a rate has to be above 0, and {@rate} isn't" }
}

pub fn Timing.new(take rate: Fraction, take start: Fraction) -> Timing fails InvalidRate {
  claim fails == (old rate.value().top <= 0)
  claim if succeeds { result.rate == old rate and result.start == old start }

  if rate.numerator.sign() <= 0 { fail InvalidRate { rate } }
  Timing { rate, start }
}

// The definition that all the claims rest on: start + position / rate.
pub spec fn Timing.exact_time(self, position: Int) -> Ratio {
  @start.value().plus(Ratio { top: position * @rate.value().bottom, bottom: @rate.value().top })
}

// Whether the sample at this position is taken before `time`.
pub spec fn Timing.is_before(self, position: Int, time: Fraction) -> Bool {
  @exact_time(position).is_below(time.value())
}

pub spec fn Timing.is_during(self, position: Int, span: Span) -> Bool {
  not @is_before(position, span.start) and @is_before(position, span.end)
}

// Returns the time of the sample at a position. It's worked out from the start each time, and never
// from the sample before.
pub fn Timing.time_of(self, position: Int) -> Fraction {
  claim result.value().equals(@exact_time(position))

  @wide_time_of(Integer.from_int(position))
}

// The same as `time_of`, for a position that may be any distance away.
internal fn Timing.wide_time_of(self, position: Integer) -> Fraction {
  claim result.value().equals(@exact_time(position.value()))

  elapsed = @rate.denominator.mul(position).mul(@start.denominator)
  numerator = @start.numerator.mul(@rate.numerator).add(elapsed)
  Fraction.reduced(numerator, @start.denominator.mul(@rate.numerator))
}

// Returns the span of the positions `from..to`.
internal fn Timing.span_between(self, from: Integer, to: Integer) -> Span {
  proved require from.value() < to.value()
  claim @is_span_of(result, from.value(), to.value()) and @is_run(result)
  claim every position: Whole {
    @is_during(position.number, result) == (from.value() <= position.number < to.value())
  }

  start = @wide_time_of(from)
  end = @wide_time_of(to)
  prove every position: Whole {
    @is_before(position.number, start) == (position.number < from.value())
      and @is_before(position.number, end) == (position.number < to.value())
  } by {
    @times_compare_as_positions(start.value(), from.value(), position.number)
    @times_compare_as_positions(end.value(), to.value(), position.number)
  }

  Span(start, end) catch _ { panic("a later position has a later time") }
}

pub spec fn Timing.is_span_of(self, span: Span, from: Int, to: Int) -> Bool {
  span.start.value().equals(@exact_time(from)) and span.end.value().equals(@exact_time(to))
}

// Whether a span goes from one position's time to a later position's.
pub spec fn Timing.is_run(self, span: Span) -> Bool {
  any from: Whole {
    any to: Whole {
      from.number < to.number and @is_span_of(span, from.number, to.number)
    }
  }
}

// Converts a time to a position. `:floor` gives the latest sample at or before that time, such as
// the picture that's showing, and `:ceiling` the first at or after it. Positions before the start
// are negative. Returns none if the position doesn't fit in an Int.
pub fn Timing.position_at(self, time: Fraction, rounding: Round) -> Int? {
  claim if rounding == :floor and result is some(position) {
    not time.value().is_below(@exact_time(position))
      and time.value().is_below(@exact_time(position + 1))
  }

  claim if rounding == :ceiling and result is some(position) {
    @is_before(position - 1, time) and not @is_before(position, time)
  }

  // Any rounding is of the exact position, and there's always an answer if an Int can hold it.
  spec exact = @exact_position(time.value())

  claim if result is some(position) {
    big.is_rounded_quotient(position, exact.top, exact.bottom, rounding)
  }

  claim if Int.min_value() * exact.bottom <= exact.top <= Int.max_value() * exact.bottom {
    result is not none
  }

  @wide_position_at(time, rounding).to_int()
}

// Returns the position that's at exactly this time, if there is one.
internal fn Timing.position_of(self, time: Fraction) -> Integer? {
  claim if result is some(found) { @exact_time(found.value()).equals(time.value()) }
  claim every position: Whole {
    (result?.value() == position.number) == @exact_time(position.number).equals(time.value())
  }

  (top, bottom) = @unrounded_position(time)
  division = top.div_rem_floor(bottom) else panic("denominators are never 0")
  prove every position: Whole {
    @exact_time(position.number).equals(time.value())
      == (position.number * bottom.value() == top.value())
  }

  if division.remainder.is_zero() { division.quotient } else { none }
}

internal fn Timing.shift(edit self, delay: Fraction) {
  claim @is_shift_of(old self, delay)

  @start = @start.add(delay)
}

// Whether every sample is exactly `delay` later than in the original.
pub spec fn Timing.is_shift_of(self, original: Timing, delay: Fraction) -> Bool {
  every position: Int {
    @exact_time(position).equals(original.exact_time(position).plus(delay.value()))
  }
}

// Makes `origin` position 0.
internal fn Timing.renumber(edit self, origin: Int) {
  claim @is_renumbering_of(old self, origin)

  @start = @time_of(origin)
}

// Whether every position has exactly the time that the one `origin` further on had in the original.
pub spec fn Timing.is_renumbering_of(self, original: Timing, origin: Int) -> Bool {
  @rate == original.rate and every position: Whole {
    @exact_time(position.number).equals(original.exact_time(origin + position.number))
  }
}

// Returns the position that divides the samples before `time` from the rest.
internal fn Timing.first_position_from(self, time: Fraction) -> Integer {
  claim @is_before(result.value() - 1, time) and not @is_before(result.value(), time)

  @wide_position_at(time, :ceiling)
}

// The same as `position_at`, for a time that may be any distance away.
fn Timing.wide_position_at(self, time: Fraction, rounding: Round) -> Integer {
  spec position = @exact_position(time.value())

  claim big.is_rounded_quotient(result.value(), position.top, position.bottom, rounding)

  (top, bottom) = @unrounded_position(time)
  top.div_rounded(bottom, rounding) else panic("denominators are never 0")
}

// Returns (time - start) * rate as a numerator and a denominator, which callers don't need reduced.
internal fn Timing.unrounded_position(self, time: Fraction) -> (Integer, Integer) {
  spec position = @exact_position(time.value())

  claim result.0.value() == position.top and result.1.value() == position.bottom

  elapsed = time.numerator.mul(@start.denominator).sub(@start.numerator.mul(time.denominator))
  (elapsed.mul(@rate.numerator), time.denominator.mul(@start.denominator).mul(@rate.denominator))
}

internal spec fn Timing.exact_position(self, time: Ratio) -> Ratio {
  time.minus(@start.value()).times(@rate.value())
}

// The first position that isn't before `time`.
pub spec fn Timing.position_from(self, time: Fraction) -> Int {
  opaque

  claim @is_before(result - 1, time) and not @is_before(result, time)

  exact = @exact_position(time.value())
  exact.top.ceil_div(exact.bottom)
}

// The number that another timing gives to this one's position 0, if they keep step.
pub spec fn Timing.origin_in(self, other: Timing) -> Int { other.position_from(@start) }

// Whether the two have the same sample times, and differ only in how they number them.
pub spec fn Timing.keeps_step_with(self, other: Timing) -> Bool {
  opaque
  @rate.value().equals(other.rate.value())
    and other.exact_time(@origin_in(other)).equals(@start.value())
}

internal proof fn Timing.samples_are_in_order(self, earlier: Int, later: Int, time: Fraction) {
  about @is_before(earlier, time), @is_before(later, time)

  claim if earlier <= later and @is_before(later, time) { @is_before(earlier, time) }
}

internal proof fn Timing.times_compare_as_positions(self, time: Ratio, position: Int, other: Int) {
  require time.equals(@exact_time(position))
  claim @exact_time(other).is_below(time) == (other < position)
  claim time.is_below(@exact_time(other)) == (position < other)

  prove @exact_time(other).is_below(@exact_time(position)) == (other < position)
  prove @exact_time(position).is_below(@exact_time(other)) == (position < other)
}

internal proof fn Timing.later_times_follow_more_samples(self, earlier: Fraction, later: Fraction) {
  require not later.value().is_below(earlier.value())
  claim every position: Whole {
    if @is_before(position.number, earlier) { @is_before(position.number, later) }
  }
}

internal proof fn Timing.divides_all_positions(self, cut: Int, time: Fraction) {
  require @is_before(cut - 1, time), not @is_before(cut, time)
  claim every position: Whole { @is_before(position.number, time) == (position.number < cut) }
}

internal proof fn Timing.positions_before(self, position: Int, time: Fraction) {
  about @is_before(position, time), @position_from(time)

  claim @is_before(position, time) == (position < @position_from(time))
}

internal proof fn Timing.later_times_have_later_positions(
  self,
  earlier: Fraction,
  later: Fraction,
) {
  require not later.value().is_below(earlier.value())
  claim @position_from(earlier) <= @position_from(later)

  @later_times_follow_more_samples(earlier, later)
}

internal proof fn Timing.has_the_times_of(self, other: Timing, position: Int) {
  require @keeps_step_with(other)
  claim @rate.value().equals(other.rate.value())
  claim other.exact_time(position + @origin_in(other)).equals(@exact_time(position))
}

internal proof fn Timing.compares_as(self, other: Timing, position: Int, time: Fraction) {
  require @keeps_step_with(other)
  claim @is_before(position, time) == (position + @origin_in(other) < other.position_from(time))

  @has_the_times_of(other, position)
  other.exact_time(position + @origin_in(other))
    .equals_compare_alike(@exact_time(position), time.value())
  other.positions_before(position + @origin_in(other), time)
}

internal proof fn Timing.keeps_step_from(self, other: Timing, position: Int, same: Int) {
  require @rate.value().equals(other.rate.value()),
    other.exact_time(same).equals(@exact_time(position))
  claim @keeps_step_with(other) and @origin_in(other) == same - position

  prove other.exact_time(same - position).equals(@start.value())

  other.times_compare_as_positions(@start.value(), same - position, @origin_in(other))
  other.times_compare_as_positions(@start.value(), same - position, @origin_in(other) - 1)
}
