// The times that are on a sample boundary in several channels at once.
part proofs/cuts

import ./channel { Channel }
import ./congruence { divides }
import ./exact { Ratio, Whole }
import ./fraction { Fraction }
import ./progression { Line, Progression, is_nearer }
import ./timing { Timing }

// A set of times, kept as positions in the first channel that was added.
internal type Cuts { timing: Timing, positions: Progression }

internal spec fn Cuts.has(self, time: Ratio) -> Bool {
  any n: Whole {
    @positions.has(n.number) and @timing.exact_time(n.number).equals(time)
  }
}

internal fn Cuts.of<Sample: Owned>(channel: Channel<Sample>) -> Cuts {
  claim every time: Ratio { result.has(time) == channel.has_boundary_at(time) }

  Cuts { timing: channel.timing, positions: Progression.all_between(channel.first, channel.end()) }
}

// Keeps the times that are also on a boundary in this channel.
internal fn Cuts.narrow<Sample: Owned>(edit self, channel: Channel<Sample>) {
  claim every time: Ratio {
    @has(time) == ((old self).has(time) and channel.has_boundary_at(time))
  }

  line = conversion(@timing, channel.timing)
  @positions.keep_between(line, channel.first, channel.end())
  @positions.keep_whole(line)

  prove every n: Whole {
    @positions.has(n.number)
      == ((old @positions).has(n.number) and channel.has_boundary_at(@timing.exact_time(n.number)))
  } by {
    boundaries_are_whole_positions(channel, @timing.exact_time(n.number))
  }

  proof equal_times_share_boundaries(channel)
}

// Returns the time that's nearest to `target`, or the earlier of two that are equally near.
internal fn Cuts.nearest(self, target: Fraction) -> Fraction? {
  claim if result is some(cut) { @has(cut.value()) }
  claim every time: Ratio {
    if @has(time) {
      result is some(cut) and not time.is_nearer(cut.value(), target.value())
    }
  }

  (top, bottom) = @timing.unrounded_position(target)
  position = try @positions.nearest(top, bottom)
  cut = @timing.time_of(position.to_int() else panic("a cut is at one of a channel's positions"))

  prove every time: Ratio {
    every n: Whole {
      if @positions.has(n.number) and @timing.exact_time(n.number).equals(time) {
        not time.is_nearer(cut.value(), target.value())
      }
    }
  } by {
    nearer_times_have_nearer_positions(@timing, n.number, position.value(), target.value())
    @timing.exact_time(n.number).equals_are_equally_near(time, cut.value(), target.value())
    cut.value().equals_are_equally_near(
      @timing.exact_time(position.value()),
      @timing.exact_time(n.number),
      target.value(),
    )
  }

  cut
}

// Returns the line that converts a position in one timing to the other's position at the same time.
fn conversion(from: Timing, to: Timing) -> Line {
  claim result.is_rising()
  claim every n: Whole {
    to.exact_position(from.exact_time(n.number))
      == Ratio { top: result.top(n.number), bottom: result.divisor.value() }
  }

  // This is (from.start - to.start + n / from.rate) * to.rate, over one denominator.
  lead = from.start.numerator.mul(to.start.denominator)
    .sub(to.start.numerator.mul(from.start.denominator))
  lead_denominator = from.start.denominator.mul(to.start.denominator)
  Line {
    base: lead.mul(from.rate.numerator).mul(to.rate.numerator),
    step: lead_denominator.mul(from.rate.denominator).mul(to.rate.numerator),
    divisor: lead_denominator.mul(from.rate.numerator).mul(to.rate.denominator),
  }
}
