// Checks that repairing an hour of 48 kHz sound takes seconds at most, whatever its holes and the
// order of the late samples. A slow way gives the same answers, so no claim can see it.
import multirate { Bundle, Fraction, LateSample }
import random

const rate = 48_000
const length = rate * 3600
const time_limit = 10s

// The holes are evenly spaced.
table Damage      | holes: Int | width: Int {
  many_holes      | 360_000    | 1
  lost_packets    | 3600       | 480
  one_lost_minute | 1          | 2_880_000
}

fn Damage.positions(self) -> List<Int> {
  List.filled_by(@holes * @width, i => i / @width * (length / @holes) + i % @width)
}

// A prime period shows up a sample that's out of place.
fn sample_at(position: Int) -> i16 { i16(position % 32_749) }

// The lost positions are in order.
fn hour_without(lost: [Int]) -> Bundle<i16> {
  var hour = Bundle<i16>.new()
  hour.declare("audio", Fraction(rate), Fraction(0))
  for end in lost + [length] {
    next = hour.channel("audio").end()
    hour.append("audio", List.filled_by(end - next, i => sample_at(next + i)))
    if end < length { hour.mark_lost("audio", 1) }
  }

  hour
}

fn check_repair(what: Str, take hour: Bundle<i16>, positions: [Int], lossless: Bundle<i16>) {
  var late = positions.map(position => LateSample { position, sample: sample_at(position) })
  began = Clock.monotonic()
  hour.repair("audio", edit late)
  elapsed = Clock.monotonic() - began
  if elapsed > time_limit { panic("repairing {what} took {elapsed}") }
  if hour != lossless { panic("repairing {what} gave the wrong recording") }
}

fn main() {
  lossless = hour_without([])
  var rng = random.new(1)
  for damage in Damage.all {
    var lost = damage.positions()
    hour = hour_without(lost)
    check_repair("{damage}, earliest first,", hour, lost, lossless)
    lost.reverse()
    check_repair("{damage}, latest first,", hour, lost, lossless)
    rng.shuffle(edit lost)
    check_repair("{damage}, shuffled,", hour, lost, lossless)
  }
}
