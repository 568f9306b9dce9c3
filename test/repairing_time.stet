// Checks that repairing an hour of 48 kHz sound takes seconds at most, whatever its holes and the
// order of the late samples. A slow way gives the same answers, so no claim can see it.
import multirate { Bundle, LateSample }
import random
import ./support/checks { Stopwatch, check, check_time }
import ./support/sound { hour_length, no_sound, record_up_to, sample_at }

const time_limit = 10s

// The holes are evenly spaced.
table Damage      | holes: Int | width: Int {
  many_holes      | 360_000    | 1
  lost_packets    | 3600       | 480
  one_lost_minute | 1          | 2_880_000
}

fn Damage.positions(self) -> List<Int> {
  List.filled_by(@holes * @width, i => i / @width * (hour_length / @holes) + i % @width)
}

// The lost positions are in order.
fn hour_without(lost: [Int]) -> Bundle<i16> {
  var hour = no_sound<i16>()
  for end in lost + [hour_length] {
    record_up_to(edit hour, end, sample_at)
    if end < hour_length { hour.mark_lost("audio", 1) }
  }

  hour
}

fn check_repair(what: Str, take hour: Bundle<i16>, positions: [Int], lossless: Bundle<i16>) {
  var late = positions.map(position => LateSample { position, sample: sample_at(position) })
  watch = Stopwatch.start()
  hour.repair("audio", edit late)
  check_time(watch.elapsed(), time_limit, "repairing {what}")
  check(hour == lossless, "repairing {what} gives the whole recording")
}

fn main() {
  lossless = hour_without([])
  var rng = random.new(1)
  for damage in Damage.all {
    var lost = damage.positions()
    hour = hour_without(lost)
    check_repair("{damage}, earliest first,", hour, lost, lossless)
    lost.reverse()
    check_repair("{damage}, latest first,", hour, lost, lossless)
    rng.shuffle(edit lost)
    check_repair("{damage}, shuffled,", hour, lost, lossless)
  }
}
