// Checks that the nearest cut is found quickly among many channels whose rates are unrelated.
import multirate { Bundle, Fraction }
import ./support/checks { Stopwatch, check, check_time }

const sensor_count = 2000

// It should take a few milliseconds. The rest is room for a slow or busy machine.
const time_limit = 1s

// Each sensor has its own clock, whose period of about 1 ms was measured to the picosecond. They
// all take a sample at the trigger, and keep the 100 before it.
fn sensors(trigger: Fraction) -> Bundle<u8> {
  var bundle = Bundle<u8>.new()
  for i in 0..sensor_count {
    picoseconds = 1_000_000_013 + 7919 * i
    start = trigger.sub(Fraction(100 * picoseconds, 1_000_000_000_000))
    bundle.declare("sensor {i}", Fraction(1_000_000_000_000, picoseconds), start)
    bundle.append("sensor {i}", List.filled(1000, u8(0)))
  }

  bundle
}

fn main() {
  trigger = Fraction(1_799_389_773_000_000_001, 1_000_000_000)
  bundle = sensors(trigger)

  watch = Stopwatch.start()
  cut = bundle.nearest_cut(trigger.add(Fraction(1, 2)))
  check_time(watch.elapsed(), time_limit, "finding a cut in {sensor_count} channels")
  check(cut == trigger, "the sensors only meet at the trigger")
}
