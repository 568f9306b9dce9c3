// Checks that renumbering doesn't visit a clip's samples or holes. It uses an hour of 48 kHz sound
// that lost the first sample of every 480.
import multirate { Fraction }
import ./support/checks { Stopwatch, check, check_time }
import ./support/sound { byte_at, hour_of_sound }

// It should take a few microseconds, and a pass over just the holes would take hundreds.
const time_limit = 100us

fn main() {
  var recording = hour_of_sound(1, byte_at)

  // Only the first call after a cut has work to do. The machine may be busy, so the best counts.
  var best = 1h
  for second in 1..=10 {
    _ = recording.take_before(Fraction(second))
    watch = Stopwatch.start()
    recording.renumber()
    best = min(best, watch.elapsed())
    check(recording.channel("audio").first == 0, "the clip begins at position 0")
  }

  check_time(best, time_limit, "renumbering an hour")
}
