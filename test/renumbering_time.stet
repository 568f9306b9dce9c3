// Checks that renumbering doesn't visit a clip's samples or holes. It uses an hour of 48 kHz sound
// that lost the first sample of every 480.
import multirate { Bundle, Fraction }

const seconds = 3600

// It should take a few microseconds, and a pass over just the holes would take hundreds.
const time_limit = 100us

fn main() {
  var recording = Bundle<u8>.new()
  recording.declare("audio", Fraction(48_000), Fraction(0))
  for _ in 0..seconds * 100 {
    recording.mark_lost("audio", 1)
    recording.append("audio", List.filled(479, u8(1)))
  }

  // Only the first call after a cut has work to do. The machine may be busy, so the best counts.
  var best = 1h
  for second in 1..=10 {
    _ = recording.take_before(Fraction(second))
    began = Clock.monotonic()
    recording.renumber()
    best = min(best, Clock.monotonic() - began)
    if recording.channel("audio").first != 0 { panic("the clip doesn't begin at position 0") }
  }

  if best > time_limit { panic("renumbering an hour took {best}") }
}
