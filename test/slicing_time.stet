// Checks that slicing takes time in proportion to the slice, by dividing an hour of 48 kHz sound
// into seconds. Copying more than the slice gives the same answers, so no claim can see it.
import multirate { Bundle, Fraction, Span }

const rate = 48_000
const seconds = 3600

// It should take about 10 ms. The rest is room for a slow or busy machine.
const time_limit = 500ms

type Way = slice | slice_by

fn one_second_of(recording: Bundle<u8>, second: Int, way: Way) -> Bundle<u8> {
  match way {
    :slice => recording.slice(Span(Fraction(second), Fraction(second + 1)))
    :slice_by => recording.slice_by("audio", second * rate, (second + 1) * rate)
  }
}

fn main() {
  var recording = Bundle<u8>.new()
  recording.declare("audio", Fraction(rate), Fraction(0))
  recording.append("audio", List.filled(rate * seconds, u8(1)))

  for way in Way.all {
    began = Clock.monotonic()
    for second in 0..seconds {
      piece = one_second_of(recording, second, way)
      audio = piece.channel("audio")
      if audio.first != second * rate or audio.samples.size != rate {
        panic("{way} gave the wrong samples for second {second}")
      }

      elapsed = Clock.monotonic() - began
      if elapsed > time_limit {
        panic("{way} took {elapsed} for the first {second + 1} of {seconds} seconds")
      }
    }
  }
}
