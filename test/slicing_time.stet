// Checks that slicing takes time in proportion to the slice, by dividing an hour of 48 kHz sound
// into seconds. Copying more than the slice gives the same answers, so no claim can see it.
import multirate { Bundle, Fraction, Span }
import ./support/checks { check, check_rounds }
import ./support/sound { byte_at, hour_of_sound, hour_seconds, rate }

// It should take about 10 ms. The rest is room for a slow or busy machine.
const time_limit = 500ms

type Way = slice | slice_by

fn one_second_of(recording: Bundle<u8>, second: Int, way: Way) -> Bundle<u8> {
  match way {
    :slice => recording.slice(Span(Fraction(second), Fraction(second + 1)))
    :slice_by => recording.slice_by("audio", second * rate, (second + 1) * rate)
  }
}

fn main() {
  recording = hour_of_sound(0, byte_at)
  for way in Way.all {
    check_rounds(hour_seconds, time_limit, way.name, second => {
      piece = one_second_of(recording, second, way)
      audio = piece.channel("audio")
      check(audio.first == second * rate and audio.samples.size == rate, "a slice has its second")
    })
  }
}
