// Checks that a call isn't slowed by the holes that lie elsewhere, or by a hole's length. It uses
// an hour of 48 kHz sound that lost the first sample of every 480.
import multirate { Fraction, Span }
import ./support/checks { check, check_rounds }
import ./support/sound { byte_at, hour_of_sound, hour_seconds, packet, rate }

// Each job should take under 30 ms. The rest is room for a slow or busy machine.
const time_limit = 500ms

fn main() {
  var recording = hour_of_sound(1, byte_at)

  check_rounds(hour_seconds, time_limit, "slicing", second => {
    piece = recording.slice(Span(Fraction(second), Fraction(second + 1)))
    audio = piece.channel("audio")
    check(audio.holes().size == 100 and audio.samples.size == 47_900, "a slice has its own holes")
  })

  check_rounds(hour_seconds, time_limit, "reading", second => {
    audio = recording.channel("audio")
    for i in 0..10 {
      check((audio.get(second * rate + i) is none) == (i == 0), "one is lost")
    }
  })

  check_rounds(hour_seconds, time_limit, "asking what's missing", second => {
    whole = recording.span_of("audio", second * rate, second * rate + packet)
    check(recording.missing(whole)["audio"].size == 1, "a packet lacks one run")
  })

  check_rounds(hour_seconds, time_limit, "asking what's complete", second => {
    for i in 0..4 {
      rest = recording.span_of("audio", second * rate + i, second * rate + packet)
      check(recording.is_complete(rest) == (i > 0), "the rest of a packet is complete")
    }
  })

  check_rounds(hour_seconds, time_limit, "marking and filling a vast hole", _ => {
    var late: List<u8> = [2]
    recording.mark_lost("audio", 1_000_000_000_000_000)
    recording.fill("audio", recording.channel("audio").end() - 2, edit late)
  })
}
