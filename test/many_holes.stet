// Checks that a call isn't slowed by the holes that lie elsewhere, or by a hole's length. It uses
// an hour of 48 kHz sound that lost the first sample of every 480.
import multirate { Bundle, Fraction, Span }

const rate = 48_000
const seconds = 3600

// Each job should take under 30 ms. The rest is room for a slow or busy machine.
const time_limit = 500ms

fn check(holds: Bool, what: Str) {
  if not holds { panic("expected that {what}") }
}

fn for_each_second<E>(job: Str, run: fn(Int) fails E) fails E {
  began = Clock.monotonic()
  for second in 0..seconds {
    run(second)
    elapsed = Clock.monotonic() - began
    if elapsed > time_limit {
      panic("{job} took {elapsed} for {second + 1} of {seconds} seconds")
    }
  }
}

fn main() {
  var recording = Bundle<u8>.new()
  recording.declare("audio", Fraction(rate), Fraction(0))
  for _ in 0..seconds * 100 {
    recording.mark_lost("audio", 1)
    recording.append("audio", List.filled(479, u8(1)))
  }

  for_each_second("slicing", second => {
    piece = recording.slice(Span(Fraction(second), Fraction(second + 1)))
    audio = piece.channel("audio")
    check(audio.holes().size == 100 and audio.samples.size == 47_900, "a slice has its own holes")
  })

  for_each_second("reading", second => {
    audio = recording.channel("audio")
    for i in 0..10 {
      check((audio.get(second * rate + i) is none) == (i == 0), "one is lost")
    }
  })

  for_each_second("asking what's missing", second => {
    packet = recording.span_of("audio", second * rate, second * rate + 480)
    check(recording.missing(packet)["audio"].size == 1, "a packet lacks one run")
  })

  for_each_second("asking what's complete", second => {
    for i in 0..4 {
      rest = recording.span_of("audio", second * rate + i, second * rate + 480)
      check(recording.is_complete(rest) == (i > 0), "the rest of a packet is complete")
    }
  })

  for_each_second("marking and filling a vast hole", _ => {
    var late: List<u8> = [2]
    recording.mark_lost("audio", 1_000_000_000_000_000)
    recording.fill("audio", recording.channel("audio").end() - 2, edit late)
  })
}
