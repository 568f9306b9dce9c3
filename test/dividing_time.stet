// Checks that dividing an hour of 48 kHz sound by cuts takes seconds at most, however many parts
// and holes it has. A slow way gives the same answers, so no claim can see it.
import multirate { Bundle, Fraction }

const rate = 48_000
const seconds = 3600
const length = rate * seconds
const packet = 480
const time_limit = 10s

// A prime period shows up a sample that's out of place.
fn sample_at(position: Int) -> i16 { i16(position % 32_749) }

// It has lost this many samples of each packet.
fn record_hour(lost: Int) -> Bundle<i16> {
  var hour = Bundle<i16>.new()
  hour.declare("audio", Fraction(rate), Fraction(0))
  for start in 0..length by packet {
    hour.mark_lost("audio", lost)
    hour.append("audio", List.filled_by(packet - lost, i => sample_at(start + lost + i)))
  }

  hour
}

fn check_dividing(hour: Bundle<i16>, count: Int) {
  times = List.filled_by(count - 1, i => Fraction((i + 1) * seconds, count))
  var live = copy hour
  began = Clock.monotonic()
  var parts = live.take_before_each(times)
  elapsed = Clock.monotonic() - began
  if elapsed > time_limit { panic("{count} parts took {elapsed}") }

  parts.push(live)
  for i, part in parts {
    audio = part.channel("audio")
    if audio.end() != (i + 1) * length / count or audio.is_cut_short != (i < count - 1) {
      panic("part {i} of {count} is wrong")
    }
  }

  var joined = parts.remove(0)
  for edit part in parts { joined.join(edit part) }
  if joined != hour { panic("{count} parts don't join into the hour") }
}

fn main() {
  for lost in [0, 1, packet] {
    hour = record_hour(lost)
    for count in [3600, 90_000] { check_dividing(hour, count) }
  }
}
