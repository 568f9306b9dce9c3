// Checks that dividing an hour of 48 kHz sound by cuts takes seconds at most, however many parts
// and holes it has. A slow way gives the same answers, so no claim can see it.
import multirate { Bundle, Fraction }
import ./support/checks { Stopwatch, check, check_time }
import ./support/sound { hour_length, hour_of_sound, hour_seconds, packet, sample_at }

const time_limit = 10s

fn check_dividing(hour: Bundle<i16>, count: Int) {
  times = List.filled_by(count - 1, i => Fraction((i + 1) * hour_seconds, count))
  var live = copy hour
  watch = Stopwatch.start()
  var parts = live.take_before_each(times)
  check_time(watch.elapsed(), time_limit, "dividing into {count} parts")

  parts.push(live)
  for i, part in parts {
    audio = part.channel("audio")
    check(audio.end() == (i + 1) * hour_length / count, "part {i} of {count} ends at its cut")
    check(audio.is_cut_short == (i < count - 1), "only the last of {count} parts is open")
  }

  var joined = parts.remove(0)
  for edit part in parts { joined.join(edit part) }
  check(joined == hour, "{count} parts join into the hour")
}

fn main() {
  for lost in [0, 1, packet] {
    hour = hour_of_sound(lost, sample_at)
    for count in [3600, 90_000] { check_dividing(hour, count) }
  }
}
