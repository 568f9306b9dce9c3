// Streams an hour of NTSC video, 48 kHz sound and a sensor through a bundle, cuts it into 3,600
// segments at times that suit no channel, and checks that they rejoin with no drift.
import multirate { Bundle, Fraction, Span }
import ./support/checks { check }
import ./support/sound { byte_at, hour_seconds }

// Appends packets of 32 samples to each channel, until it has all of the span.
fn fill(edit live: Bundle<u8>, span: Span) {
  for name in live.channels.keys() {
    needed = live.channel(name).timing.position_at(span.end, :ceiling) else panic("an hour fits")
    for next in live.channel(name).end()..needed by 32 {
      live.append(name, List.filled_by(32, i => byte_at(next + i)))
    }
  }
}

fn main() {
  start = Fraction(1_799_389_773_000_000_001, 1_000_000_000)
  var live = Bundle<u8>.new()
  live.declare("video", Fraction(30_000, 1001), start)
  live.declare("audio", Fraction(48_000), start.sub(Fraction(1, 100)))
  live.declare("sensor", Fraction(10), start.add(Fraction(3, 10)))

  var archive = copy live, from = copy start
  for second in 1..=hour_seconds {
    span = Span(from, start.add(Fraction(second)).sub(Fraction(1, 17)))
    check(not live.is_complete(span), "a segment isn't complete before it's recorded")
    fill(edit live, span)
    var segment = live.take_before(span.end)
    check(segment.is_complete(span), "a recorded segment is complete")
    archive.join(edit segment)
    from = span.end
  }

  sizes = archive.channels.map((_, channel) => channel.samples.size)
  check(sizes == [107_891, 172_797_657, 35_997], "each channel has an hour of samples")
  for _, channel in archive.channels {
    for position, sample in channel.samples {
      check(sample == byte_at(position), "each sample is in its place")
    }
  }

  // The three channels meet every 100.1 s.
  cut = archive.nearest_cut(start.add(Fraction(hour_seconds)))
  check(cut == start.add(Fraction(35 * 1001, 10)), "the last shared cut is the 35th")
}
