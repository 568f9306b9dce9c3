import multirate { Bundle, CutShort, Fraction, Misaligned, Span }
import ./helpers {
  Buffer, Plan, Plans, Tick, gps, is_on_time, message_of, numbers, numbers_in, ranges_of, record,
  recording, samples_of, seconds, video_and_gps, whole_seconds,
}

test "pieces rejoin into the original, wherever they were cut" (plans: Plans, cuts: List<Tick>) {
  var rest = record(plans)
  var joined = rest.take_before(seconds(0))
  for cut in cuts {
    var piece = rest.take_before(seconds(cut))
    joined.join(edit piece)
  }

  joined.join(edit rest)
  expect joined == record(plans)
}

test "a bundle that was declared separately joins if it starts on time" (plans: Plans) {
  sequels = plans.map(plan => Plan { ..plan, count: 3 })
  var later = Bundle<Int>.new()
  for i, plan in reverse plans {
    length = plan.count * plan.period
    later.declare("{i}", plan.rate(), seconds(plan.start + length))
    later.append("{i}", sequels[i].samples().map(tick => tick + length))
  }

  var joined = record(plans)
  joined.join(edit later)
  expect samples_of(joined).map(samples => samples.size) == plans.map(plan => plan.count + 3)
  expect is_on_time(joined)
}

test "every channel that wouldn't line up is reported, and nothing changes" {
  var earlier = recording()
  earlier.declare("gps", Fraction(1), Fraction(2))
  earlier.declare("light", Fraction(1), Fraction(2))
  original = earlier

  var later = Bundle<Int>.new()
  later.declare("depth", Fraction(1), Fraction(2))
  later.declare("video", Fraction(30), Fraction(2))
  later.declare("audio", Fraction(100), Fraction(2))
  later.declare("sensor", Fraction(10, 3), Fraction(2_000_000_000_001, 1_000_000_000_000))
  later.declare("light", Fraction(1), Fraction(2))
  later.push("light", 0)
  original_later = later

  report = earlier.mismatches(later)
  expect earlier.join(edit later) fails Misaligned { channels } and channels == report
  expect earlier == original and later == original_later
  expect report.get("audio") == :overlap(Fraction(1, 100))
  expect "{Misaligned { channels: report }}"
    == [
      "video would change its rate from 25 to 30",
      "audio would overlap by 1/100 s",
      "sensor would have a gap of 1/1000000000000 s",
      "gps is only in the earlier bundle",
      "depth is only in the later bundle",
    ].join("; ")
}

// Video and gps from `start` seconds, with `make`'s sample for each of these numbers.
fn clip<Sample: Owned>(
  start: Int,
  frames: [Int],
  readings: [Int],
  make: fn(Int) -> Sample,
) -> Bundle<Sample> {
  video_and_gps(
    frames.map(number => make(number)),
    readings.map(number => make(number)),
    Fraction(start),
    Fraction(start),
  )
}

// Nothing here may copy a Sample, so the compiler can't save the piece by copying it.
fn join_after_a_refusal<Sample: Owned>(make: fn(Int) -> Sample, number_of: fn(Sample) -> Int) {
  var archive = clip(0, numbers(0, 49), [0, 1], make)
  var live = clip(2, numbers(50, 100), [2, 3], make)
  var piece = live.take_before(Fraction(3))

  expect archive.join(edit piece) fails Misaligned {
    channels: Map.of_pairs([("video", :gap(Fraction(1, 25)))]),
  }

  expect numbers_in(archive, number_of) == [numbers(0, 49), [0, 1]]
  expect numbers_in(piece, number_of) == [numbers(50, 75), [2]]

  archive.push("video", make(49))
  archive.join(edit piece)
  expect numbers_in(archive, number_of) == [numbers(0, 75), [0, 1, 2]]
  expect archive.is_complete(Span(Fraction(0), Fraction(3)))
  expect ranges_of(piece) == ["0..0 closed", "0..0 closed"]
}

test "a piece that was refused can be joined once the gap is filled" {
  join_after_a_refusal(number => number, sample => sample)
}

test "a refused piece survives even if its samples can't be copied" {
  join_after_a_refusal(number => Buffer { number }, buffer => buffer.number)
}

test "a piece that was archived lacks all that it gave away" {
  var live = gps(3), archive = gps(0)
  var piece = live.take_before(Fraction(4))
  if each(false, true) { archive.join_across_gap(edit piece) } else { archive.join(edit piece) }

  span = whole_seconds(0, 4)
  expect not archive.is_complete(span) and not piece.is_complete(span)
  expect archive.missing(span)["gps"] == [whole_seconds(3, 4)]
  expect piece.missing(span)["gps"] == [span]
  expect ranges_of(piece) == ["0..0 closed"]
  expect piece.push("gps", 3) fails CutShort { name: "gps" }
  expect message_of(() => archive.join(edit piece)) == "gps would overlap by 3 s"
}

test "halves don't join in the wrong order" {
  (before, after) = recording().split_at(Fraction(1))
  expect after.mismatches(before).keys() == ["video", "audio", "sensor"]
}

test "recording can go on after the halves are rejoined" {
  var after = record([Plan { start: 0, period: 5, count: 3 }])
  var joined = after.take_before(seconds(7))
  joined.join(edit after)
  joined.push("0", 15)
  expect samples_of(joined) == [[0, 5, 10, 15]] and is_on_time(joined)
}

test "joining an open bundle reopens a closed channel, even if it's empty" {
  var piece = clip(0, numbers(0, 50), [0, 1], number => number).split_at(Fraction(1)).0
  var empty = clip(1, [], [], number => number)
  piece.join(edit empty)
  piece.push("video", 25)
  piece.push("gps", 1)
  expect piece == clip(0, numbers(0, 26), [0, 1], number => number)
}

fn without(from: Fraction, to: Fraction) -> Bundle<Int> {
  var rest = recording()
  var edited = rest.take_before(from)
  _ = rest.take_before(to)
  rest.shift(from.sub(to))
  edited.join(edit rest)
  edited
}

test "the part between two shared cuts can be taken out" {
  edited = without(Fraction(4, 5), Fraction(7, 5))
  expect samples_of(edited)
    == [numbers(0, 20) + numbers(35, 50), numbers(0, 79) + numbers(139, 200), [0, 1, 2, 5, 6]]
}

test "taking out whole frames isn't enough if a slower channel would slip" {
  expect without(Fraction(4, 5), Fraction(6, 5)) fails Misaligned {
    channels: Map.of_pairs([("sensor", :gap(Fraction(1, 5)))]),
  }
}

test "a shift moves every sample by the same time" (plans: Plans, cut: Tick, delay: Tick) {
  var bundle = record(plans).split_at(seconds(cut)).1
  bundle.shift(seconds(delay))
  for _, channel in bundle.channels {
    for i, tick in channel.samples {
      expect channel.timing.time_of(channel.first + i) == seconds(tick + delay)
    }
  }
}
