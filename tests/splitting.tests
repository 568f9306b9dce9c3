import multirate { CutShort, Fraction, Span }
import ./helpers {
  Plan, Plans, Tick, is_on_time, lagging_recording, numbers, record, recording, samples_of,
  samples_where, seconds,
}

test "a sample that's exactly at the cut goes in the second half" {
  (before, after) = recording().split_at(Fraction(1))
  expect samples_of(before) == [numbers(0, 25), numbers(0, 99), numbers(0, 4)]
  expect samples_of(after) == [numbers(25, 50), numbers(99, 200), numbers(4, 7)]
  expect after.channel("video").get(25) == 25 and after.channel("video").get(24) is none
}

test "every sample is in the half that its time says" (plans: Plans, cut: Tick) {
  (before, after) = record(plans).split_at(seconds(cut))
  expect samples_of(before) == samples_where(plans, tick => tick < cut)
  expect samples_of(after) == samples_where(plans, tick => tick >= cut)
  expect is_on_time(before) and is_on_time(after)
}

test "a cut may be further away than any position" {
  var halves = recording().split_at(Fraction(Int.max_value()))
  expect samples_of(halves.0) == samples_of(recording())
  halves.0.join(edit halves.1)
  expect halves.0 == recording()
  expect recording().split_at(Fraction(Int.min_value())).1 == recording()
}

test "a channel that lags behind a cut catches up on time" {
  var live = record([Plan { start: 0, period: 5, count: 2 }])
  _ = live.take_before(seconds(18))
  live.append("0", [10, 15, 20])
  expect samples_of(live) == [[10, 15, 20]] and is_on_time(live)
}

test "a channel that has lost its end takes no more samples" {
  var before = recording().split_at(Fraction(1)).0
  expect before.push("video", 50) fails CutShort { name: "video" }
  expect before.append("audio", [200]) fails CutShort { name: "audio" }
  expect before == recording().split_at(Fraction(1)).0
}

test "a piece refuses a late sample, but a second cut and a join bring it in" {
  var live = lagging_recording()
  var piece = live.take_before(Fraction(4))
  taken = piece
  expect piece.push("gps", 3) fails CutShort { name: "gps" }
  expect piece.append("gps", [3]) fails CutShort { name: "gps" }
  expect piece == taken

  for reading in [3, 4] {
    live.push("gps", reading)
    gps = live.channel("gps")
    expect gps.get(reading) == reading and gps.timing.time_of(reading) == Fraction(reading)
  }

  expect not piece.is_complete(Span(Fraction(0), Fraction(4)))
  var late = live.take_before(Fraction(4))
  piece.join(edit late)
  expect piece.is_complete(Span(Fraction(0), Fraction(4)))
  expect live.is_complete(Span(Fraction(4), Fraction(5)))
  expect piece.push("gps", 4) fails CutShort { name: "gps" }
}

test "a first half that has every sample is closed until it's rejoined" {
  var (half, after) = lagging_recording().split_at(Fraction(100))
  expect samples_of(half) == samples_of(lagging_recording())

  var part = half.slice(Span(Fraction(0), Fraction(200)))
  for name in ["video", "gps"] {
    expect half.push(name, 0) fails CutShort { name }
    expect part.push(name, 0) fails CutShort { name }
  }

  half.join(edit after)
  expect half == lagging_recording()
  half.push("video", 125)
  video = half.channel("video")
  expect video.get(125) == 125 and video.timing.time_of(125) == Fraction(5)
}

test "only the second half records on, even if nothing was recorded yet" {
  plan = Plan { start: 0, period: 5, count: 0 }
  var halves = record([plan, plan]).split_at(Fraction(0))
  for name in ["0", "1"] {
    expect halves.0.push(name, 0) fails CutShort { name }
    halves.1.push(name, 0)
  }

  expect samples_of(halves.0) == [[], []] and samples_of(halves.1) == [[0], [0]]
}
