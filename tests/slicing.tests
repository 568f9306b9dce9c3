import multirate { BackwardSpan, CutShort, Fraction, Span, UnknownChannel }
import ./helpers {
  Plans, Tick, is_on_time, lagging_recording, numbers, record, recording, samples_of, samples_where,
  span_between,
}

test "a slice has just the samples of its span" (plans: Plans, a: Tick, b: Tick) {
  part = record(plans).slice(span_between(a, b))
  expect samples_of(part) == samples_where(plans, tick => min(a, b) <= tick < max(a, b))
  expect is_on_time(part)
}

test "trimming leaves what slicing returns" (plans: Plans, spans: List<(Tick, Tick)>) {
  var bundle = record(plans)
  for (a, b) in spans {
    part = bundle.slice(span_between(a, b))
    bundle.trim(span_between(a, b))
    expect bundle == part and is_on_time(bundle)
  }
}

test "neighboring slices join into one" (plans: Plans, ticks: [Tick; 3]) {
  [a, b, c] = ticks.sorted() else panic("sorting keeps the size")
  bundle = record(plans)
  var joined = bundle.slice(span_between(a, b)), later = bundle.slice(span_between(b, c))
  joined.join(edit later)
  expect joined == bundle.slice(span_between(a, c))
}

test "one channel's positions slice them all" {
  expect "{recording().span_of("video", 10, 20)}" == "2/5 s to 4/5 s"
  expect recording().span_of("video", 10, 20).duration() == Fraction(2, 5)
  expect samples_of(recording().slice_by("video", 10, 20))
    == [numbers(10, 20), numbers(39, 79), [2]]
}

test "positions mean the same in a slice as in the whole" {
  part = recording().slice_by("video", 10, 40)
  expect part.slice_by("sensor", 2, 4) == recording().slice_by("sensor", 2, 4)
}

test "positions may reach beyond the recording" {
  expect recording().slice_by("audio", Int.min_value(), Int.max_value()) == recording()
}

test "a backward span or an unknown channel is refused" {
  expect Span(Fraction(1), Fraction(0)) fails BackwardSpan { .. }
  expect recording().slice_by("video", 20, 10) fails BackwardSpan { .. }
  expect recording().slice_by("gps", 10, 20) fails UnknownChannel { name: "gps" }
}

test "a trim only stops the channels that it took the end from" {
  var bundle = recording()
  bundle.trim(Span(Fraction(1), Fraction(2)))
  bundle.push("video", 50)
  expect bundle.channel("video").get(50) == 50
  expect bundle.push("audio", 200) fails CutShort { name: "audio" }
}

test "a trim that reaches past a channel's end leaves it open" {
  var bundle = lagging_recording()
  bundle.trim(Span(Fraction(1), Fraction(100)))
  expect bundle.push("video", 125) succeeds
  expect bundle.push("gps", 3) succeeds

  bundle = lagging_recording()
  bundle.trim(Span(Fraction(1), Fraction(4)))
  expect bundle.push("video", 125) fails CutShort { name: "video" }
  expect bundle.push("gps", 3) succeeds
}

test "a channel that has lost its end stays closed through a later cut that takes nothing" {
  var half = recording().split_at(Fraction(1)).0
  everything = Span(Fraction(0), Fraction(2))
  match each("trim", "slice", "first half", "second half") {
    "trim" => half.trim(everything)
    "slice" => half = half.slice(everything)
    "first half" => half = half.split_at(everything.end).0
    else => half = half.split_at(everything.start).1
  }

  expect half.push("video", 50) fails CutShort { name: "video" }
  expect half.append("video", [50]) fails CutShort { name: "video" }
  expect half.channel("video").samples == numbers(0, 25)
}
