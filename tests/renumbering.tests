import multirate { Bundle, CutShort, Fraction, NotLost, Span }
import ./helpers {
  holes_of, numbers, patchy_buffers, ranges_of, renumbered, samples_of, video_and_gps,
  whole_seconds,
}

// Ten seconds in which video lost frames 110..113. Each sample is its position here.
fn ten_seconds() -> Bundle<Int> {
  var bundle = video_and_gps(numbers(0, 110), numbers(0, 10), gps_start: Fraction(1, 2))
  bundle.mark_lost("video", 3)
  bundle.append("video", numbers(113, 250))
  bundle
}

fn clip() -> Bundle<Int> { renumbered(ten_seconds().slice(whole_seconds(4, 6))) }

fn time_of(bundle: Bundle<Int>, name: Str, position: Int) -> Fraction {
  bundle.channel(name).timing.time_of(position)
}

test "a clip is read by its new positions, which keep their times" {
  bundle = clip()
  expect ranges_of(bundle) == ["0..50 closed", "0..2 closed"] and holes_of(bundle) == ["10..13", ""]

  video = bundle.channel("video")
  expect video.get(0) == 100 and time_of(bundle, "video", 0) == Fraction(4)
  expect video.get(13) == 113 and time_of(bundle, "video", 13) == Fraction(113, 25)
  expect video.timing.position_at(Fraction(113, 25), :floor) == 13
  expect video.get(10) is none and video.get(100) is none

  gps = bundle.channel("gps")
  expect gps.held().map(held => (held.position, held.sample)) == [(0, 4), (1, 5)]
  expect gps.timing.time_of(0) == Fraction(9, 2) and gps.timing.time_of(1) == Fraction(11, 2)
}

test "a clip is filled by its new positions" {
  var bundle = clip(), late = numbers(110, 113)
  span = whole_seconds(4, 6)
  expect bundle.missing(span).keys() == ["video"]
  expect bundle.missing(span)["video"] == [Span(Fraction(22, 5), Fraction(113, 25))]
  expect bundle.fill("video", 110, edit late) fails NotLost { name: "video", position: 110 }

  bundle.fill("video", 10, edit late)
  expect bundle.is_complete(span) and bundle.channel("video").samples == numbers(100, 150)
}

test "a later cut keeps the new positions" {
  part = clip().slice_by("video", 25, 50)
  expect samples_of(part) == [numbers(125, 150), [5]]
  expect ranges_of(part) == ["25..50 closed", "1..2 closed"]
  expect ranges_of(renumbered(part)) == ["0..25 closed", "0..1 closed"]
}

test "a closed channel stays closed, and an open one goes on recording" {
  var closed = clip()
  expect closed.push("video", 150) fails CutShort { name: "video" }

  var live = ten_seconds()
  var taken = live.take_before(Fraction(4))
  live.renumber()
  expect ranges_of(live) == ["0..150 open", "0..6 open"]

  live.push("video", 250)
  expect live.channel("video").get(150) == 250 and time_of(live, "video", 150) == Fraction(10)

  var whole = ten_seconds()
  whole.push("video", 250)
  taken.join(edit live)
  expect taken == whole
}

test "a join numbers on from the clip" {
  var joined = clip(), later = ten_seconds().slice(whole_seconds(6, 8))
  joined.join(edit later)
  expect ranges_of(joined) == ["0..100 closed", "0..4 closed"]
  expect joined == renumbered(ten_seconds().slice(whole_seconds(4, 8)))
}

test "a bundle that already begins at 0 is left as it is" {
  for bundle in [ten_seconds(), clip(), Bundle<Int>.new()] { expect renumbered(bundle) == bundle }
}

test "an empty channel's next position becomes 0" {
  bundle = renumbered(ten_seconds().slice(Span(Fraction(4), Fraction(17, 4))))
  expect ranges_of(bundle) == ["0..7 closed", "0..0 closed"]
  expect time_of(bundle, "gps", 0) == Fraction(9, 2)
}

test "channels that begin at different times keep those times" {
  var whole = Bundle<Int>.new()
  whole.declare("video", Fraction(30_000, 1001), Fraction(0))
  whole.declare("sound", Fraction(48_000), Fraction(0))
  whole.append("video", numbers(0, 300))
  whole.append("sound", numbers(0, 480_000))

  bundle = renumbered(whole.slice_by("video", 101, 203))
  expect ranges_of(bundle) == ["0..102 closed", "0..163363 closed"]
  expect time_of(bundle, "video", 0) == Fraction(101_101, 30_000)
  expect time_of(bundle, "sound", 0) == Fraction(80_881, 24_000)
}

test "a clip that begins in a hole has it at position 0" {
  bundle = renumbered(ten_seconds().slice_by("video", 111, 120))
  expect holes_of(bundle) == ["0..2", ""] and bundle.channel("video").get(2) == 113
}

test "what was cut away before position 0 is still missing, back to the declared start" {
  var bundle = clip()
  expect not bundle.is_complete(whole_seconds(3, 4)) and bundle.is_complete(whole_seconds(-9, 0))
  expect bundle.missing(whole_seconds(-9, 5))["gps"] == [Span(Fraction(1, 2), Fraction(9, 2))]

  bundle.shift(Fraction(-4))
  expect time_of(bundle, "video", 0) == Fraction(0)
  expect bundle.missing(whole_seconds(-9, 0))["video"] == [whole_seconds(-4, 0)]
}

test "samples that can't be copied are renumbered" {
  var bundle = patchy_buffers()
  bundle.trim(whole_seconds(1, 5))
  bundle.renumber()
  expect holes_of(bundle) == ["25..28", "1..3"]
  expect bundle.channel("gps").held().map(held => (held.position, held.sample.number))
    == [(0, 1), (3, 4)]
}
