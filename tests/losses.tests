import multirate { CutShort, Fraction, NegativeCount, UnknownChannel }
import ./helpers { holes_of, patchy_recording, whole_seconds }

test "lost samples take up their positions and times" {
  bundle = patchy_recording()
  video = bundle.channel("video")
  expect video.get(53) == 53 and video.timing.time_of(53) == Fraction(53, 25)
  expect video.get(each(50..53)) is none
  expect holes_of(bundle) == ["50..53", "2..4"]
}

test "going through the held samples gives their true positions" {
  bundle = patchy_recording()
  expect bundle.channel("gps").held().map(held => held.position) == [0, 1, 4]

  part = bundle.slice_by("video", 51, 55)
  expect part.channel("video").held().map(held => (held.position, copy held.sample))
    == [(53, 53), (54, 54)]
  expect bundle.slice_by("video", 50, 53).channel("video").held().count() == 0
}

test "a span with a lost sample isn't complete" {
  expect patchy_recording().is_complete(whole_seconds(0, 2))
  expect patchy_recording().is_complete(whole_seconds(4, 5))
  expect not patchy_recording().is_complete(whole_seconds(0, 3))
}

test "neighboring losses make one hole" {
  var twice = patchy_recording(), once = patchy_recording()
  twice.mark_lost("video", 2)
  twice.mark_lost("video", 3)
  once.mark_lost("video", 5)
  expect twice == once and holes_of(twice) == ["50..53 125..130", "2..4"]
}

test "marking nothing, or a mark that's refused, changes nothing" {
  var bundle = patchy_recording()
  bundle.mark_lost("video", 0)
  expect bundle.mark_lost("video", -1) fails NegativeCount { count: -1 }
  expect bundle.mark_lost("audio", each(0, 1)) fails UnknownChannel { name: "audio" }
  expect bundle == patchy_recording()
}

test "a cut inside a hole leaves a part in each half, and they rejoin" {
  var (before, after) = patchy_recording().split_at(Fraction(51, 25))
  expect holes_of(before) == ["50..51", "2..3"] and holes_of(after) == ["51..53", "3..4"]
  expect before.mark_lost("video", each(0, 1)) fails CutShort { name: "video" }
  before.join(edit after)
  expect before == patchy_recording()
}

test "a lost position is a boundary for the nearest cut" {
  expect patchy_recording().nearest_cut(Fraction(29, 10)) == Fraction(3)
}

test "trimming lost positions off a channel's end closes it" {
  var bundle = patchy_recording()
  bundle.mark_lost("video", 5)
  bundle.trim(whole_seconds(0, 5))
  expect bundle.channel("video").is_cut_short and holes_of(bundle) == ["50..53", "2..4"]
  bundle.push("gps", 5)
  expect bundle.channel("gps").get(5) == 5
}
