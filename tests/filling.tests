import multirate { Bundle, CutShort, Fraction, NotLost, UnknownChannel }
import ./helpers {
  Buffer, holes_of, lagging_recording, message_of, patchy_buffers, patchy_recording,
}

// Each sample is its own position.
fn fill_one(edit bundle: Bundle<Int>, name: Str, position: Int) {
  var late: List<Int> = [position]
  bundle.fill(name, position, edit late)
}

test "a fill that reaches past a hole is refused, and changes nothing" {
  var bundle = patchy_recording(), late: List<Int> = [52, 53]
  expect bundle.fill("video", 52, edit late) fails NotLost { name: "video", position: 53 }
  expect bundle.fill("audio", 52, edit late) fails UnknownChannel { name: "audio" }

  position = each(Int.min_value(), -1, 49, 125, Int.max_value())
  expect message_of(() => bundle.fill("video", position, edit late))
    == "position {position} of video isn't lost, so it can't be filled"
  expect bundle == patchy_recording() and late == [52, 53]
}

test "refused samples can be offered again, even if they can't be copied" {
  var bundle = patchy_buffers()
  var late: List<Buffer> = [Buffer { number: 51 }, Buffer { number: 52 }]
  expect bundle.fill("video", 52, edit late) fails NotLost { name: "video", position: 53 }
  expect late.map(buffer => buffer.number) == [51, 52]

  bundle.fill("video", 51, edit late)
  expect late.is_empty() and holes_of(bundle) == ["50..51", "2..4"]
  for held in bundle.channel("video").held() { expect held.sample.number == held.position }
}

test "filling every hole gives a recording with no loss" {
  var bundle = patchy_recording()
  fill_one(edit bundle, "video", 51)
  expect holes_of(bundle) == ["50..51 52..53", "2..4"]

  for position in [50, 52] { fill_one(edit bundle, "video", position) }
  for position in [2, 3] { fill_one(edit bundle, "gps", position) }
  var lossless = lagging_recording()
  lossless.append("gps", [3, 4])
  expect bundle == lossless
}

test "filling with no samples changes nothing" {
  var bundle = patchy_recording(), late = List<Int>()
  bundle.fill("video", each(-1, 0, 51, 999), edit late)
  expect bundle.fill("audio", 0, edit late) fails UnknownChannel { name: "audio" }
  expect bundle == patchy_recording()
}

test "each side of a cut fills only its own part of a hole, and the piece stays closed" {
  var live = patchy_recording()
  var piece = live.take_before(Fraction(3))
  fill_one(edit piece, "gps", 2)
  expect fill_one(edit piece, "gps", 3) fails NotLost { name: "gps", position: 3 }
  expect piece.push("gps", 3) fails CutShort { name: "gps" }

  expect fill_one(edit live, "gps", 2) fails NotLost { name: "gps", position: 2 }
  fill_one(edit live, "gps", 3)
  expect piece.channel("gps").samples == [0, 1, 2] and live.channel("gps").samples == [3, 4]
}
