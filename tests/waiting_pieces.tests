import multirate { Bundle, Fraction }
import ./helpers { numbers, ranges_of, whole_seconds }

fn video_and_gps() -> Bundle<Int> {
  var bundle = Bundle<Int>.new()
  bundle.declare("video", Fraction(25), Fraction(0))
  bundle.declare("gps", Fraction(1), Fraction(0))
  bundle
}

// Brings the video up to this second, and the gps up to this reading.
fn receive(edit live: Bundle<Int>, second: Int, reading: Int) {
  live.append("video", numbers(live.channel("video").end(), 25 * second))
  live.append("gps", numbers(live.channel("gps").end(), reading))
}

test "a piece is completed though its late sample went into the next" {
  var live = video_and_gps()
  receive(edit live, 4, 3)
  var first = live.take_before(Fraction(4))
  receive(edit live, 8, 7)
  var second = live.take_before(Fraction(8))
  receive(edit live, 10, 10)

  live.complete_piece(edit first, whole_seconds(0, 4))
  live.complete_piece(edit second, whole_seconds(4, 8))
  expect ranges_of(first) == ["0..100 closed", "0..4 closed"]
  expect ranges_of(second) == ["100..200 closed", "4..8 closed"]
  expect ranges_of(live) == ["200..250 open", "8..10 open"]
}
