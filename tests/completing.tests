import multirate { Bundle, Fraction, Span }
import ./helpers { numbers, ranges_of, whole_seconds }

// README.md's way.
fn complete(edit live: Bundle<Int>, edit piece: Bundle<Int>, span: Span) {
  var late = live.take_before(span.end)
  piece.join(edit late)
}

// Ten seconds of video, and this many gps readings.
fn uncut(readings: Int) -> Bundle<Int> {
  var bundle = Bundle<Int>.new()
  bundle.declare("video", Fraction(25), Fraction(0))
  bundle.declare("gps", Fraction(1), Fraction(0))
  bundle.append("video", numbers(0, 250))
  bundle.append("gps", numbers(0, readings))
  bundle
}

// The parts before 4 s and 8 s, which were taken after three readings, and the live bundle, which
// has since got the rest.
fn recorder(readings: Int) -> (Bundle<Int>, Bundle<Int>, Bundle<Int>) {
  var live = uncut(3)
  first = live.take_before(Fraction(4))
  second = live.take_before(Fraction(8))
  live.append("gps", numbers(3, readings))
  (first, second, live)
}

test "two waiting pieces are completed, and doing it again changes nothing" {
  var (first, second, live) = recorder(10)
  for _ in 0..each(1, 2) {
    complete(edit live, edit first, whole_seconds(0, 4))
    complete(edit live, edit second, whole_seconds(4, 8))
  }

  expect ranges_of(first) == ["0..100 closed", "0..4 closed"]
  expect ranges_of(second) == ["100..200 closed", "4..8 closed"]
  expect ranges_of(live) == ["200..250 open", "8..10 open"]
  expect first.is_complete(whole_seconds(0, 4)) and second.is_complete(whole_seconds(4, 8))

  first.join(edit second)
  first.join(edit live)
  expect first == uncut(10)
}
