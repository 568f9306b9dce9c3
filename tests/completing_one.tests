import multirate { Bundle, Fraction, Misaligned, SkippedPiece, WrongSpan }
import ./helpers {
  buffers, holes_of, message_of, numbers, patchy_buffers, ranges_of, video_and_gps, whole_seconds,
}

// Ten seconds of video, and this many gps readings.
fn uncut(readings: Int) -> Bundle<Int> { video_and_gps(numbers(0, 250), numbers(0, readings)) }

// The parts before 4 s and 8 s, which were taken after three readings, and the live bundle, which
// has since got the rest.
fn recorder(readings: Int) -> (Bundle<Int>, Bundle<Int>, Bundle<Int>) {
  var live = uncut(3)
  first = live.take_before(Fraction(4))
  second = live.take_before(Fraction(8))
  live.append("gps", numbers(3, readings))
  (first, second, live)
}

test "two waiting pieces are completed, and doing it again changes nothing" {
  var (first, second, live) = recorder(10)
  for _ in 0..each(1, 2) {
    live.complete_piece(edit first, whole_seconds(0, 4))
    live.complete_piece(edit second, whole_seconds(4, 8))
  }

  expect ranges_of(first) == ["0..100 closed", "0..4 closed"]
  expect ranges_of(second) == ["100..200 closed", "4..8 closed"]
  expect ranges_of(live) == ["200..250 open", "8..10 open"]
  expect first.is_complete(whole_seconds(0, 4)) and second.is_complete(whole_seconds(4, 8))

  first.join(edit second)
  first.join(edit live)
  expect first == uncut(10)
}

test "completing goes on as more arrives, without the pieces that were handed on" {
  var (first, second, live) = recorder(6)
  live.complete_piece(edit first, whole_seconds(0, 4))
  live.complete_piece(edit second, whole_seconds(4, 8))
  expect first.is_complete(whole_seconds(0, 4))
  expect ranges_of(second) == ["100..200 closed", "4..6 closed"]
  missing = second.missing(whole_seconds(4, 8))
  expect missing.keys() == ["gps"] and missing["gps"] == [whole_seconds(6, 8)]

  live.mark_lost("gps", 1)
  live.append("gps", numbers(7, 10))
  live.complete_piece(edit second, whole_seconds(4, 8))
  expect ranges_of(second)[1] == "4..8 closed" and holes_of(second) == ["", "6..7"]
  expect second.channel("gps").samples == [4, 5, 7]
  expect ranges_of(live)[1] == "8..10 open"
}

test "a piece can't be skipped while the live bundle has its samples or losses" {
  var (_, second, live) = recorder(each(10, 3))
  if live.channel("gps").samples.is_empty() { live.mark_lost("gps", 1) }
  before = (second, live)
  expect live.complete_piece(edit second, whole_seconds(4, 8)) fails SkippedPiece {
    name: "gps",
    ..,
  }

  expect message_of(() => live.complete_piece(edit second, whole_seconds(4, 8)))
    == "the live bundle still has gps from 3 s, which belongs to an earlier piece"
  expect (second, live) == before
}

test "a piece that was shifted is refused" {
  var (first, _, live) = recorder(10)
  first.shift(Fraction(1, 2))
  before = (first, live)
  expect live.complete_piece(edit first, whole_seconds(0, 4)) fails Misaligned {
    channels: Map.of_pairs([("video", :gap(Fraction(7, 2))), ("gps", :overlap(Fraction(1, 2)))]),
  }

  expect (first, live) == before
}

test "a piece is refused with another's span" {
  var (first, second, live) = recorder(10)
  expect live.complete_piece(edit second, whole_seconds(0, 4)) fails WrongSpan { name: "video" }
  expect "{WrongSpan { name: "video" }}" == "the piece's video goes past the end of the span"
  expect message_of(() => live.complete_piece(edit first, whole_seconds(each(0, 4), 8)))
    == "video would have a gap of 4 s"
  expect (first, second, live) == recorder(10)
}

test "a piece whose late samples were thrown away is refused, and the next is completed" {
  var (first, second, live) = recorder(10)
  _ = live.take_before(Fraction(4))
  expect message_of(() => live.complete_piece(edit first, whole_seconds(0, 4)))
    == "gps would have a gap of 1 s"
  live.complete_piece(edit second, whole_seconds(4, 8))
  expect second.is_complete(whole_seconds(4, 8))
}

test "a channel that was declared after the cut has to be declared in the piece too" {
  var (first, _, live) = recorder(10)
  live.declare("light", Fraction(2), Fraction(1))
  live.append("light", numbers(0, 9))
  expect message_of(() => live.complete_piece(edit first, whole_seconds(0, 4)))
    == "light is only in the later bundle"

  var faster = copy first
  faster.declare("light", Fraction(4), Fraction(1))
  expect message_of(() => live.complete_piece(edit faster, whole_seconds(0, 4)))
    == "light would change its rate from 4 to 2"

  first.declare("light", Fraction(2), Fraction(1))
  live.complete_piece(edit first, whole_seconds(0, 4))
  expect ranges_of(first)[2] == "0..6 closed" and ranges_of(live)[2] == "6..9 open"
}

test "samples are matched by time, whichever bundle was renumbered" {
  var (first, second, live) = recorder(10)
  second.renumber()
  live.renumber()
  live.complete_piece(edit first, whole_seconds(0, 4))
  live.renumber()
  live.complete_piece(edit second, whole_seconds(4, 8))
  expect ranges_of(second) == ["0..100 closed", "1..5 closed"]
  expect first.is_complete(whole_seconds(0, 4)) and second.is_complete(whole_seconds(4, 8))

  first.join(edit second)
  first.join(edit live)
  expect first == uncut(10)
}

test "a piece is completed even if its samples can't be copied" {
  var live = patchy_buffers()
  var first = live.take_before(Fraction(6)), second = live.take_before(Fraction(8))
  live.append("gps", buffers(5, 9))
  expect live.complete_piece(edit second, whole_seconds(6, 8)) fails SkippedPiece { .. }
  live.complete_piece(edit first, whole_seconds(0, 6))
  live.complete_piece(edit second, whole_seconds(6, 8))
  expect [first, second, live].map(part => part.channel("gps").samples.map(buffer => buffer.number))
    == [[0, 1, 4, 5], [6, 7], [8]]
}
