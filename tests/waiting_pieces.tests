import multirate { Bundle, CantComplete, Fraction, OutOfOrder, Piece }
import ./helpers { gps, holes_of, message_of, numbers, ranges_of, whole_seconds }

fn video_and_gps<Sample: Owned>() -> Bundle<Sample> {
  var bundle = Bundle<Sample>.new()
  bundle.declare("video", Fraction(25), Fraction(0))
  bundle.declare("gps", Fraction(1), Fraction(0))
  bundle
}

// Brings the video up to this second, and the gps up to this reading.
fn receive(edit live: Bundle<Int>, second: Int, reading: Int) {
  live.append("video", numbers(live.channel("video").end(), 25 * second))
  live.append("gps", numbers(live.channel("gps").end(), reading))
}

// Takes the four seconds before `end`.
fn take_piece<Sample: Owned>(edit live: Bundle<Sample>, end: Int) -> Piece<Sample> {
  Piece { bundle: live.take_before(Fraction(end)), span: whole_seconds(end - 4, end) }
}

// The gps is a second behind at each of two cuts.
fn recorder() -> (List<Piece<Int>>, Bundle<Int>) {
  var live = video_and_gps<Int>(), pieces = List<Piece<Int>>()
  for end in [4, 8] {
    receive(edit live, end, end - 1)
    pieces.push(take_piece(edit live, end))
  }

  (pieces, live)
}

test "a piece is completed though its late sample went into the next" {
  var (pieces, live) = recorder()
  receive(edit live, 10, 10)
  live.complete_pieces(edit pieces)
  expect ranges_of(pieces[0].bundle) == ["0..100 closed", "0..4 closed"]
  expect ranges_of(pieces[1].bundle) == ["100..200 closed", "4..8 closed"]
  expect ranges_of(live) == ["200..250 open", "8..10 open"]
  expect pieces.all(piece => piece.bundle.is_complete(piece.span))

  completed = (pieces, live)
  live.complete_pieces(edit pieces)
  expect (pieces, live) == completed

  var joined = pieces.remove(0).bundle, uncut = video_and_gps<Int>()
  joined.join(edit pieces[0].bundle)
  joined.join(edit live)
  receive(edit uncut, 10, 10)
  expect joined == uncut
}
