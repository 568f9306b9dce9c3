import multirate { Bundle, CantComplete, CutShort, Fraction, Obstacle, Piece, Span }
import ./helpers {
  Buffer, buffers, gps, holes_of, message_of, numbers, numbers_in, ranges_of, samples_of,
  video_and_gps, whole_seconds,
}

// Brings the video up to this second, and the gps up to this reading.
fn receive(edit live: Bundle<Int>, second: Int, reading: Int) {
  live.append("video", numbers(live.channel("video").end(), 25 * second))
  live.append("gps", numbers(live.channel("gps").end(), reading))
}

// Takes the four seconds before `end`.
fn take_piece<Sample: Owned>(edit live: Bundle<Sample>, end: Int) -> Piece<Sample> {
  Piece { bundle: live.take_before(Fraction(end)), span: whole_seconds(end - 4, end) }
}

// The gps is a second behind at each of two cuts.
fn recorder() -> (List<Piece<Int>>, Bundle<Int>) {
  var live = video_and_gps<Int>([], []), pieces = List<Piece<Int>>()
  for end in [4, 8] {
    receive(edit live, end, end - 1)
    pieces.push(take_piece(edit live, end))
  }

  (pieces, live)
}

test "a piece is completed though its late sample went into the next" {
  var (pieces, live) = recorder()
  receive(edit live, 10, 10)
  live.complete_pieces(edit pieces)
  expect ranges_of(pieces[0].bundle) == ["0..100 closed", "0..4 closed"]
  expect ranges_of(pieces[1].bundle) == ["100..200 closed", "4..8 closed"]
  expect ranges_of(live) == ["200..250 open", "8..10 open"]
  expect pieces.all(piece => piece.bundle.is_complete(piece.span))

  completed = (pieces, live)
  live.complete_pieces(edit pieces)
  expect (pieces, live) == completed

  var joined = pieces.remove(0).bundle, uncut = video_and_gps<Int>([], [])
  joined.join(edit pieces[0].bundle)
  joined.join(edit live)
  receive(edit uncut, 10, 10)
  expect joined == uncut
}

test "losses are moved too, and past any number of pieces" {
  var live = gps(1), pieces = List<Piece<Int>>()
  pieces.push(take_piece(edit live, 4))
  live.push("gps", 1)
  pieces.push(take_piece(edit live, 8))
  live.mark_lost("gps", 1)
  pieces.push(take_piece(edit live, 12))
  live.append("gps", numbers(3, 10))

  live.complete_pieces(edit pieces)
  expect pieces.flat_map(piece => ranges_of(piece.bundle))
    == ["0..4 closed", "4..8 closed", "8..10 closed"]
  expect pieces.flat_map(piece => holes_of(piece.bundle)) == ["2..3", "", ""]
  expect pieces.map(piece => piece.bundle.channel("gps").samples)
    == [[0, 1, 3], [4, 5, 6, 7], [8, 9]]
  expect ranges_of(live) == ["10..10 open"]
}

test "samples that can't be copied are matched by time, after renumbering" {
  var live = video_and_gps<Buffer>([], []), pieces = List<Piece<Buffer>>()
  for end in [4, 8] {
    live.append("video", buffers(25 * (end - 4), 25 * end))
    live.append("gps", buffers(max(0, end - 5), end - 1))
    pieces.push(take_piece(edit live, end))
    live.renumber()
  }

  live.append("video", buffers(200, 250))
  live.append("gps", buffers(7, 10))
  live.complete_pieces(edit pieces)
  expect numbers_in(pieces[0].bundle, buffer => buffer.number) == [numbers(0, 100), numbers(0, 4)]
  expect numbers_in(pieces[1].bundle, buffer => buffer.number) == [numbers(100, 200), numbers(4, 8)]
  expect numbers_in(live, buffer => buffer.number) == [numbers(200, 250), numbers(8, 10)]

  var joined = pieces.remove(0)
  joined.bundle.join(edit pieces[0].bundle)
  joined.bundle.join(edit live)
  expect ranges_of(joined.bundle) == ["0..250 open", "0..10 open"]
  expect joined.bundle.channels.all((_, channel) => channel.timing.start == Fraction(0))
  expect numbers_in(joined.bundle, buffer => buffer.number) == [numbers(0, 250), numbers(0, 10)]
}

// Returns the message of a refusal, which has to leave every bundle as it was.
fn refusal(live: Bundle<Int>, pieces: [Piece<Int>]) -> Text {
  var tried = copy live, offered = copy pieces
  message = message_of(() => tried.complete_pieces(edit offered))
  expect tried == live and offered == pieces
  message
}

test "a piece that was shifted is refused until it's shifted back" {
  var (pieces, live) = recorder()
  receive(edit live, 10, 10)
  var expected = copy pieces, rest = copy live
  rest.complete_pieces(edit expected)

  pieces[1].bundle.shift(Fraction(1, 2))
  overlap = Obstacle.misaligned(1, :overlap(Fraction(1, 2)))
  expect refusal(live, pieces)
    .starts_with("video would overlap by 1/2 s, comparing piece 1 with the live bundle; gps would")
  expect live.complete_pieces(edit pieces) fails CantComplete { channels }
    and channels == Map.of_pairs([("video", overlap), ("gps", overlap)])

  pieces[1].bundle.shift(Fraction(-1, 2))
  live.complete_pieces(edit pieces)
  expect pieces == expected and live == rest
}

test "a piece that was shifted by whole samples is refused too" {
  var (pieces, live) = recorder()
  pieces[1].bundle.shift(Fraction(-1))
  expect refusal(live, pieces)
    == "video is repeated or out of order at 3 s; gps is repeated or out of order at 2 s"
}

test "leaving out a piece that's needed is refused" {
  var (pieces, live) = recorder()
  receive(edit live, 12, 11)
  pieces.push(take_piece(edit live, 12))
  expect refusal(live, pieces[..2]) == "gps would have a gap at 7 s, which was left out or cut away"
  expect refusal(live, pieces[1..]) == "gps has a position at 3 s, whose piece was left out"
  expect refusal(live, [pieces[0], pieces[2]])
    == "gps has a position at 7 s, whose piece was left out"

  // Widening a span to cover the piece that's left out doesn't hide it.
  pieces[2].span = whole_seconds(4, 12)
  expect refusal(live, [pieces[0], pieces[2]]).starts_with("video would have a gap at 4 s")
}

test "pieces in the wrong order, or with the wrong spans, are refused" {
  var (pieces, live) = recorder()
  expect refusal(live, pieces.reversed())
    == "the span of piece 1 begins before the previous one ends"
  pieces[0].span = whole_seconds(0, 3)
  expect refusal(live, pieces)
    == "video goes past the end of its span in piece 0; "
      + "gps has a position at 3 s, whose piece was left out"

  // All of these readings belong to the first piece, so only their order shows the mistake.
  var slow = gps(0), taken = List<Piece<Int>>()
  for reading in 0..3 {
    slow.push("gps", reading)
    taken.push(take_piece(edit slow, 4 * reading + 4))
  }

  taken.edit_two(1, 2, (one, other) => swap(edit one.bundle, edit other.bundle))
  expect refusal(slow, taken) == "gps is repeated or out of order at 1 s"
}

test "every piece has to have the live bundle's channels, at the same rates" {
  var (pieces, live) = recorder()
  pieces[1].bundle.declare("light", Fraction(2), Fraction(1))
  expect refusal(live, pieces).starts_with("light is only in the earlier bundle")
  live.declare("light", Fraction(2), Fraction(1))
  live.append("light", numbers(0, 9))
  expect refusal(live, pieces).starts_with("light is only in the later bundle")

  var faster = copy pieces
  faster[0].bundle.declare("light", Fraction(4), Fraction(1))
  expect refusal(live, faster).starts_with("light would change its rate from 4 to 2")

  pieces[0].bundle.declare("light", Fraction(2), Fraction(1))
  live.complete_pieces(edit pieces)
  expect pieces.map(piece => ranges_of(piece.bundle)[2]) == ["0..6 closed", "6..9 closed"]
}

test "a piece that was completed on its own can still be completed with the others" {
  var live = gps(3), pieces = List<Piece<Int>>()
  for end in [4, 8] { pieces.push(take_piece(edit live, end)) }
  live.push("gps", 3)
  pieces.push(take_piece(edit live, 12))
  live.append("gps", numbers(4, 7))

  // This puts readings 4..7 in a piece that's older than the one with reading 3.
  live.complete_piece(edit pieces[1].bundle, whole_seconds(4, 8))
  live.complete_pieces(edit pieces)
  expect pieces.map(piece => piece.bundle) == gps(7).take_before_each(pieces.map(p => p.span.end))
}

test "a cut that goes back in time counts as being at the latest one" {
  var live = gps(3), pieces = List<Piece<Int>>()
  pieces.push(take_piece(edit live, 4))
  live.append("gps", numbers(3, 9))
  pieces.push(Piece { bundle: live.take_before(Fraction(7, 2)), span: whole_seconds(4, 4) })
  pieces.push(take_piece(edit live, 8))
  live.complete_pieces(edit pieces)

  var rest = gps(9)
  cuts = [Fraction(4), Fraction(7, 2), Fraction(8)]
  expect pieces.map(piece => piece.bundle) == cuts.map(cut => rest.take_before(cut))
  expect live == rest
}

test "a complete piece isn't handed on while it has another's reading" {
  var live = gps(3), pieces = List<Piece<Int>>()
  pieces.push(take_piece(edit live, 4))
  live.append("gps", numbers(3, 9))
  pieces.push(take_piece(edit live, 8))
  expect ranges_of(pieces[1].bundle) == ["3..8 closed"]
  expect pieces[1].bundle.is_complete(pieces[1].span) and not pieces[1].can_hand_on()
  expect refusal(live, pieces[..1]) == "gps would have a gap at 3 s, which was left out or cut away"

  live.complete_pieces(edit pieces)
  expect pieces.flat_map(piece => ranges_of(piece.bundle)) == ["0..4 closed", "4..8 closed"]
  expect ranges_of(live) == ["8..9 open"] and pieces.all(piece => piece.can_hand_on())
}

test "completing goes on without a piece that was handed on" {
  var (pieces, live) = recorder()
  live.complete_pieces(edit pieces)
  expect pieces.map(piece => ranges_of(piece.bundle)[1]) == ["0..4 closed", "4..7 closed"]
  expect pieces.map(piece => piece.can_hand_on()) == [true, false]
  pieces.remove(0)
  missing = pieces[0].bundle.missing(pieces[0].span)
  expect missing.keys() == ["gps"] and missing["gps"] == [whole_seconds(7, 8)]

  receive(edit live, 10, 10)
  live.complete_pieces(edit pieces)
  expect ranges_of(pieces[0].bundle)[1] == "4..8 closed" and ranges_of(live)[1] == "8..10 open"
}

test "a piece with a hole of its own can be handed on, and one with another's can't" {
  var live = gps(3), pieces = List<Piece<Int>>()
  pieces.push(take_piece(edit live, 4))
  live.mark_lost("gps", 5)
  pieces.push(take_piece(edit live, 8))
  expect not pieces.any(piece => piece.can_hand_on())
  live.complete_pieces(edit pieces)
  expect pieces.all(piece => piece.can_hand_on() and not piece.bundle.is_complete(piece.span))
}

test "for an hour, only the newest piece waits after each round" {
  var live = video_and_gps<Int>([], []), waiting = List<Piece<Int>>()
  for round in 0..900 {
    end = 4 * round + 4
    receive(edit live, end, end - 1)
    waiting.push(take_piece(edit live, end))
    live.complete_pieces(edit waiting)
    if round > 0 {
      expect samples_of(waiting[0].bundle)
        == [numbers(100 * round - 100, 100 * round), numbers(4 * round - 4, 4 * round)]
    }

    waiting.retain(piece => not piece.can_hand_on())
    expect waiting.map(piece => piece.span) == [whole_seconds(end - 4, end)]
  }
}

test "a complete piece waits for a slow channel that still lags behind it" {
  var live = Bundle<Int>.new()
  live.declare("sensor", Fraction(1, 10), Fraction(0))
  var pieces = [take_piece(edit live, 4), take_piece(edit live, 8)]
  expect pieces[1].bundle.is_complete(whole_seconds(4, 8)) and not pieces[1].can_hand_on()

  live.append("sensor", numbers(0, 2))
  live.complete_pieces(edit pieces)
  expect pieces.flat_map(piece => ranges_of(piece.bundle)) == ["0..1 closed", "1..1 closed"]
  expect pieces.all(piece => piece.can_hand_on())

  var joined = copy pieces[0].bundle
  joined.join(edit pieces[1].bundle)
  joined.join(edit live)
  expect ranges_of(joined) == ["0..2 open"] and samples_of(joined) == [[0, 1]]
}

// Both pieces were taken after three readings, and the live bundle has since got six more.
fn two_waiting_pieces() -> (List<Piece<Int>>, Bundle<Int>) {
  var live = gps(3), pieces = List<Piece<Int>>()
  for end in [4, 8] { pieces.push(take_piece(edit live, end)) }
  live.append("gps", numbers(3, 9))
  (pieces, live)
}

test "the newest piece may be left out, and completed later" {
  var (pieces, live) = two_waiting_pieces()
  live.complete_pieces(edit pieces[..1])
  expect ranges_of(pieces[0].bundle) == ["0..4 closed"] and ranges_of(live) == ["4..9 open"]
  live.complete_pieces(edit pieces[1..])
  expect ranges_of(pieces[1].bundle) == ["4..8 closed"] and ranges_of(live) == ["8..9 open"]
}

test "the oldest piece may be left out once its late reading is thrown away" {
  var (pieces, live) = two_waiting_pieces()
  expect refusal(live, pieces[1..]) == "gps has a position at 3 s, whose piece was left out"
  _ = live.take_before(Fraction(4))
  live.complete_pieces(edit pieces[1..])
  expect ranges_of(pieces[1].bundle) == ["4..8 closed"] and ranges_of(live) == ["8..9 open"]
}

test "only complete_piece accepts a piece that has readings from before its span" {
  var live = gps(6)
  var piece = take_piece(edit live, 8)
  live.append("gps", numbers(6, 9))
  expect refusal(live, [piece]) == "gps has a position at 0 s, whose piece was left out"
  live.complete_piece(edit piece.bundle, piece.span)
  expect ranges_of(piece.bundle) == ["0..8 closed"] and ranges_of(live) == ["8..9 open"]
}

test "a live bundle that a trim closed completes a piece, and stays closed" {
  var live = gps(3)
  var pieces = [take_piece(edit live, 4)]
  live.append("gps", numbers(3, 9))
  live.trim(whole_seconds(0, 7))
  live.complete_pieces(edit pieces)
  expect ranges_of(pieces[0].bundle) == ["0..4 closed"] and ranges_of(live) == ["4..7 closed"]
  expect live.push("gps", 7) fails CutShort { name: "gps" }
}

test "a late hole is shared between two pieces, at NTSC times on both sides of 0 s" {
  var live = Bundle<Int>.new()
  live.declare("video", Fraction(30_000, 1001), Fraction(-1, 2))
  var pieces = [whole_seconds(-1, 0), whole_seconds(0, 1)].map(span => Piece {
    bundle: live.take_before(span.end),
    span,
  })

  live.append("video", numbers(0, 14))
  live.mark_lost("video", 2)
  live.append("video", numbers(16, 50))
  live.complete_pieces(edit pieces)
  expect pieces.flat_map(piece => ranges_of(piece.bundle)) == ["0..15 closed", "15..45 closed"]
  expect pieces.flat_map(piece => holes_of(piece.bundle)) == ["14..15", "15..16"]
  expect ranges_of(live) == ["45..50 open"] and pieces.all(piece => piece.can_hand_on())
  expect pieces[0].bundle.missing(pieces[0].span)["video"]
    == [Span(Fraction(-493, 15_000), Fraction(1, 2000))]
}

test "a bundle with no channels can be cut anywhere, and its pieces need nothing" {
  var live = Bundle<Int>.new()
  expect live.nearest_cut(Fraction(7, 3)) == Fraction(7, 3)
  var pieces = [take_piece(edit live, 4)]
  expect pieces[0].bundle.is_complete(whole_seconds(0, 4)) and pieces[0].can_hand_on()
  expect live.complete_pieces(edit pieces) succeeds
}
