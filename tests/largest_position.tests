import multirate { Bundle, CutShort, Fraction, Misaligned, PastLargestPosition, Piece, Span }
import ./helpers { message_of, whole_seconds }

const largest = 9_223_372_036_854_775_806

// A channel of one reading a second, which has lost all of them so far.
fn silence(start: Int, count: Int) -> Bundle<Int> {
  var bundle = Bundle<Int>.new()
  bundle.declare("gps", Fraction(1), Fraction(start))
  bundle.mark_lost("gps", count)
  bundle
}

test "a sample after a vast hole has its exact time" {
  var bundle = Bundle<Int>.new()
  bundle.declare("audio", Fraction(48_000), Fraction(0))
  bundle.mark_lost("audio", 1_000_000_000_000_000)
  bundle.push("audio", 7)
  audio = bundle.channel("audio")
  expect audio.get(audio.end() - 1) == 7
  expect audio.held().map(held => held.position) == [1_000_000_000_000_000]
  expect audio.timing.time_of(audio.end() - 1) == Fraction(62_500_000_000, 3)
}

test "a channel can reach the largest position, and can't pass it" {
  var bundle = silence(0, largest)
  _ = bundle.take_before(Fraction(each(0, 5, largest)))
  original = bundle
  expect bundle.mark_lost("gps", each(2, Int.max_value())) fails PastLargestPosition { name: "gps" }
  expect bundle.append("gps", [1, 2]) fails CutShort { name: "gps" }
  expect bundle == original

  bundle.push("gps", 1)
  full = bundle
  expect bundle.push("gps", 2) fails CutShort { name: "gps" }
  expect message_of(() => bundle.mark_lost("gps", 1)) == "gps would pass the largest position"
  bundle.mark_lost("gps", 0)
  bundle.append("gps", [])
  expect bundle == full and bundle.channel("gps").room() == 0
  expect bundle.channel("gps").get(largest) == 1
  expect bundle.is_complete(whole_seconds(largest, largest + 1))
  expect bundle.nearest_cut(Fraction(largest + 1)) == Fraction(largest + 1)
}

test "a join can reach the largest position, and can't pass it" {
  var earlier = silence(0, largest), later = silence(largest, 2)
  report = earlier.mismatches(later)
  expect report.get("gps") == :gap(Fraction(0))
  expect earlier.join(edit later) fails Misaligned { channels } and channels == report
  expect message_of(() => earlier.join(edit later)) == "gps would pass the largest position"
  expect earlier == silence(0, largest) and later == silence(largest, 2)

  later = silence(largest, 1)
  earlier.join(edit later)
  expect earlier == silence(0, largest + 1)
}

test "a join across a gap can reach the largest position, and can't pass it" {
  var earlier = silence(0, 1), later = silence(largest, 2)
  expect earlier.join_across_gap(edit later) fails Misaligned {
    channels: Map.of_pairs([("gps", :gap(Fraction(largest - 1)))]),
  }

  var long_before = silence(-largest, 0)
  expect long_before.join_across_gap(edit later) fails Misaligned { .. }
  expect earlier == silence(0, 1) and later == silence(largest, 2)

  later = silence(largest, 1)
  earlier.join_across_gap(edit later)
  expect earlier == silence(0, largest + 1)
}

test "renumbering makes room again, however often, and forgets nothing that was cut away" {
  var bundle = silence(0, 0)
  for _ in 0..3 {
    bundle.mark_lost("gps", largest + 1)
    _ = bundle.take_before(bundle.channel("gps").end_time())
    expect bundle.channel("gps").room() == 0
    bundle.renumber()
  }

  bundle.push("gps", 7)
  time = Fraction(largest + 1).mul(Fraction(3))
  expect bundle.channel("gps").get(0) == 7 and bundle.channel("gps").start_time() == time
  expect bundle.missing(Span(Fraction(-5), time))["gps"] == [Span(Fraction(0), time)]
}

test "completing a piece can reach the largest position, and can't pass it" {
  var live = silence(0, largest)
  var piece = live.take_before(Fraction(largest + 1))
  live.renumber()
  live.mark_lost("gps", 5)

  before = (piece, live)
  too_long = Span(Fraction(0), Fraction(largest).add(Fraction(2)))
  expect message_of(() => live.complete_piece(edit piece, too_long))
    == "gps would pass the largest position"
  expect (piece, live) == before

  live.complete_piece(edit piece, whole_seconds(0, largest + 1))
  expect piece.channel("gps").room() == 0 and live.channel("gps").first == 1

  // The live bundle may get further ahead than the piece's positions can count.
  _ = live.take_before(too_long.end)
  completed = (piece, live)
  live.complete_piece(edit piece, whole_seconds(0, largest + 1))
  expect (piece, live) == completed
}

test "completing pieces together can reach the largest position, and can't pass it" {
  var live = silence(0, largest)
  end = Fraction(largest).add(Fraction(2))
  var pieces = [Piece { bundle: live.take_before(end), span: Span(Fraction(0), end) }]
  live.renumber()
  live.mark_lost("gps", 1)
  live.complete_pieces(edit pieces)
  expect pieces[0].bundle.channel("gps").room() == 0

  live.mark_lost("gps", 1)
  before = (pieces, live)
  expect message_of(() => live.complete_pieces(edit pieces))
    .starts_with("gps would pass the largest position")
  expect (pieces, live) == before
}

test "the waiting pieces may have more positions between them than an Int can count" {
  var live = silence(0, 0), pieces = List<Piece<Int>>()
  for i in 0..3 {
    span = Span(Fraction(largest).mul(Fraction(i)), Fraction(largest).mul(Fraction(i + 1)))
    if i > 0 { live.push("gps", i) }
    live.mark_lost("gps", largest - 1)
    pieces.push(Piece { bundle: live.take_before(span.end), span })
    live.renumber()
  }

  live.push("gps", 3)
  live.complete_pieces(edit pieces)
  for i, piece in pieces {
    gps = piece.bundle.channel("gps")
    expect gps.get(gps.end() - 1) == i + 1 and gps.end_time() == piece.span.end
  }
}
