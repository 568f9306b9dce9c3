import multirate { BackwardSpan, Fraction }
import ./helpers { Plans, Tick, gps, holes_of, patchy_buffers, ranges_of, record, seconds }

test "equal times give an empty piece, and only what remains is open" {
  var live = gps(8)
  pieces = live.take_before_each([Fraction(5, 2), Fraction(5, 2), Fraction(20)])
  expect pieces.flat_map(piece => ranges_of(piece)) == ["0..3 closed", "3..3 closed", "3..8 closed"]
  expect ranges_of(live) == ["8..8 open"]
}

test "times that run backward are refused, even between two samples" {
  var live = gps(8)
  expect live.take_before_each([Fraction(4), Fraction(2)]) fails BackwardSpan { start, end }
    and start == Fraction(4)
    and end == Fraction(2)
  expect live.take_before_each([
    Fraction(1),
    Fraction(5, 2),
    Fraction(7, 3),
    Fraction(6),
  ]) fails BackwardSpan { .. }
  expect live == gps(8)
}

test "no times give no pieces" {
  var live = gps(8)
  expect live.take_before_each([]).is_empty()
  expect live == gps(8)
}

test "dividing gives what cutting at each time in turn gives" (plans: Plans, cuts: List<Tick>) {
  times = cuts.sorted().map(cut => seconds(cut))
  var divided = record(plans), cut_in_turn = record(plans)
  pieces = divided.take_before_each(times)
  expected = times.map(time => cut_in_turn.take_before(time))
  expect pieces == expected and divided == cut_in_turn
}

test "a recording survives a refusal and is divided, even if its samples can't be copied" {
  var live = patchy_buffers()
  expect live.take_before_each([Fraction(3), Fraction(51, 25)]) fails BackwardSpan { .. }

  var parts = live.take_before_each([Fraction(51, 25), Fraction(3)])
  parts.push(live)
  expect parts.map(part => holes_of(part)) == [["50..51", "2..3"], ["51..53", ""], ["", "3..4"]]
  for part in parts {
    for held in part.channel("video").held() { expect held.sample.number == held.position }
  }
}
