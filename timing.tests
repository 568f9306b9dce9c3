test "a rate has to be positive" {
  rate = Fraction(each(0, -25))
  expect Timing(rate, Fraction(0)) fails InvalidRate { .. }
}

test "a century of NTSC video doesn't drift" {
  video = Timing(Fraction(30_000, 1001), Fraction(1, 3))
  frames = 30_000 * 3_153_600
  time = Fraction(3 * 1001 * 3_153_600 + 1, 3)
  expect video.time_of(frames) == time
  expect video.position_at(time, each(Round.all)) == frames
}

test "a time between two samples is rounded as the caller asks" {
  sensor = Timing(Fraction(10), Fraction(1))
  expect sensor.position_at(Fraction(127, 100), :floor) == 2
  expect sensor.position_at(Fraction(121, 100), :ceiling) == 3
  expect sensor.position_at(Fraction(125, 100), :half_even) == 2
  expect sensor.position_at(Fraction(99, 100), :floor) == -1
}

test "a position that's too large for an Int is none" {
  expect Timing(Fraction(2), Fraction(0)).position_at(Fraction(Int.max_value()), :floor) is none
}

type Positive = Int where it > 0

test "a position survives being turned into a time and back" (
  rate: (Positive, Positive),
  start: (Int, Positive),
  position: Int,
  rounding: Round,
) {
  timing = Timing(Fraction(rate.0, rate.1), Fraction(start.0, start.1))
  expect timing.position_at(timing.time_of(position), rounding) == position
}
