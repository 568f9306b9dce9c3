import multirate { Bundle, Fraction }
import ./helpers { Plan, Plans, Tick, numbers, record, recording, seconds }

fn Plan.has_boundary_at(self, tick: Int) -> Bool {
  @samples().has(tick) or tick == @start + @count * @period
}

test "the nearest cut is the one that trying every tick finds" (plans: Plans, target: Tick) {
  shared = numbers(-100, 500).filter(tick => plans.all(plan => plan.has_boundary_at(tick)))
  nearest = shared.min_by(tick => (tick - target).abs())
  expect record(plans).nearest_cut(seconds(target)) == nearest.map(tick => seconds(tick))
}

test "a tie goes to the earlier cut" {
  expect recording().nearest_cut(Fraction(1, 2)) == Fraction(1, 5)
  expect recording().nearest_cut(Fraction(500_001, 1_000_000)) == Fraction(4, 5)
}

test "a cut is within what every channel holds" {
  expect recording().nearest_cut(Fraction(Int.min_value())) == Fraction(1, 5)
  expect recording().nearest_cut(Fraction(Int.max_value())) == Fraction(2)

  (before, after) = recording().split_at(Fraction(1))
  expect before.nearest_cut(Fraction(2)) == Fraction(4, 5)
  expect after.nearest_cut(Fraction(0)) == Fraction(7, 5)
}

test "channels that are out of phase share no cut" {
  bundle =
    record([Plan { start: 0, period: 4, count: 40 }, Plan { start: 1, period: 6, count: 40 }])
  expect bundle.nearest_cut(seconds(20)) is none
}

test "NTSC video and 48 kHz sound meet every five frames, even at a Unix time in nanoseconds" {
  start = Fraction(1_799_389_773_000_000_001, 1_000_000_000)
  var bundle = Bundle<u8>.new()
  bundle.declare("audio", Fraction(48_000), start.sub(Fraction(1, 100)))
  bundle.declare("video", Fraction(30_000, 1001), start)
  bundle.append("audio", List.filled(96_000, u8(0)))
  bundle.append("video", List.filled(60, u8(0)))
  expect bundle.nearest_cut(start.add(Fraction(11, 10)))
    == bundle.channel("video").timing.time_of(35)
}
