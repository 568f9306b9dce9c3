import multirate { CutShort, Fraction }
import ./helpers {
  Plan, Plans, Tick, is_on_time, numbers, record, recording, samples_of, samples_where, seconds,
}

test "a sample that's exactly at the cut goes in the second half" {
  (before, after) = recording().split_at(Fraction(1))
  expect samples_of(before) == [numbers(0, 25), numbers(0, 99), numbers(0, 4)]
  expect samples_of(after) == [numbers(25, 50), numbers(99, 200), numbers(4, 7)]
  expect after.channel("video").get(25) == 25 and after.channel("video").get(24) is none
}

test "every sample is in the half that its time says" (plans: Plans, cut: Tick) {
  (before, after) = record(plans).split_at(seconds(cut))
  expect samples_of(before) == samples_where(plans, tick => tick < cut)
  expect samples_of(after) == samples_where(plans, tick => tick >= cut)
  expect is_on_time(before) and is_on_time(after)
}

test "a cut may be further away than any position" {
  expect recording().split_at(Fraction(Int.max_value())).0 == recording()
  expect recording().split_at(Fraction(Int.min_value())).1 == recording()
}

test "a channel that lags behind a cut catches up on time" {
  var live = record([Plan { start: 0, period: 5, count: 2 }])
  _ = live.take_before(seconds(18))
  live.append("0", [10, 15, 20])
  expect samples_of(live) == [[10, 15, 20]] and is_on_time(live)
}

test "a channel that has lost its end takes no more samples" {
  var before = recording().split_at(Fraction(1)).0
  expect before.push("video", 50) fails CutShort { name: "video" }
  expect before.append("audio", [200]) fails CutShort { name: "audio" }
  expect before == recording().split_at(Fraction(1)).0
}
