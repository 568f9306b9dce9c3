import multirate { DuplicatePosition, Fraction, LateSample, NotLost, UnknownChannel }
import ./helpers { Buffer, gps, holes_of, message_of, numbers, patchy_buffers }

// Each sample is its own position.
fn late_for(positions: [Int]) -> List<LateSample<Int>> {
  positions.map(position => LateSample { position, sample: position })
}

test "a repair takes its samples in any order" {
  var bundle = gps(8, lost: [2, 3, 6]), late = late_for([6, 2, 3])
  bundle.repair("gps", edit late)
  expect bundle == gps(8) and late.is_empty()
}

test "a refusal names the lowest position that isn't lost or is given twice" {
  not_lost = "isn't lost, so it can't be filled"
  cases: List<(List<Int>, Int, Str)> = [
    ([6, 5, 2, 1], 1, not_lost),
    ([6, 2, 6], 6, "is given twice"),
    ([5, 3, 2, 3], 3, "is given twice"),
    ([6, 6, 5, 5], 5, not_lost),
    ([2, 8], 8, not_lost),
    ([Int.max_value(), 2, Int.min_value()], Int.min_value(), not_lost),
  ]

  for (positions, lowest, reason) in cases {
    var bundle = gps(8, lost: [2, 3, 6]), late = late_for(positions)
    expect message_of(() => bundle.repair("gps", edit late)) == "position {lowest} of gps {reason}"
    expect bundle == gps(8, lost: [2, 3, 6]) and holes_of(bundle) == ["2..4 6..7"]
    expect late == late_for(positions)
  }
}

test "a repair with no samples changes nothing, but the channel has to exist" {
  var bundle = gps(8, lost: [2]), late = late_for([])
  bundle.repair("gps", edit late)
  expect bundle.repair("audio", edit late) fails UnknownChannel { name: "audio" }
  expect bundle == gps(8, lost: [2])
}

test "a refused repair can be mended, even if its samples can't be copied" {
  var bundle = patchy_buffers()
  var late =
    [52, 50, 52, 49].map(number => LateSample { position: number, sample: Buffer { number } })
  expect bundle.repair("video", edit late) fails NotLost { name: "video", position: 49 }
  _ = late.pop()
  expect bundle.repair("video", edit late) fails DuplicatePosition { name: "video", position: 52 }
  _ = late.pop()

  bundle.repair("video", edit late)
  expect holes_of(bundle) == ["51..52", "2..4"]
  for held in bundle.channel("video").held() { expect held.sample.number == held.position }
}

// Late samples arrive in the order of their numbers.
type Fate = held | lost | late(u8)
type Fates = List<Fate> where it.size <= 40
type Cut = Int where 0 <= it <= 40

test "a repair gives what filling one by one gives, on either side of a cut" (
  fates: Fates,
  cut: Cut,
) {
  lost = numbers(0, fates.size).filter(position => fates[position] is not :held)
  (before, after) = gps(fates.size, lost).split_at(Fraction(cut))
  arrivals = lost.filter_map(position => {
    :late(turn) = fates[position] else return none
    (turn, position)
  })

  for (half, is_before) in [(before, true), (after, false)] {
    positions =
      arrivals.sorted().map(arrival => arrival.1).filter(position => (position < cut) == is_before)
    var filled = copy half, repaired = copy half, late = late_for(positions)
    for position in positions {
      var one: List<Int> = [position]
      filled.fill("gps", position, edit one)
    }

    repaired.repair("gps", edit late)
    expect repaired == filled
  }
}
