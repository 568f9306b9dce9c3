import multirate { Bundle, Fraction }
import ./helpers { Plan, Tick, gps, is_on_time, record, seconds, whole_seconds }

// README.md's way, in which a bundle takes the sample if it has a position at its time.
fn offer(edit bundle: Bundle<Int>, name: Str, time: Fraction, edit late: List<Int>) {
  channel = bundle.channel(name)
  position = channel.timing.position_at(time, :floor) else return
  if channel.timing.time_of(position) == time and channel.first <= position < channel.end() {
    bundle.fill(name, position, edit late)
  }
}

test "a late sample goes to its own hole, though another has the same position" {
  var live = gps(8, lost: [2, 6])
  var piece = live.take_before(Fraction(4))
  live.renumber()

  var late: List<Int> = [2]
  offer(edit live, "gps", Fraction(2), edit late)
  offer(edit piece, "gps", Fraction(2), edit late)
  expect piece.channel("gps").get(2) == 2
  expect live.missing(whole_seconds(4, 8))["gps"] == [whole_seconds(6, 7)]

  late = [6]
  offer(edit piece, "gps", Fraction(6), edit late)
  offer(edit live, "gps", Fraction(6), edit late)
  expect live.channel("gps").get(2) == 6
}

data Cut { time: Tick, renumbers_piece: Bool, renumbers_live: Bool }
type Cuts = List<Cut> where it.size <= 5

test "every late sample gets its own time, however the bundles were cut and renumbered" (
  plan: Plan,
  cuts: Cuts,
  is_latest_first: Bool,
) {
  var live = record([Plan { ..plan, count: 0 }]), bundles = List<Bundle<Int>>()
  live.mark_lost("0", plan.count)
  for cut in cuts {
    var piece = live.take_before(seconds(cut.time))
    if cut.renumbers_piece { piece.renumber() }
    if cut.renumbers_live { live.renumber() }
    bundles.push(piece)
  }

  bundles.push(live)
  if is_latest_first { bundles.reverse() }
  for tick in plan.samples() {
    var late: List<Int> = [tick]
    for edit bundle in bundles { offer(edit bundle, "0", seconds(tick), edit late) }
    expect late.is_empty()
  }

  expect bundles.all(is_on_time)
}
