import multirate { Bundle, Fraction }
import ./helpers { gps, whole_seconds }

// README.md's way, in which a bundle takes the sample if it has its position.
fn offer(edit bundle: Bundle<Int>, name: Str, position: Int, edit late: List<Int>) {
  channel = bundle.channel(name)
  if channel.first <= position < channel.end() { bundle.fill(name, position, edit late) }
}

test "a late sample goes to its own hole, though another has the same position" {
  var live = gps(8, lost: [2, 6])
  var piece = live.take_before(Fraction(4))
  live.renumber()

  var late: List<Int> = [2]
  offer(edit live, "gps", 2, edit late)
  offer(edit piece, "gps", 2, edit late)
  expect piece.channel("gps").get(2) == 2
  expect live.missing(whole_seconds(4, 8))["gps"] == [whole_seconds(6, 7)]

  late = [6]
  offer(edit piece, "gps", 6, edit late)
  offer(edit live, "gps", 6, edit late)
  expect live.channel("gps").get(2) == 6
}
