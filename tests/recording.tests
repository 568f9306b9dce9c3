import multirate { Bundle, DuplicateChannel, Fraction, InvalidRate, UnknownChannel }
import ./helpers { message_of, numbers, recording }

test "samples get their positions and times in the order that they arrive" {
  var bundle = recording()
  bundle.push("sensor", 7)
  bundle.append("sensor", [8, 9])

  sensor = bundle.channel("sensor")
  expect sensor.samples == numbers(0, 10)
  expect sensor.get(9) == 9 and sensor.get(each(Int.min_value(), -1, 10)) is none
  expect sensor.start_time() == Fraction(-1, 10) and sensor.end_time() == Fraction(29, 10)
  expect bundle.channel("video") == recording().channel("video")
  expect bundle.channels.keys() == ["video", "audio", "sensor"]
}

test "a refused call changes nothing" {
  var bundle = recording()
  expect bundle.declare("video", Fraction(30), Fraction(0)) fails DuplicateChannel { name: "video" }
  expect bundle.declare("gps", Fraction(0), Fraction(0)) fails InvalidRate { .. }
  expect bundle.push("gps", 1) fails UnknownChannel { name: "gps" }
  expect bundle.append("gps", []) fails UnknownChannel { name: "gps" }
  expect bundle.channel("gps") fails UnknownChannel { name: "gps" }
  expect bundle == recording()
}

test "a refusal says what was wrong" {
  var bundle = recording().split_at(Fraction(1)).0
  expect message_of(() => bundle.push("video", 50))
    == "video was closed by a cut, and takes no new samples until a join continues it"
  expect message_of(() => bundle.mark_lost("video", -1))
    == "a count of lost samples can't be negative, and -1 is"
  expect message_of(() => bundle.append("gps", [1])) == "there's no channel named gps"
  expect message_of(() => bundle.declare("video", Fraction(30), Fraction(0)))
    == "there's already a channel named video"
  expect message_of(() => bundle.declare("gps", Fraction(-1, 2), Fraction(0)))
    == "a rate has to be above 0, and -1/2 isn't"
  expect message_of(() => { _ = bundle.span_of("video", 20, 10) })
    == "a span that starts at 4/5 s can't end at 2/5 s"
}
