import multirate { Bundle, DuplicateChannel, Fraction, InvalidRate, UnknownChannel }
import ./helpers { numbers, recording }

test "samples get their positions and times in the order that they arrive" {
  var bundle = recording()
  bundle.push("sensor", 7)
  bundle.append("sensor", [8, 9])

  sensor = bundle.channel("sensor")
  expect sensor.samples == numbers(0, 10)
  expect sensor.get(9) == 9 and sensor.get(each(Int.min_value(), -1, 10)) is none
  expect sensor.start_time() == Fraction(-1, 10) and sensor.end_time() == Fraction(29, 10)
  expect bundle.channel("video") == recording().channel("video")
  expect bundle.channels.keys() == ["video", "audio", "sensor"]
}

test "a refused call changes nothing" {
  var bundle = recording()
  expect bundle.declare("video", Fraction(30), Fraction(0)) fails DuplicateChannel { name: "video" }
  expect bundle.declare("gps", Fraction(0), Fraction(0)) fails InvalidRate { .. }
  expect bundle.push("gps", 1) fails UnknownChannel { name: "gps" }
  expect bundle.append("gps", []) fails UnknownChannel { name: "gps" }
  expect bundle.channel("gps") fails UnknownChannel { name: "gps" }
  expect bundle == recording()
}
