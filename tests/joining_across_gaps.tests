import multirate { Bundle, Fraction, Misaligned }
import ./helpers { holes_of, message_of, numbers, patchy_recording, ranges_of, whole_seconds }

fn second_file(video_start: Fraction, gps_start: Fraction) -> Bundle<Int> {
  var file = Bundle<Int>.new()
  file.declare("video", Fraction(25), video_start)
  file.declare("gps", Fraction(1), gps_start)
  file.append("video", numbers(150, 175))
  file.append("gps", [5, 6])
  file
}

test "a gap of whole periods becomes a hole, though the plain join refuses it" {
  var bundle = patchy_recording(), file = second_file(Fraction(6), Fraction(5))
  expect message_of(() => bundle.join(edit file)) == "video would have a gap of 1 s"

  bundle.join_across_gap(edit file)
  expect holes_of(bundle) == ["50..53 125..150", "2..4"]
  expect bundle.is_complete(whole_seconds(6, 7))
  expect ranges_of(file) == ["0..0 closed", "0..0 closed"]
  expect bundle.channel(each("video", "gps")).held().all(held => held.sample == held.position)
}

test "a refusal names only the channels that stop the join, and marks no gap" {
  original = second_file(Fraction(251, 50), Fraction(6))
  var bundle = patchy_recording(), file = copy original
  expect bundle.join_across_gap(edit file) fails Misaligned {
    channels: Map.of_pairs([("video", :gap(Fraction(1, 50)))]),
  }

  expect bundle == patchy_recording() and file == original
}

test "a gap after a closed channel merges with the holes on both sides" {
  var before = patchy_recording().split_at(Fraction(51, 25)).0
  var after = patchy_recording().split_at(Fraction(52, 25)).1
  before.join_across_gap(edit after)
  expect before == patchy_recording()
}
