import multirate { Bundle, Fraction, Misaligned }
import ./helpers {
  holes_of, message_of, numbers, patchy_recording, ranges_of, video_and_gps, whole_seconds,
}

fn second_file(video_start: Fraction, gps_start: Fraction) -> Bundle<Int> {
  video_and_gps(numbers(150, 175), [5, 6], video_start, gps_start)
}

test "a gap of whole periods becomes a hole, though the plain join refuses it" {
  var bundle = patchy_recording(), file = second_file(Fraction(6), Fraction(5))
  expect message_of(() => bundle.join(edit file)) == "video would have a gap of 1 s"

  bundle.join_across_gap(edit file)
  expect holes_of(bundle) == ["50..53 125..150", "2..4"]
  expect bundle.is_complete(whole_seconds(6, 7))
  expect ranges_of(file) == ["0..0 closed", "0..0 closed"]
  expect bundle.channel(each("video", "gps")).held().all(held => held.sample == held.position)
}

test "a refusal names only the channels that stop the join, and marks no gap" {
  original = second_file(Fraction(251, 50), Fraction(6))
  var bundle = patchy_recording(), file = copy original
  expect bundle.join_across_gap(edit file) fails Misaligned {
    channels: Map.of_pairs([("video", :gap(Fraction(1, 50)))]),
  }

  expect bundle == patchy_recording() and file == original
}

test "a gap after a closed channel merges with the holes on both sides" {
  var before = patchy_recording().split_at(Fraction(51, 25)).0
  var after = patchy_recording().split_at(Fraction(52, 25)).1
  before.join_across_gap(edit after)
  expect before == patchy_recording()
}

test "both joins report in the earlier bundle's order, and differ only in a gap of whole periods" {
  var earlier = Bundle<Int>.new(), later = Bundle<Int>.new()
  for name in ["a", "b", "c"] {
    earlier.declare(name, Fraction(1), Fraction(0))
    earlier.append(name, [0, 1])
  }

  later.declare("z", Fraction(1), Fraction(2))
  later.declare("c", Fraction(2), Fraction(2))
  later.declare("b", Fraction(1), Fraction(4))
  later.declare("a", Fraction(1), Fraction(5, 2))
  expect message_of(() => earlier.join(edit later))
    == "a would have a gap of 1/2 s; b would have a gap of 2 s; "
      + "c would change its rate from 1 to 2; z is only in the later bundle"
  expect message_of(() => earlier.join_across_gap(edit later))
    == "a would have a gap of 1/2 s; "
      + "c would change its rate from 1 to 2; z is only in the later bundle"
}
