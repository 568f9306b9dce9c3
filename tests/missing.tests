import multirate { Bundle, Fraction, Span }
import ./helpers { patchy_recording, whole_seconds }

fn report(bundle: Bundle<Int>, span: Span) -> List<Text> {
  bundle.missing(span)
    .map((name, entries) => "{name}: {entries.map(entry => "{entry}").join(", ")}")
}

test "samples that were lost or haven't arrived are listed by channel" {
  expect report(patchy_recording(), whole_seconds(0, 6))
    == ["video: 2 s to 53/25 s, 5 s to 6 s", "gps: 2 s to 4 s, 5 s to 6 s"]
}

test "only the samples that are due in the span are listed" {
  expect report(patchy_recording(), Span(Fraction(5, 2), Fraction(7, 2))) == ["gps: 3 s to 4 s"]
  expect report(patchy_recording(), Span(Fraction(5, 2), Fraction(3))).is_empty()
  expect report(patchy_recording(), whole_seconds(-9, each(-1, 2))).is_empty()
}

test "a hole makes one entry with what was cut away before it" {
  var bundle = patchy_recording()
  bundle.trim(Span(Fraction(51, 25), Fraction(5)))
  expect report(bundle, whole_seconds(0, 5)) == ["video: 0 s to 53/25 s", "gps: 0 s to 4 s"]
}

test "a hole makes one entry with what hasn't arrived after it" {
  var bundle = patchy_recording()
  bundle.mark_lost("video", 5)
  expect report(bundle, whole_seconds(4, 6)) == ["video: 5 s to 6 s", "gps: 5 s to 6 s"]
}

test "an entry may be further away than any position" {
  far = Fraction(Int.max_value()).mul(Fraction(4))
  span = Span(each(Fraction(5), far), far.add(Fraction(1)))
  expect patchy_recording().missing(span).values() == [[span], [span]]
}
