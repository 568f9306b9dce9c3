// Records ten seconds of pictures, sound and temperatures, and then edits out the middle.
import multirate { Bundle, Fraction, Misaligned, Span }

// Every sample takes as much room as the largest case. Frozen keeps that small, and lets slices
// share a picture instead of copying it.
type Sample = picture(Frozen<List<u8>>) | sound(i16) | celsius(F32)

fn record() -> Bundle<Sample> {
  var recording = Bundle<Sample>.new()
  recording.declare("video", Fraction(24), Fraction(0))
  recording.declare("audio", Fraction(44_100), Fraction(-1, 100))
  recording.declare("sensor", Fraction(5, 2), Fraction(1, 10))

  // Each device delivers at its own pace. Here the sensor's readings come last.
  for _ in 0..240 {
    recording.push("video", :picture(Frozen.of(List.filled(64 * 48, u8(0)))))
  }

  for _ in 0..432 {
    recording.append("audio", List.filled(1024, Sample.sound(0)))
  }

  span = Span(Fraction(0), Fraction(10))
  Console.print("{span} is complete before the sensor reports: {recording.is_complete(span)}")
  for _ in 0..25 { recording.push("sensor", :celsius(21.5)) }
  Console.print("{span} is complete afterward: {recording.is_complete(span)}")
  recording
}

fn describe(bundle: Bundle<Sample>) {
  for name, channel in bundle.channels {
    times = "{channel.start_time()} s to {channel.end_time()} s"
    Console.print("  {name}: positions {channel.first}..{channel.end()}, {times}")
  }
}

fn try_removing(recording: Bundle<Sample>, unwanted: Span) {
  Console.print("Without {unwanted}:")
  var rest = copy recording
  var edited = rest.take_before(unwanted.start)
  _ = rest.take_before(unwanted.end)
  rest.shift(unwanted.duration().neg())
  edited.join(edit rest) catch Misaligned(report) {
    Console.print("  refused, since {report}")
    return
  }

  describe(edited)
}

fn main() {
  recording = record()
  Console.print("What goes with frames 30..45:")
  describe(recording.slice_by("video", 30, 45))

  // Cutting just anywhere would put the channels out of step, and the nearest shared cuts don't.
  try_removing(recording, Span(Fraction(3), Fraction(6)))
  start = recording.nearest_cut(Fraction(3)) else panic("these channels meet every 2 s")
  end = recording.nearest_cut(Fraction(6)) else panic("these channels meet every 2 s")
  try_removing(recording, Span(start, end))
}
