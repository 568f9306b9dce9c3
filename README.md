# multirate

A Stet package for recordings whose channels run at different rates, such as pictures, sound and sensor readings. It slices, trims and joins them together. Rates and times are exact fractions of any size, so the channels never drift apart.

Add it to your project with `stet add path/to/this/folder media/multirate`.

```stet
import media/multirate { Bundle, Fraction, Span }

type Sample = frame(Int) | sound(i16)

fn main() {
  // Each channel has a rate in samples per second, and the time of its first sample in seconds.
  var recording = Bundle<Sample>.new()
  recording.declare("video", Fraction(30_000, 1001), Fraction(0))
  recording.declare("audio", Fraction(48_000), Fraction(-1, 100))
  for number in 0..60 { recording.push("video", :frame(number)) }
  recording.append("audio", List.filled(96_000, Sample.sound(0)))

  // A slice only has the samples that are here, so check that they all are.
  frames = recording.span_of("video", 10, 20)
  if recording.is_complete(frames) {
    Console.print("{recording.slice(frames).channel("audio").samples.size}")  // 16016
  }

  Console.print("{recording.is_complete(Span(Fraction(0), Fraction(2)))}")  // false

  cut = recording.nearest_cut(Fraction(1)) else return
  Console.print("{cut}")  // 1001/1000

  var (before, after) = recording.split_at(cut)
  before.join(edit after)
  Console.print("{before == recording}")  // true
}
```

demo/main.stet goes further, and edits the middle out of a recording.

## A bundle's calls

| Call | What it does |
|-|-|
| `declare(name, rate, start)` | Adds a channel, whose sample n is at `start + n / rate`. |
| `push(name, sample)`, `append(name, samples)` | Add a channel's next samples. |
| `channel(name)` | Returns a channel, with its `samples`, its positions `first..end()` and its `timing`. `timing.time_of` and `timing.position_at` convert between positions and times. |
| `is_complete(span)` | Says whether every channel has all of its samples for a span. |
| `slice(span)` | Copies the samples of a span. |
| `slice_by(name, from, to)` | Does the same for one channel's positions `from..to`. `span_of` returns that span. |
| `trim(span)` | Keeps only the samples of a span. |
| `nearest_cut(time)` | Finds the nearest time that's on a sample boundary in every channel, within what they hold. A tie goes to the earlier, and there may be none. |
| `split_at(time)` | Returns the samples before a time, and the rest. Only the second half can go on recording. |
| `take_before(time)` | Removes and returns the first of those halves, while recording goes on. |
| `shift(delay)` | Moves every sample by the same time, as when splicing clips. |
| `join(edit later)` | Moves in the samples of a bundle whose channels have the same names and rates, and start just where these end. Otherwise it fails with `Misaligned`. |
| `mismatches(later)` | Lists the channels that would stop a join, each with its gap, overlap or other reason. |

- A span includes its start and not its end, and a sample belongs to the span in which it was taken.
- Samples keep their positions when they're cut out, so frame 100 is still frame 100 in a slice.
- A closed channel refuses new samples with `CutShort`, and its `is_cut_short` is true. Every channel of the first half from `split_at` or `take_before` is closed, wherever the cut falls. A slice or a trim closes just those whose latest samples it cuts off. To reopen a closed channel, join an open one that lines up, even an empty one.
- `push` and `append` use up their samples even when they're refused. If yours can't be copied, look at `channel(name).is_cut_short` first.
- A join that succeeds leaves `later` with no channels. One that's refused changes neither bundle, so you can mend what it reports and try again. Neither copies a sample.

Slicing takes time in proportion to the slice, and `trim` and `take_before` in proportion to the whole bundle, so use `slice` to divide a long recording into many pieces. `nearest_cut` and `is_complete` take a few microseconds per channel at most, however long the recording is and however many channels it has.

## Completing a piece

Give late samples to the bundle that's still recording, where they get their proper times. Then take the part before the same time again, and join it to the piece, which stays closed. Don't use a `slice` of the live bundle for that, since it may be open, and would reopen the piece.

```stet
// The gps takes a reading each second, and the one for 3 s hasn't arrived.
var piece = live.take_before(Fraction(4))

live.push("gps", late_reading)
var late = live.take_before(Fraction(4))
piece.join(edit late)
Console.print("{piece.is_complete(Span(Fraction(0), Fraction(4)))}")  // true
```

## What's proved

- Declaring adds an empty channel with the timing that you gave. Appending adds your samples to the end of that channel alone. Each is refused just when it should be, with the right kind of failure, and then changes nothing.
- A cut at any time puts every sample in exactly one half, on its own side of the cut, with the position and time that it had. Joining the halves is never refused, and restores the original.
- A slice or a trim has just the held samples of its span, with the positions and times that they had. One bundle's slices of neighboring spans always join, even empty ones, and give the slice of both spans.
- The first half of a cut refuses every new sample, however it's split, sliced or trimmed again. The second half accepts a channel's next sample just when the original would have, at the same position and time.
- After a slice or a trim, a channel is closed exactly when samples that came after it were cut away, or it was closed already. So after any series of splits, slices and trims, a new sample is either refused or gets the time that it would have had in the uncut recording.
- `time_of(n)` is exactly `start + n / rate`, and a shift moves every sample by exactly its delay. `position_at` rounds the exact position as you ask, and answers whenever that's within an Int's range.
- A span is called complete exactly when every channel holds every sample that's due in it. None is due before a channel's declared start, so a span from before the recording began is complete.
- The nearest cut is on a boundary in every channel, and no such cut is nearer. One is found whenever one exists. A boundary is the time of a sample that a channel holds, or of its next one, so a channel that's late or empty limits the cuts.
- A join succeeds exactly when every channel lines up, and then empties the later bundle into the earlier, and moves no sample in time. Otherwise it leaves both bundles as they were, and names just the channels that don't.
- Each reported reason is true, with the two rates or the exact size of the gap or overlap. Shifting the later bundle by that size lines that channel up, though it moves the others too.
- Adding, subtracting, multiplying, dividing and negating fractions is exact, and so is `is_below`.

### Where the proofs stop

They're checked for bundles of Int, and cover calls that return. They don't rule out a panic, and say nothing of time or memory. They rely on the claims of Stet's big integers. Reducing a fraction uses that library's gcd, which isn't proved, so it's checked on every call to leave no remainder. `Fraction(n, 0)` panics, so use `Fraction.of` or `Fraction.parse` for numbers from outside.

### What's only tested

- That fractions are in lowest terms, which their `==` relies on. Their parsing, printing and `to_float`.
- That channels keep their order.
- The messages of failures, and the names and numbers in all but `Misaligned`.
- That a short piece doesn't keep a long recording's memory (test/memory.stet).
- That slicing an hour of 48 kHz sound into its 3,600 seconds takes under half a second (test/slicing_time.stet).
- That `nearest_cut` takes under a second on 2,000 channels of unrelated rates (test/many_channels.stet).

The tests also take generated runs of appends, cuts, trims, shifts and joins in both a bundle and a plain model, at rates such as 30000/1001 and at times beyond 64 bits (tests/mixed_runs.tests). A script streams an hour of video and sound through 3,600 cuts. No test checks the other speeds that are given above.
