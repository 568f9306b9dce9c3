# multirate

A Stet package for recordings whose channels run at different rates, such as pictures, sound and sensor readings. It slices, trims and joins them together, and keeps track of the samples that were lost. Rates and times are exact fractions of any size, so the channels never drift apart.

Add it to your project with `stet add path/to/this/folder media/multirate`.

```stet
import media/multirate { Bundle, Fraction, Span }

type Sample = frame(Int) | sound(i16)

fn main() {
  // Each channel has a rate in samples per second, and the time of its first sample in seconds.
  var recording = Bundle<Sample>.new()
  recording.declare("video", Fraction(30_000, 1001), Fraction(0))
  recording.declare("audio", Fraction(48_000), Fraction(-1, 100))
  for number in 0..60 { recording.push("video", :frame(number)) }
  recording.append("audio", List.filled(96_000, Sample.sound(0)))

  // A slice only has the samples that are here, so check that they all are.
  frames = recording.span_of("video", 10, 20)
  if recording.is_complete(frames) {
    Console.print("{recording.slice(frames).channel("audio").samples.size}")  // 16016
  }

  Console.print("{recording.is_complete(Span(Fraction(0), Fraction(2)))}")  // false

  cut = recording.nearest_cut(Fraction(1)) else return
  Console.print("{cut}")  // 1001/1000

  var (before, after) = recording.split_at(cut)
  before.join(edit after)
  Console.print("{before == recording}")  // true
}
```

demo/main.stet goes further, and edits the middle out of a recording.

## A bundle's calls

| Call | What it does |
|-|-|
| `declare(name, rate, start)` | Adds a channel, whose sample n is at `start + n / rate`. |
| `push(name, sample)`, `append(name, samples)` | Add a channel's next samples. |
| `mark_lost(name, count)` | Says that a channel's next samples were lost. |
| `fill(name, position, edit samples)` | Moves late samples into positions that were lost. |
| `repair(name, edit late)` | Does the same for any number of late samples, each with its position, in any order. |
| `channel(name)` | Returns a channel, with its held `samples`, its positions `first..end()` and its `timing`. `timing.time_of` and `timing.position_at` convert between positions and times. `get(position)` reads a sample, `held()` goes through them all with their positions, and `holes()` lists the lost ones. |
| `is_complete(span)` | Says whether every channel has all of its samples for a span. |
| `missing(span)` | Lists the runs of samples that each channel lacks for a span. |
| `slice(span)` | Copies the samples of a span. |
| `slice_by(name, from, to)` | Does the same for one channel's positions `from..to`. `span_of` returns that span. |
| `trim(span)` | Keeps only the samples of a span. |
| `nearest_cut(time)` | Finds the nearest time that's on a sample boundary in every channel, among their held and lost positions. A tie goes to the earlier, and there may be none. |
| `split_at(time)` | Returns the samples before a time, and the rest. Only the second half can go on recording. |
| `take_before(time)` | Removes and returns the first of those halves, while recording goes on. |
| `take_before_each(times)` | Returns the pieces that `take_before` would give for each time in turn, and keeps the last part. Equal times give an empty piece. Times that run backward fail with `BackwardSpan`, and nothing changes. |
| `complete_pieces(edit pieces)` | Moves into such pieces the samples and losses that arrived after they were taken. |
| `complete_piece(edit piece, span)` | Does that for one piece, but only with what's still in the live bundle. |
| `shift(delay)` | Moves every sample by the same time, as when splicing clips. |
| `renumber()` | Numbers each channel's positions from 0, and moves nothing in time. |
| `join(edit later)` | Moves in the samples of a bundle whose channels have the same names and rates, and start just where these end. Otherwise it fails with `Misaligned`. |
| `join_across_gap(edit later)` | Does the same, but also accepts a channel whose gap is a whole number of its sample periods, and marks those as lost. |
| `mismatches(later)` | Lists the channels that would stop a plain join, each with its gap, overlap or other reason. |

- A span includes its start and not its end, and a sample belongs to the span in which it was taken.
- Samples keep their positions when they're cut out, so frame 100 is still frame 100 in a slice, until you renumber it.
- A closed channel refuses new samples and losses with `CutShort`, and its `is_cut_short` is true. Every channel of the first half from `split_at` or `take_before` is closed, wherever the cut falls. A slice or a trim closes just those whose latest positions it cuts off, held or lost. To reopen a closed channel, join an open one that lines up, even an empty one.
- `push` and `append` use up their samples even when they're refused. If yours can't be copied, look at the channel's `is_cut_short` and `room()` first.
- A join that succeeds leaves each of `later`'s channels empty and closed, at the position where it began. They keep their timings and declared starts, so what was moved out counts as missing. A join that's refused changes neither bundle, so you can mend what it reports and try again. Neither copies a sample.

Slicing takes time in proportion to the slice, and `trim`, `split_at` and `take_before` in proportion to the whole bundle. So **divide a long recording by `take_before_each`,** which pays that only once, and copies no sample.

A join takes time in proportion to the later bundle, on average, so **join pieces from first to last,** each onto the end of the same bundle. For an hour of 48 kHz sound in 3,600 pieces, that takes under a second, and last to first takes minutes.

`nearest_cut` and `is_complete` take a few microseconds per channel at most, however long the recording is and however many channels it has.

## Dropouts

A lost sample takes up its position and its time, and has no value. A hole is a longest run of them.

```stet
var recording = Bundle<Int>.new()
recording.declare("gps", Fraction(1), Fraction(0))
recording.append("gps", [100, 101])
recording.mark_lost("gps", 2)
recording.push("gps", 104)

gps = recording.channel("gps")
for hole in gps.holes() { Console.print("{hole}") }  // 2..4
for held in gps.held() { Console.print("{held.position}: {held.sample}") }  // 0: 100, 1: 101, 4: 104

span = Span(Fraction(0), Fraction(5))
for name, entries in recording.missing(span) {
  for entry in entries { Console.print("{name} lacks {entry}") }  // gps lacks 2 s to 4 s
}

var late: List<Int> = [102, 103]
recording.fill("gps", 2, edit late)
Console.print("{recording.is_complete(span)}")  // true
```

- `samples` has only the held samples, so after a hole, a sample's position isn't `first` plus its index. Use `held()` or `get`.
- `missing` has an entry for each longest run of samples that are due in the span and were lost, were cut away or haven't arrived. It goes from the run's first time to the time of the position after its last. A channel that lacks nothing is left out.
- A fill that succeeds empties your list. If any of its positions isn't lost, it fails with `NotLost`, which names the first, and you keep your samples. A closed channel can be filled, and stays closed.
- Cuts, shifts and joins treat a lost position as they treat a sample.
- A hole costs the same however long it is. Slicing, reading and asking about a span find their holes by binary search.

A fill takes time in proportion to what follows it, so **use `repair` to fill many holes in a long recording.** It gives what filling them one by one gives, for the cost of sorting them and one pass over what follows the earliest.

```stet
var late: List<LateSample<Int>> = [
  LateSample { position: 3, sample: 103 },
  LateSample { position: 2, sample: 102 },
]

recording.repair("gps", edit late)
```

If any position isn't lost or is given twice, it names the lowest, by `NotLost` or `DuplicatePosition`, and changes neither the bundle nor your list.

**The largest position is 2^63 - 2,** or 9,223,372,036,854,775,806, and a channel's `room()` says how many more it can take. A call that would pass it is refused, and changes nothing. `mark_lost` fails with `PastLargestPosition`. The older calls keep their types of failure, so `push` and `append` fail with `CutShort`, and a join fails with `Misaligned`, which gives that channel's gap, or a gap of 0 if it lines up.

## Numbering a clip from 0

For tools that count from 0, `renumber` makes each channel's first position 0, whether it's held or lost. In a channel with no positions, the next one becomes 0.

```stet
var recording = Bundle<Int>.new()
recording.declare("gps", Fraction(1), Fraction(1, 2))
recording.append("gps", [100, 101, 102, 103])

var clip = recording.slice(Span(Fraction(2), Fraction(4)))
clip.renumber()

gps = clip.channel("gps")
for held in gps.held() { Console.print("{held.position}: {held.sample}") }  // 0: 102, 1: 103
Console.print("{gps.timing.time_of(0)}")  // 5/2
```

- Only the numbers change. Every sample and hole keeps its time, so use `shift` as well if you want the clip at 0 s. An open channel stays open, and a closed one stays closed.
- Every call that takes or gives a position then uses the new numbers, and `timing.start` is the time of the new position 0. Later cuts keep those numbers, and a join numbers on from the earlier bundle.
- Samples that were cut away still count as missing, back to the declared start. So the clip above isn't complete from 0 s to 4 s, just as it wasn't before.
- It's never refused, copies no sample, and takes no longer for a long clip than for a short one.

## Finding a late sample's hole

**A position alone doesn't say which bundle a sample belongs to.** Once a bundle has been renumbered, or joined to one that counts from elsewhere, two bundles can have the same position at different times. `fill` goes only by position, so it would accept a sample in the wrong hole. Choose the bundle and the position by the sample's time.

```stet
// Fills the position that's at exactly this time, if the bundle has it.
fn offer(edit bundle: Bundle<Int>, name: Str, time: Fraction, edit late: List<Int>) {
  channel = bundle.channel(name)
  position = channel.timing.position_at(time, :floor) else return
  if channel.timing.time_of(position) == time and channel.first <= position < channel.end() {
    bundle.fill(name, position, edit late)
  }
}

var live = Bundle<Int>.new()
live.declare("gps", Fraction(1), Fraction(0))
live.mark_lost("gps", 8)
var piece = live.take_before(Fraction(4))
live.renumber()  // Position 2 is now at 2 s in the piece, and at 6 s in the live bundle.

var late: List<Int> = [102]
offer(edit live, "gps", Fraction(2), edit late)
offer(edit piece, "gps", Fraction(2), edit late)
Console.print("{piece.channel("gps").samples} {live.channel("gps").samples}")  // [102] []
```

- If no bundle has that time, the sample is still in your list.
- If you only know the device's number for a sample, its time is `Timing(rate, start).time_of(number)`, with the rate and start that you declared. For a bundle that you've shifted, add the delay.

## Completing pieces

A sample that was marked as lost goes into its hole, as above. Give other late samples and losses to the bundle that's still recording, where they get their proper times. A cut takes everything before its time, so they may go on into a later piece. Keep each piece with its span, and call `complete_pieces` with **all that are waiting, oldest first.** The pieces and the live bundle end up just as if all that has arrived had come before the cuts.

```stet
var live = Bundle<Int>.new(), waiting = List<Piece<Int>>()
live.declare("gps", Fraction(1), Fraction(0))

live.append("gps", [100, 101, 102])
waiting.push(Piece { bundle: live.take_before(Fraction(4)), span: Span(Fraction(0), Fraction(4)) })
live.append("gps", [103, 104, 105, 106])
waiting.push(Piece { bundle: live.take_before(Fraction(8)), span: Span(Fraction(4), Fraction(8)) })

live.complete_pieces(edit waiting)
while waiting.first()?.can_hand_on() == true {
  done = waiting.remove(0)
  Console.print("{done.bundle.channel("gps").samples}")  // [100, 101, 102, 103]
}
```

- A piece's span runs from the cut before it to its own. Begin the very first one no later than your earliest channel starts. A cut that's earlier than a previous one counts as being at that one's time.
- Repeat this as more arrives, in any order with your cuts. The pieces stay closed.
- A piece can be complete while a slow channel still lags behind it, if none of that channel's samples is due in it. Its empty channel then stays where recording had got to, so complete it once more before you join it to its neighbors. `can_hand_on` waits for that.
- The call only knows the cuts that you give it. If you leave out the newest piece, and the others need nothing from it, it's accepted, and that piece's late samples stay in the live bundle for the next call.
- Samples are matched by time, so any of the bundles may have been renumbered. None is copied.
- It takes a few microseconds for each channel of each piece, and one pass over the samples of each channel that has something to give. An hour of sound that arrives at once for 3,600 pieces takes under a second.

A refusal changes nothing. `OutOfOrder` names the first piece whose span begins before the previous one ends. `CantComplete` names each channel that's at fault, with an `Obstacle`:

| Obstacle | What's wrong |
|-|-|
| `:misaligned(index, mismatch)` | That piece doesn't line up with the live bundle, for the reason that joining the two would give. |
| `:wrong_span(index)` | That piece goes past the end of its span. |
| `:gap(time)` | A piece needs the position at that time. It has arrived, but you left out the piece that has it, or cut it away. |
| `:skipped_piece(time)` | One of the bundles has the position at that time, and you left out the piece that it belongs to. To give up on it, drop it by `take_before`. |
| `:overlap(time)` | Two pieces have the position at that time, or the pieces aren't in the order in which they were taken. |

### Handing a piece on

**You can hand a piece on, and leave it out from then on, just when `piece.can_hand_on()` is true.** That's when every one of its channels has reached the end of its span, and has no sample or loss from outside the span. No later completion would give it anything, or take anything from it. You can ask at any time, and needn't hand on the oldest first.

- Being complete isn't enough, since a complete piece may still have an earlier piece's late sample.
- It isn't needed either, since a lost position counts as reached. Keep a piece that has a hole only if you hope to fill it.
- A channel that has stopped keeps every later piece waiting, until you mark its samples as lost. When the recording is over, complete the pieces once more, and then none has anything of another's.

### Completing one piece

`live.complete_piece(edit piece, span)` moves into one piece what the live bundle has for it. It can't reach a late sample that another cut has taken, so it's only sure to do the whole job if you call it for each waiting piece, oldest first, between every arrival and the next cut.

- A refusal changes neither bundle. `Misaligned` names each channel that doesn't line up, with the reason that joining the live bundle to the piece would give. `WrongSpan` names one that goes past the span's end. `SkippedPiece` names one for which the live bundle still has samples or losses from before the span. To give up on those, drop them by `take_before`.
- Each channel that has something to give takes time in proportion to all that the live bundle has of it, as in `take_before`. That adds up to minutes if an hour of sound arrives at once for 3,600 pieces. For such a backlog, use `complete_pieces`, or divide the live bundle at the same cuts by `take_before_each`, and call `complete_piece` on each part, with its piece.

## What's proved

**Recording**
- Declaring adds an empty channel with the timing that you gave. It's refused just when the name is taken or the rate isn't above 0.
- Pushing, appending and marking a loss add just your samples or lost positions to the end of that one channel. They're refused just when the channel is unknown, is closed or would pass the largest position, or the count is negative.
- Filling puts your samples at just the positions that you gave. It's refused just when the channel is unknown, or one of those positions isn't lost. Then it names the first such position, and leaves you your samples.
- Repairing puts each sample at its position, and changes nothing else. It's refused just when the channel is unknown, or a position isn't lost or is given twice. Then it names the lowest such position, and leaves your list as it was.
- When one of those calls is refused, it gives the right kind of failure, and leaves the bundle as it was. A refused push or append still uses up its samples.
- Marking, filling and joining across a gap never move, replace or drop a held sample. No channel passes the largest position.

**Reading**
- `time_of(n)` is exactly `start + n / rate`. `position_at` rounds the exact position as you ask, and answers whenever that's within an Int's range.
- A lost position gives no sample. `holes` lists exactly the longest runs of lost positions, in order. Each step of `held` gives the next held sample with its position.
- A span is called complete exactly when every channel holds every sample that's due in it. None is due before a channel's declared start, so a span that ends before every channel starts is complete. A join keeps the earlier bundle's declared start, so what the later one lacked before that time stops counting.
- `missing` covers exactly the samples that are due and not held, in longest runs, earliest first. It's empty just when the span is complete.
- How losses were marked or filled makes no difference to `==`. Two channels are equal if they have the same timing, declared start, positions, samples and losses, and are both open or both closed.

**Cutting**
- A cut at any time puts every sample and lost position in exactly one half, on its own side of the cut, with the position and time that it had. Joining the halves is never refused, and restores the original.
- Until a join reopens it, the first half refuses every push, append and new loss, however it's split, sliced or trimmed again. The second half accepts a channel's next sample just when the original would have, at the same position and time.
- Dividing gives each part just the samples and lost positions between its two cuts, with the positions and times that they had, and closes all but the last. It's refused just when the times run backward, and then changes nothing.
- A slice or a trim has just the held samples and lost positions of its span, with the positions and times that they had. One bundle's slices of neighboring spans always join, even empty ones, and give the slice of both spans.
- A slice or a trim closes a channel exactly when it cuts off the channel's end, and never reopens one.
- After any series of splits, slices and trims, a piece's next sample is either refused or gets the time that it would have had in the uncut recording. But a slice is a copy, and the live bundle doesn't count what you push to it, so push only to the live bundle.
- The nearest cut is on a boundary in every channel, and no such cut is nearer. One is found whenever one exists. A boundary is the time of a sample that a channel holds or has lost, or of its next one, so a channel that's late or empty limits the cuts.

**Completing pieces**
- After any series of appends, losses, cuts, completions and handing on, `complete_pieces` with all the waiting pieces is never refused, and leaves them and the live bundle as cutting afterward would have. That's for spans as described above. The proof leaves out a series that also renumbers, fills holes or completes only some of the pieces.
- `can_hand_on` is true just when every channel has reached the span's end and has nothing from outside it. In such a series, a piece that's handed on is then just what cutting afterward would give, whatever arrives later, so it has nothing of another's.
- Whatever pieces it accepts, renumbered or not, it drops no sample or loss, adds none, repeats none and moves none in time. Each bundle keeps its numbering, and the pieces end up closed.
- It's refused just when the spans are out of order or a channel has an obstacle. `CantComplete` names just the channels that have one, and no refusal changes any bundle.

**Completing one piece**
- It moves just the live bundle's samples and losses from before the span's end, and drops none, repeats none and moves none in time. The piece ends up closed.
- It's refused just when a channel doesn't line up or would pass the largest position, the piece goes past the span's end, or the live bundle has something from before its start. Then it names a channel that's at fault, and neither bundle changes.
- If the pieces were all cut from the recording as it was at one moment, and all that has arrived since is still in the live bundle, then completing each in order is never refused, and gives what cutting afterward would have.

**Shifting and renumbering**
- A shift moves every sample by exactly its delay.
- After renumbering, every channel begins at position 0, and has just the samples and holes that it had, in order and at the same times. It stays open or closed, and the same spans are complete.
- Renumbering leaves a channel that already begins at 0 as it is, so doing it again changes nothing. A second half that was renumbered still joins the first, and restores the original.

**Joining**
- A join succeeds exactly when every channel lines up and wouldn't pass the largest position. It then empties the later bundle into the earlier, and moves no sample in time. The same goes for a join across a gap, where a channel may line up after a whole number of lost positions.
- After either join, the later bundle's channels are empty and closed, where they began, with their timings and declared starts. It isn't complete for any span that it wasn't complete for.
- A refused join leaves both bundles as they were, and names just the channels that stop it. Each reason is true, with the two rates or the exact size of the gap or overlap. A gap of 0 is only reported for a channel that would pass the largest position.
- Shifting the later bundle back by a channel's gap, or forward by its overlap, lines that channel up, though it moves the others too.

**Fractions**
- Adding, subtracting, multiplying, dividing and negating are exact, and so is `is_below`.

### Where the proofs stop

The proofs cover calls that return. They don't rule out a panic, and say nothing of time or memory. For example, `Fraction(n, 0)` panics, so use `Fraction.of` or `Fraction.parse` for numbers from outside.

They're checked for the types of sample that this project uses, such as Int and u8. Your own type runs the same code, which never looks inside a sample.

They rely on the claims of Stet's big integers. Reducing a fraction uses that library's gcd, which isn't proved, so it's checked on every call to leave no remainder.

### What's only tested

- That fractions are in lowest terms, which their `==` relies on. Their parsing, printing and `to_float`.
- That channels keep their order, in a bundle and in what's missing.
- The messages of failures, and the names and numbers in them, apart from `Misaligned`'s report, the position in `NotLost` or `DuplicatePosition`, and the channel in `WrongSpan` or `SkippedPiece`.
- Which `Obstacle` is given for a channel, and the index in `OutOfOrder`.
- That `complete_pieces` is still accepted, with the same samples at the same times, after renumbering or after completing only some of the pieces (tests/completing_all_any_order.tests). Also that `can_hand_on` is false only for a piece that still has something to get or give.
- That `complete_piece` is still accepted, with the same result, when you leave out complete pieces or divide a backlog first. Also that it's accepted after renumbering.
- The way above to find a late sample's hole by its time.
- That neither a short piece nor a bundle that a join emptied keeps a long recording's memory (test/memory.stet).
- That slicing an hour of 48 kHz sound into its 3,600 seconds takes under half a second (test/slicing_time.stet).
- That slicing also takes under half a second when the hour has 360,000 holes. Reading it, asking about short spans, and marking a hole of 10^15 samples and filling one of them each take under half a second for 3,600 rounds (test/many_holes.stet).
- That repairing those holes takes under 10 s, in any order (test/repairing_time.stet), and so does dividing the hour into 3,600 or 90,000 parts (test/dividing_time.stet).
- That completing the hour's 3,600 pieces takes under 10 s, wherever their late samples are (test/completing_all_time.stet).
- That renumbering that hour takes under 100 microseconds, at the best of ten tries (test/renumbering_time.stet).
- That `nearest_cut` takes under a second on 2,000 channels of unrelated rates (test/many_channels.stet).

The tests also take generated runs of appends, losses, fills, cuts, trims, shifts, renumberings, completions and both joins in both a bundle and a plain model, at rates such as 30000/1001 and at times beyond 64 bits (tests/mixed_runs.tests). A script streams an hour of video and sound through 3,600 cuts. No test checks the other speeds that are given above.
