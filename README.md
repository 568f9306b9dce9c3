# multirate

This Stet package holds a recording whose channels run at different rates, such as pictures, sound and sensor readings. It slices, trims and joins all the channels together, and keeps track of the samples that were lost or are late. Rates and times are exact fractions, so the channels never drift apart.

Add it to your project with `stet add path/to/this/folder media/multirate`.

## Recording, cutting and joining

A recording is a `Bundle` of named channels. You declare each channel's rate and the time of its first sample, and then append samples as they come. Sample n has position n, and its time is exactly `start + n / rate`.

```stet
import media/multirate { Bundle, Fraction, Span }

type Sample = frame(Int) | sound(i16)

fn main() {
  // Rates are in samples per second, and times are in seconds.
  var recording = Bundle<Sample>.new()
  recording.declare("video", Fraction(30_000, 1001), Fraction(0))
  recording.declare("audio", Fraction(48_000), Fraction(-1, 100))
  for number in 0..60 { recording.push("video", :frame(number)) }
  recording.append("audio", List.filled(96_000, Sample.sound(0)))

  // A slice only has the samples that are here, so check that they all are.
  frames = recording.span_of("video", 10, 20)
  if recording.is_complete(frames) {
    Console.print("{recording.slice(frames).channel("audio").samples.size}")  // 16016
  }

  // The sound stops just short of 2 s.
  Console.print("{recording.is_complete(Span(Fraction(0), Fraction(2)))}")  // false

  // This cut is on a sample boundary in both channels.
  cut = recording.nearest_cut(Fraction(1)) else return
  Console.print("{cut}")  // 1001/1000

  var (before, after) = recording.split_at(cut)
  before.join(edit after)
  Console.print("{before == recording}")  // true
}
```

A span includes its start and not its end. Samples keep their positions when they're cut out, so frame 100 is still frame 100 in a slice. demo/main.stet goes further, and edits the middle out of a recording.

| Call | What it does |
|-|-|
| `declare(name, rate, start)` | Adds a channel. |
| `push(name, sample)`, `append(name, samples)` | Add a channel's next samples. |
| `channel(name)` | Returns a channel, with its `samples` and its positions `first..end()`. Its `timing` converts between positions and times. |
| `is_complete(span)`, `missing(span)` | Say whether every channel has all of its samples for a span, and list the runs that each lacks. |
| `slice(span)`, `trim(span)` | Copy the samples of a span, or keep only those. |
| `slice_by(name, from, to)` | Slices by one channel's positions. `span_of` returns that span. |
| `nearest_cut(time)` | Finds the nearest time that's on a sample boundary in every channel, if there is one. A tie goes to the earlier. |
| `split_at(time)` | Returns the samples before a time, and the rest. |
| `take_before(time)`, `take_before_each(times)` | Remove and return the first half at one time, or at each in turn, while recording goes on. |
| `shift(delay)` | Moves every sample by the same time, as when splicing clips. |
| `join(edit later)` | Moves in a bundle whose channels have the same names and rates, and start just where these end. Otherwise it fails with `Misaligned`. |
| `mismatches(later)` | Lists the channels that would stop that join, each with its gap, overlap or other reason. |

## Limits and warnings

- **A cut can close a channel,** which then refuses new samples and losses with `CutShort`. Every channel of a first half is closed. A slice or a trim closes those whose latest positions it cuts off. To reopen one, join an open one that lines up, even an empty one.
- **Push only to the bundle that's still recording.** A slice is a copy, so the original doesn't count what you push to it.
- **A refused `push` or `append` uses up its samples.** If yours can't be copied, look at the channel's `is_cut_short` and `room()` first. Any other refusal changes nothing, so you can mend what it reports and try again.
- **A join empties the later bundle.** Its channels are left closed where they began, and what was moved out counts as missing.
- **No sample is due before a channel's declared start,** so a span that ends before every channel starts is complete. A join keeps the earlier bundle's declared start, so what the later one lacked before then stops counting.
- **A channel that starts late, lags or is empty limits `nearest_cut`.** A boundary is the time of a sample that a channel holds or has lost, or of its next one.
- **The largest position is 2^63 - 2,** and a channel's `room()` says how many more it can take. Beyond it, `push` and `append` fail with `CutShort`, and `mark_lost` with `PastLargestPosition`. A join reports that channel's gap, or a gap of 0 if it lines up.
- **`Fraction(n, 0)` panics,** so use `Fraction.of` or `Fraction.parse` for numbers from outside.
- **Some calls are slow in a loop** over a long recording. [Speed](#speed) says what to use instead.

NOTES.md has the rules for rarer cases.

## Lost samples

Mark a sample as lost so that the ones after it get their true times. It keeps its position and has no value, and a run of them is a hole. If it turns up later, `fill` or `repair` moves it in, even if the channel is closed.

```stet
import media/multirate { Bundle, Fraction, LateSample, Span }

fn main() {
  var recording = Bundle<Int>.new()
  recording.declare("gps", Fraction(1), Fraction(0))
  recording.push("gps", 100)
  recording.mark_lost("gps", 3)
  recording.push("gps", 104)

  span = Span(Fraction(0), Fraction(5))
  for hole in recording.channel("gps").holes() { Console.print("{hole}") }  // 1..4
  for entry in recording.missing(span)["gps"] { Console.print("{entry}") }  // 1 s to 4 s

  // `fill` takes neighboring samples, from one position on.
  var found: List<Int> = [102]
  recording.fill("gps", 2, edit found)

  // `repair` takes samples for any number of holes, in any order.
  var late: List<LateSample<Int>> = [
    LateSample { position: 3, sample: 103 },
    LateSample { position: 1, sample: 101 },
  ]

  recording.repair("gps", edit late)
  Console.print("{recording.is_complete(span)}")  // true
}
```

- **After a hole, a sample's position isn't `first` plus its index,** since `samples` has only those that are held. Use `get(position)`, or `held()`, which gives each sample with its position.
- Both calls empty your list when they succeed. If a position isn't lost or is given twice, they fail with `NotLost` or `DuplicatePosition` for the lowest, and you keep your samples.
- `join_across_gap` is a join that also accepts a gap of whole sample periods, and marks it as lost.

## Cutting a live recording into pieces

When you take a piece from a live bundle, a slow channel may not have delivered all of its samples for it. Give those to the live bundle as usual, and keep each piece with its span. Then call `complete_pieces` with **all that are waiting, oldest first,** as often as you like. Every bundle ends up as if the samples had come before the cuts.

```stet
import media/multirate { Bundle, Fraction, Piece, Span }

fn take_piece(edit live: Bundle<Int>, from: Int, to: Int) -> Piece<Int> {
  Piece { bundle: live.take_before(Fraction(to)), span: Span(Fraction(from), Fraction(to)) }
}

fn main() {
  var live = Bundle<Int>.new(), waiting = List<Piece<Int>>()
  live.declare("gps", Fraction(1), Fraction(0))

  live.append("gps", [100, 101, 102])
  waiting.push(take_piece(edit live, 0, 4))
  live.append("gps", [103, 104, 105, 106])
  waiting.push(take_piece(edit live, 4, 8))

  live.complete_pieces(edit waiting)
  while waiting.first()?.can_hand_on() == true {
    done = waiting.remove(0)
    Console.print("{done.bundle.channel("gps").samples}")  // [100, 101, 102, 103]
  }
}
```

- A piece's span runs from the cut before it to its own. Begin the very first one no later than your earliest channel starts.
- **Hand a piece on only when `can_hand_on()` is true,** which is when every channel has reached the span's end and has nothing from outside it. Being complete isn't enough, since a complete piece may have another's late sample, or a lagging channel that wouldn't join its neighbors yet.
- A piece with a hole can be handed on, so keep it only if you hope to fill the hole.
- **A channel that has stopped keeps every later piece waiting,** until you mark its samples as lost. When the recording is over, complete the pieces once more, and then none has anything of another's.

The call fails with `OutOfOrder` if a span begins before the previous one ends. Otherwise `CantComplete` names each channel that has an `Obstacle`:

| Obstacle | What's wrong |
|-|-|
| `:misaligned(index, mismatch)` | That piece doesn't line up with the live bundle. |
| `:wrong_span(index)` | That piece goes past the end of its span. |
| `:gap(time)` | A piece needs that position, but you left out the piece that has it, or cut it away. |
| `:skipped_piece(time)` | You left out the piece that this position belongs to. To give up on it, drop it by `take_before`. |
| `:overlap(time)` | Two pieces have that position, or they aren't in the order in which they were taken. |

`complete_piece(edit piece, span)` gives a single piece what the live bundle has for it. It fails with `Misaligned` if they don't line up, `WrongSpan` if the piece goes past the span's end, or `SkippedPiece` if the live bundle has something from before the span. **It can't reach a sample that another cut has taken.** So it's only sure to do the whole job if you call it for each waiting piece, oldest first, between every arrival and the next cut.

## Numbering a clip from 0

For tools that count from 0, `renumber()` makes each channel's first position 0, and every call then uses the new numbers. Nothing moves in time, so use `shift` as well if you want the clip at 0 s. Samples that were cut away still count as missing.

**Two bundles can have the same position at different times,** once one has been renumbered or joined to one that counts from elsewhere. Joining and completing go by time, but `fill` and `repair` would accept a sample in the wrong hole. So choose the bundle and the position by the sample's time.

```stet
import media/multirate { Bundle, Fraction }

// Fills the position that's at exactly this time. If there's none, the sample stays in the list.
fn offer(edit bundle: Bundle<Int>, name: Str, time: Fraction, edit late: List<Int>) {
  channel = bundle.channel(name)
  position = channel.timing.position_at(time, :floor) else return
  if channel.timing.time_of(position) == time and channel.first <= position < channel.end() {
    bundle.fill(name, position, edit late)
  }
}

fn main() {
  var live = Bundle<Int>.new()
  live.declare("gps", Fraction(1), Fraction(0))
  live.mark_lost("gps", 8)
  var piece = live.take_before(Fraction(4))
  live.renumber()  // Position 2 is now at 2 s in the piece, and at 6 s in the live bundle.

  var late: List<Int> = [102]
  offer(edit live, "gps", Fraction(2), edit late)
  offer(edit piece, "gps", Fraction(2), edit late)
  Console.print("{piece.channel("gps").samples} {live.channel("gps").samples}")  // [102] []
}
```

If you only know the device's number for a sample, its time is `Timing(rate, start).time_of(number)`, with the rate and start that you declared, plus any shift.

## Speed

Only slicing needs samples that can be copied, and it takes time in proportion to the slice. `nearest_cut`, `is_complete` and `renumber` take a few microseconds for each channel, and a hole costs the same however long it is. These calls can add up to minutes over an hour of sound:

| Call | Its time is in proportion to | For many of them |
|-|-|-|
| `split_at`, `take_before`, `trim` | The whole bundle | Divide it by `take_before_each`. |
| `fill` | All that follows the hole | Use `repair`. |
| `join`, `join_across_gap` | The later bundle, on average | Join from first to last, onto the same bundle. |
| `complete_piece` | All that the live bundle has of each late channel | Use `complete_pieces`. Or divide the live bundle at the same cuts, and complete each piece from its part. |

## What's proved

Stet proves these for every input. Each line ends with the functions whose claims say it, and each heading's files have those functions.

**Recording** (bundle/recording.stet, rules/recording.stet)
- Declaring adds an empty channel with your timing. It's refused just when the name is taken or the rate isn't above 0. (`declare`)
- Pushing, appending and marking a loss add just those positions to the end of that channel. They're refused just when it's unknown, is closed or would pass the largest position, or the count is negative. (`push`, `append`, `mark_lost`)
- Filling and repairing put each sample at its position, and change nothing else. They're refused just when the channel is unknown, or a position isn't lost or is given twice. Then they name the lowest, and leave your list as it was. (`fill`, `repair`)
- When one of those calls is refused, it gives the right kind of failure, and leaves the bundle as it was. (`declare`, `push`, `append`, `mark_lost`, `fill`, `repair`)
- Marking, filling, repairing and joining across a gap never move, replace or drop a held sample. (`make_or_fill_holes`)

**Reading** (timing.stet, channel.stet, held.stet, bundle.stet, rules/reading.stet)
- A position's time is exactly `start + n / rate`. A time's position is rounded as you ask, and is given whenever an Int can hold it. (`time_of`, `position_at`)
- No channel passes the largest position. (the type `Channel`)
- A lost position gives no sample, and the holes are exactly the longest runs of those, in order. Each step of `held` gives the next held sample with its position. (`get`, `holes`, `next`)
- A span is called complete exactly when every channel holds every sample that's due in it. What's missing is exactly the others, in longest runs, earliest first. (`is_complete`, `missing`, `a_lost_sample_is_never_held`, `ask_about_a_loss`)
- How losses were marked or filled makes no difference to `==`. (`channels_that_read_alike_are_equal`)

**Cutting** (bundle/cutting.stet, rules/cutting.stet)
- A cut puts every sample and loss in exactly one half, on its own side, with the position and time that it had. Joining the halves always restores the original. (`split_at`, `take_before`, `split_and_rejoin`)
- The second half accepts a channel's next sample just when the original would have. After any series of splits, slices and trims, a next sample is refused or gets its time in the uncut recording, and anything that was cut from a first half refuses it. (`split_and_push`, `cut_and_push`)
- Dividing gives each part just what's between its two cuts, and closes all but the last. It's refused just when the times run backward, and then changes nothing. (`take_before_each`, `the_same_parts_are_equal`)
- A slice or a trim has just the samples and losses of its span, with their positions and times. It closes a channel exactly when it cuts off its end, and never reopens one. One bundle's slices of neighboring spans always join into the slice of both. (`slice`, `slice_by`, `trim`, `slice_and_rejoin`)
- The nearest cut is on a boundary in every channel, no such cut is nearer, and one is found whenever one exists. (`nearest_cut`)

**Joining** (bundle/joining.stet, rules/joining.stet)
- A join succeeds exactly when every channel lines up and has room, after a whole number of lost positions if it's across a gap. It moves no sample in time. (`join`, `join_across_gap`, `joining_moves_no_sample`)
- It leaves the later bundle empty and closed, and complete for no span that it wasn't complete for. (`join`, `join_across_gap`, `join_and_ask`)
- A refused join changes neither bundle, and names just the channels that stop it, each with its true reason and exact size. (`join`, `join_across_gap`, `mismatches`, `try_to_join`)
- Shifting the later bundle by a channel's gap or overlap lines that channel up, though it moves the others too. (`shift_as_reported`)

**Shifting and renumbering** (bundle.stet, rules/renumbering.stet)
- A shift moves every sample by exactly its delay. (`shift`)
- After renumbering, every channel begins at 0, stays open or closed, and has the same samples and holes at the same times. Doing it again changes nothing. (`renumber`, `renumber_twice`)
- The same spans are complete, and a renumbered second half still rejoins the first. (`renumber_and_ask`, `renumber_and_rejoin`)

**Completing all the pieces** (completing_all/bundle.stet, rules/completing_all.stet)
- After any series of appends, losses, cuts, completions and handing on, with spans as described above, completing all the waiting pieces is never refused. Every bundle is then as cutting afterward would have left it, and so is each piece that was handed on. The proof leaves out a series that also renumbers, fills holes or completes only some pieces. (`record_in_any_order`)
- Whatever pieces it accepts, it drops no sample or loss, adds none, repeats none and moves none in time. (`complete_pieces`, and `completing_all_drops_nothing` with the three after it)
- It's refused just when the spans are out of order or a channel has an obstacle. Then it changes nothing, and `CantComplete` names just those channels. (`complete_pieces`)
- A piece can be handed on just when every channel has reached the span's end and has nothing from outside it. (`can_hand_on`)

**Completing one piece** (completing_one/bundle.stet, rules/completing_one.stet)
- It moves just what the live bundle has from before the span's end, and drops nothing, repeats nothing and moves nothing in time. (`complete_piece`, `completing_one_moves_no_sample`)
- It's refused just when a channel doesn't line up or has no room, the piece goes past the span's end, or the live bundle has something from before its start. Then it changes nothing, and names a channel that's at fault. (`complete_piece`)
- If the pieces were all cut at one moment, and all that has arrived since is still in the live bundle, completing each in order is never refused, and gives what cutting afterward would have. (`complete_one_by_one`)

**Fractions** (fraction.stet)
- Their arithmetic and comparison are exact. (`add`, `sub`, `mul`, `div`, `neg`, `is_below`)

The proofs cover calls that return, so they don't rule out a panic, and they say nothing of time or memory. They're checked for the types of sample that this project uses, and your own type runs the same code. They rely on the claims of Stet's big integers. That library's gcd isn't proved, so it's checked on every call to leave no remainder.

## What's only tested

- Fractions are in lowest terms, which their `==` relies on, and they parse, print and convert to floats correctly.
- Channels keep their order, in a bundle and in a report.
- Failures have the right messages and details, beyond those that are named above. That includes which `Obstacle` a channel is given.
- `complete_pieces` is still accepted, with the same samples at the same times, after renumbering or after completing only some of the pieces. So is `complete_piece` after renumbering, after leaving out complete pieces, or on a divided backlog.
- `can_hand_on` is false only for a piece that still has something to get or give.
- The `offer` function above finds a late sample's own hole.
- Generated runs of all the calls agree with a slow, plain model, at rates such as 30000/1001 and at times beyond 64 bits (tests/mixed_runs.tests).
- An hour of video and sound goes through 3,600 cuts and rejoins with no drift. Neither a short piece nor an emptied bundle keeps a long recording's memory.

The scripts in test/ also check these times, all but the last on an hour of 48 kHz sound. No test checks the other speeds that are given above.

| Job | Limit |
|-|-|
| Slicing it into its seconds, even with 360,000 holes | 0.5 s |
| 3,600 rounds of reading it, asking about a short span, or marking and filling a vast hole | 0.5 s |
| Repairing those holes, dividing it into 90,000 parts, or completing its 3,600 pieces together | 10 s |
| Renumbering it, at the best of ten tries | 100 µs |
| Finding the nearest cut among 2,000 channels of unrelated rates | 1 s |
