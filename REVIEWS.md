# Reviews

## 2027-01-09, after renumbering (468d311)

One bug, which is a refusal. I saw no lost sample, no panic and no other wrong answer.

### Bug: README.md's way to complete a piece is refused once a second piece has been taken

**Input.** This is a recorder that cuts every 4 s, and whose gps falls behind. It follows "Completing a piece".

```stet
var live = Bundle<Int>.new()
live.declare("video", Fraction(25), Fraction(0))
live.declare("gps", Fraction(1), Fraction(0))
live.append("video", List.filled_by(250, i => i))
live.append("gps", [0, 1, 2])

var first = live.take_before(Fraction(4))
var second = live.take_before(Fraction(8))
live.append("gps", [3, 4, 5, 6, 7, 8, 9])

var late = live.take_before(Fraction(4))
first.join(edit late)
var later = live.take_before(Fraction(8))
second.join(edit later)
```

**The right answer.** Following README.md should leave `first` complete from 0 s to 4 s, and `second` from 4 s to 8 s. Every sample has arrived, and README.md says to "take the part before the same time again, and join it to the piece", with no word that it has to be the only piece that's waiting.

**What it did.** Each join fails with `Misaligned`. The first says "video would have a gap of 4 s", though video was never late, and the second says "gps would have a gap of 1 s". Neither piece is complete, and readings 3..8 have left `live`, so a caller that drops `late` and `later` on the failure loses them. Joining all five bundles in order does restore the recording.

`join_across_gap` in place of `join` is accepted, and spoils the pieces. `first` marks frames 100..200 as lost, which `second` holds, and `second` marks reading 3 as lost, which `first` holds. The two then refuse to join: "video would overlap by 4 s; gps would overlap by 1 s".

### For the owner to decide

README.md or NOTES.md allows each of these, and a ticket settled most of them. I tried them, and they could still hurt a user.

1. **A slice of a live bundle can take a late sample, and nothing warns.** With readings 0..3 at 1 a second, slice 0 s to 4 s, push reading 3 to the slice, and push reading 4 to the live bundle. Both are accepted, and reading 4 is at 3 s, so every later one is a second early. A piece from `take_before` refuses this. Should a slice?
2. **A join can make a span complete without adding its samples.** A channel declared at 0 s lost readings 0..10, and that part was taken away, so 0 s to 11 s isn't complete. Join it to an empty bundle that was declared at 10 s, and the span is complete.
3. **Filling many holes in a long recording is slow.** In an hour of 48 kHz sound, filling 3,600 one-sample holes took 22 s, in either order. With 360,000 holes, each early fill took 14 ms, which suggests some 40 minutes for them all. Recording that hour took a quarter of a second.
4. **Joining an empty, open bundle reopens a channel whose end was cut off,** so its next sample gets the time of one that was cut away.
5. **At the largest position, a push says that the channel "was closed by a cut",** though it's open and no join would help.

### What I tried

All of it was from callers that aren't committed.

- 4,000 random runs, of about 380,000 calls in all, against a separate model in Python. They mixed pushes, losses, fills, cuts, slices, trims, shifts, renumberings, both joins, nearest cuts and what's missing, with many ties, and with times up to 10^40 s. All agreed.
- 20,000 pairs of fractions of thousands of bits against Python's, for lowest terms, arithmetic, printing and `to_float`. Also odd text for `parse`, and negative zeros.
- Renumbering a lagging channel, slicing a clip by negative and extreme positions, and reaching the largest position three times over by renumbering.
- Samples that can't be copied, through a split, a renumbering, a refused and an accepted fill, a join across a gap and a trim.
- Times: 36,000 renumbered slices of an hour with 360,000 holes rejoin in 0.3 s, and give the original. Among 50,000 unrelated rates, the nearest cut takes 65 ms.
- README.md's three whole examples, built and released in a new project by `stet add`. A caller can't forge a span or a fraction, or edit a channel.

## 2027-01-09, a second look (9ea6418)

I found no new bug. The one above is still open: its first join is refused just as it says.

### For the owner to decide

These are beside the five above. Each is documented or could fairly be meant, and could still hurt a user.

1. **A bundle that was joined to another calls every span complete.** With readings 0..3 at 1 a second, `piece` isn't complete from 0 s to 4 s. After `archive.join(edit piece)` it is, and nothing is missing from it, since it has no channels left. So a caller that archives a piece and then asks about it is told that all is well. `archive` gives the right answer.
2. **A file of ten seconds can be complete for an hour.** A channel that's declared at 3,590 s and has ten readings is complete from 0 s to 3,600 s. Someone who opens only the last file of a recording gets no warning.
3. **After renumbering, a late sample can fill the wrong hole.** Record readings 0..8 at 1 a second, with 2 and 6 lost. Take the part before 4 s, and renumber the live bundle. Both bundles now have a hole at position 2, though README.md says that a late sample goes to "whichever bundle has its position". The live one accepts reading 2, puts it at 6 s, and is then complete from 4 s to 8 s.
4. **Two ways to handle an hour of sound take three minutes.** This is 48 kHz `i16`, in 3,600 pieces of a second. Joining them from last to first took 180 s, and from first to last 0.35 s. Dividing the hour by `split_at` took 185 s, and by `slice` 0.55 s. README.md recommends `slice`, but gives no cost for a join or for `split_at`, and samples that can't be copied can't be sliced.
5. **One channel that stops limits all later editing.** Take an hour of video, with a gps that stopped at 3 s. The nearest cut to 1,800 s is 3 s. Removing 10 s to 20 s as the demo does is refused, since "gps would overlap by 10 s". No call removes a channel.
6. **Files that are joined out of order can't be joined later.** Join 0 s to 4 s across the gap to 8 s to 12 s, and the file for 4 s to 8 s is refused, since it "would overlap by 8 s". Its samples would fit the hole exactly, and have to go in by `fill`, a channel at a time.
7. **A refused append destroys its samples.** Appending 100 frames that can't be copied to a piece from `take_before` fails, and the frames are gone. A refused fill or join leaves them with the caller.

### What I tried

All of it was from callers that aren't committed, in a project that added the package by `stet add`.

- 20,000 sets of awkward fractions against Python's: neighboring Fibonacci numbers, powers of two, limbs of all ones, and ties between floats, down to the smallest. Each with a positive rate also went through `position_at` in all seven roundings, with ties and the ends of an Int. All agreed.
- The same caller built for JavaScript and for Wasm. Both agreed on 2,000 of those sets, and on cutting, filling, renumbering and joining at positions beyond 2^53.
- Samples that are empty records, Bools, optionals, texts, 4 KB arrays and bundles. Channel names that are empty, differ only by case or by how an accent is written, or hold a newline.
- Joining twice, joining a clip to a shifted copy of itself, declaring a channel after a piece was taken, completing a piece from a renumbered live bundle, and slicing from 100 tasks.
- Misuse that could give a wrong answer. The compiler refuses `<`, `max` and sorting on fractions, JSON for them, and joining a bundle to itself.
- Times, on an hour of sound: `slice_by` for each frame, 400,000 fills near the live end, filling an hour's hole by packets, 100,000 joins across gaps, 20,000 refused joins, and listing 600,000 missing runs. Each took under half a second.
- Memory: empty pieces, cuts beyond either end, and trims at either end of a 34 MB recording keep none of its memory.
- I read the guards that `stet review --guards` lists, and found no input that fails one. `stet prove deps` passes in a project with its own type of sample.
