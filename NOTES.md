# Notes

## Open questions
- **Should a refused `push` or `append` give its samples back?** For now it doesn't. A caller who uses them again gets a copy, but samples that can't be copied are lost, unless the caller looked at the channel's `is_cut_short` first. To give them back, every call would have to change its form, as `join` did.

## Rules that must always hold
1. Wherever I cut, every sample is in exactly one half: the first if it was taken before the cut, and otherwise the second.
2. After a cut in two, only the second half can accept a channel's next sample, and rejoining the halves gives me back the original.
3. Sample n is at exactly start + n / rate, however long the recording is and however often it has been sliced, trimmed or joined.
4. A span is called complete only when every channel has all of its samples for it.
5. The nearest cut is on a sample boundary in every channel, and no other such cut is nearer.
6. A join never moves a sample in time. If a channel wouldn't line up, I'm told about every such channel, with the true reason and its exact size. A refused join changes neither bundle, and loses no sample.
7. A channel of a first half, or one whose end was cut off, refuses new samples, however often it's cut again, until a join continues it.
8. A short piece of a long recording holds only its own samples' memory, however it was cut.
9. Finding the nearest cut takes time in proportion to the number of channels, however their rates are related.
10. Slicing takes time in proportion to the slice, however long the recording is.

## Other rules
- No sample is due before a channel's declared start, so a span may begin before it and be complete. Samples that were cut away do count as missing.
- A join keeps the earlier bundle's declared start, so what the later one lost before that time no longer counts.
- The nearest cut stays within what every channel holds. So a channel that starts late or lags behind limits the cuts, and an empty one allows only the time of its next sample.
- Joining an open bundle that lines up reopens a closed channel, even if that bundle is empty. Joining a closed one closes it.
- `take_before` may take time in proportion to what remains.
- A channel name is declared once, a rate is above 0, and a span doesn't run backward. Anything else is refused. Times may be negative.
- Slices and halves keep every channel, even one that's left empty. An empty channel still has to line up in a join, by the time of its next sample.
- A channel has one reason in a report. If its rates differ, any gap or overlap isn't reported.
- A sample that arrives after `take_before` has passed its time stays in the remaining bundle, with its proper time.
- A join numbers the later bundle's samples on from the earlier one's, and keeps the earlier one's order of channels.
- In a bundle with no channels, every span is complete and every time is a cut.
