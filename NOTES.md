# Notes

## Open questions
None.

## Rules that must always hold
1. Wherever I cut, every sample and every lost position is in exactly one half: the first if its time is before the cut, and otherwise the second. Rejoining the halves gives me back the original, even if the cut was inside a hole.
2. After a cut in two, only the second half can accept a channel's next sample. A channel of a first half, or one whose end was cut off, refuses new samples and new losses, however often it's cut again or filled, until a join continues it.
3. Sample n is at exactly start + n / rate, however long the recording is and however often it has been sliced, trimmed, joined or renumbered. `start` is the time of position 0.
4. A span is called complete only when every channel has all of its samples for it, and a lost sample never counts as held. The list of what's missing covers exactly the samples that are due and not here, so it's empty just when the span is complete.
5. The nearest cut is on a sample boundary in every channel, and no other such cut is nearer. Finding it takes time in proportion to the number of channels, however their rates are related.
6. A join never moves a sample in time, and never makes the emptied bundle complete for a span that it wasn't complete for. If a channel wouldn't line up, I'm told about every such channel, with the true reason and its exact size. A refused join changes neither bundle, and loses no sample.
7. Marking, filling and joining across a gap never move, replace or drop a held sample. A refused fill changes nothing, and leaves me my samples.
8. A hole is a longest run of lost positions, and costs the same time and memory however long it is. Bundles that differ only in how their losses were marked or filled are equal.
9. No call carries a channel past the largest position. One that would is refused, and changes nothing.
10. Renumbering makes every channel begin at position 0, so doing it again changes nothing. It moves no sample or hole in time, drops none, is never refused, and takes no longer for a long clip than for a short one.
11. Repairing, dividing and completing pieces never drop a sample, repeat one or move one in time, and a refusal changes nothing. Each takes seconds at most for an hour of sound or a long backlog, and gives what the plain way would:
    - A repair gives what filling its samples one by one gives.
    - Dividing gives what cutting at each time in turn gives.
    - Completing every waiting piece gives what cutting after the samples arrived would have given, in whatever order they arrive and I cut and complete.
12. Handing on a piece when `can_hand_on` says that I may never takes away a sample or a loss that belongs to another.
13. A short piece of a long recording holds only the memory of its own samples and holes, however it was cut. A bundle that a join emptied holds none of its samples' memory.
14. Slicing takes time in proportion to the slice, however long the recording is. Slicing, reading a position and asking about a short span stay quick however many holes lie elsewhere.

## Other rules

### Recording and reading
- Times may be negative. A span may be empty, and one that runs backward is refused.
- Marking 0 samples as lost is refused on a closed or unknown channel, as appending none is. A negative count is reported before either of those.
- A fill or a repair with no samples succeeds at any position, but the channel has to exist.
- In a repair, a position that isn't lost and is also given twice is reported as not lost.
- An entry of `missing` goes from its run's first time to the time of the position after its last. A channel that lacks nothing is left out.
- In a bundle with no channels, every span is complete and every time is a cut.

### Cutting and renumbering
- Cuts, shifts, joins and renumbering treat a lost position as they treat a sample.
- Slices and halves keep every channel, even one that's left empty.
- A sample that arrives after `take_before` has passed its time stays in the live bundle, with its proper time, until its piece is completed or the next cut takes it.
- Dividing at no times gives no pieces, and equal times give an empty piece. A refusal names the first two times that run backward.
- Renumbering a channel that has no positions makes its next one 0.
- Renumbering keeps the declared start, so a renumbered clip isn't equal to a bundle that was declared to start where the clip does.

### Joining
- A join numbers the later bundle's samples on from the earlier one's, and keeps the earlier one's order of channels. Joining a closed channel closes the earlier one. The emptied channels keep their timings and declared starts.
- An empty channel has to line up too, by the time of its next sample.
- A report has the earlier bundle's channels in their order, and then those that only the later one has. Each has one reason, so if its rates differ, any gap or overlap isn't reported.
- A join across a gap marks the gap as lost even if the earlier channel is closed, the later one is empty, or the gap's samples were cut away.

### Completing pieces
- Completing leaves the pieces closed, and the live bundle open or closed as it was.
- Each bundle keeps its numbering, so a channel that was renumbered while it was empty may begin above position 0 once it's completed.
- A cut that's earlier than a previous one counts as being at that one's time, so its piece has an empty span.
- A piece that doesn't line up is given the reason that joining the live bundle to it would give. So a channel that was declared after a piece was taken stops its completion, until it's declared in the piece too.
- `complete_piece` accepts a piece that has samples from before its span. `complete_pieces` refuses any sample from before the oldest piece's span, since its own piece was left out.
- If `complete_piece` finds several faults, `Misaligned` comes first, then `WrongSpan` and then `SkippedPiece`.
- `OutOfOrder` names the first piece that's at fault. A channel has one obstacle in `CantComplete`, and a fault in a single piece comes before one between pieces.
- Leaving a piece out of `complete_pieces` is accepted if the others need nothing from it, and no bundle has anything for it from before the last span's end. If it's the newest, its late samples stay in the live bundle. Completing no pieces changes nothing.
- Pieces may be handed on in any order.
