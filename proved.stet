// Rules that span several calls. This file is only here for its proofs.
part proofs/any_order, proofs/backlog, proofs/completing_one

import ./bundle { Bundle, CutShort, Misaligned, Piece, backlog_of, spans_of }
import ./channel { Backlog, Channel, follow_each_other }
import ./exact { Ratio, Whole }
import ./fraction { Fraction }
import ./span { Span }
import ./timing { Timing }

pub fn split_and_rejoin(original: Bundle<Int>, time: Fraction) -> Bundle<Int> {
  claim succeeds and result == original

  var (joined, after) = original.split_at(time)
  joined.join(edit after)
  prove every name, channel in joined.channels { channel == original.channels[name] } by {
    channel.equals_if_it_reads_alike(original.channels[name])
  }

  joined
}

// Even if a channel's next sample is offered to the first half, it ends up in the one that goes on
// recording, so the samples that follow it are never early.
pub fn split_and_push(
  original: Bundle<Int>,
  time: Fraction,
  name: Str,
  sample: Int,
) -> Bundle<Int> {
  claim succeeds == original.accepts_samples(name, 1)
  claim if succeeds {
    result.channels[name].timing == original.channels[name].timing
      and result.channels[name].samples.last() == sample
      and result.channels[name].next_position() == original.channels[name].next_position() + 1
  }

  var halves = original.split_at(time)
  halves.0.push(name, sample) catch CutShort(_) { halves.1.push(name, sample) }
  halves.1
}

// Slices of neighboring spans always join, and give the slice of both spans together.
pub fn slice_and_rejoin(whole: Bundle<Int>, left: Span, right: Span, both: Span) -> Bundle<Int> {
  require both.start == left.start, left.end == right.start, right.end == both.end
  claim succeeds and result.is_slice_of(whole, both)

  var joined = whole.slice(left), later = whole.slice(right)
  joined.join(edit later)
  joined
}

// Whether or not a join is refused, the two bundles still hold every sample between them, once and
// in order. Sample can't be copied here, so that doesn't come from a hidden copy.
pub fn try_to_join<Sample: Owned>(
  take earlier: Bundle<Sample>,
  take later: Bundle<Sample>,
) -> (Bundle<Sample>, Bundle<Sample>) {
  claim every name: Text {
    identical(
      samples_of(result.0, name) + samples_of(result.1, name),
      samples_of(old earlier, name) + samples_of(old later, name),
    )
  }

  earlier.join(edit later) catch Misaligned(_) {}
  (earlier, later)
}

spec fn samples_of<Sample: Owned>(bundle: Bundle<Sample>, name: Text) -> [Sample] {
  if bundle.channels.has(name) { bundle.channels[name].samples } else { [] }
}

// Giving its samples away never makes a bundle complete for a span that it wasn't complete for.
pub fn join_and_ask(
  take earlier: Bundle<Int>,
  later: Bundle<Int>,
  is_across_gap: Bool,
  span: Span,
) -> Bool {
  claim if succeeds and result {
    every _, channel in later.channels { channel.holds_all_of(span) }
  }

  var emptied = copy later
  if is_across_gap { earlier.join_across_gap(edit emptied) } else { earlier.join(edit emptied) }
  emptied.is_complete(span)
}

pub proof fn joining_moves_no_sample(
  earlier: Channel<Int>,
  later: Channel<Int>,
  joined: Channel<Int>,
  lost: Int,
  position: Int,
) {
  require earlier.lines_up_with(later, lost), joined.is_join_of(earlier, later, lost)
  require later.first <= position < later.next_position()

  spec renumbered = earlier.next_position() + lost + position - later.first

  claim joined.at(renumbered) == later.at(position)
  claim joined.timing.exact_time(renumbered).equals(later.timing.exact_time(position))
}

// A user can repair a recording by the report. If a channel has the same rate in both bundles, then
// one shift by its reported gap or overlap lines it up.
pub fn shift_as_reported(earlier: Bundle<Int>, later: Bundle<Int>, name: Text) -> Bundle<Int> {
  require earlier.channels.has(name), later.channels.has(name)
  require earlier.channels[name].timing.rate == later.channels[name].timing.rate
  claim earlier.channels[name].lines_up_with(result.channels[name], 0)
  claim if earlier.channels[name].has_room_for(later.channels[name].length()) {
    not earlier.is_mismatched(result, name)
  }

  delay = match earlier.mismatches(later).get(name) {
    some(:gap(length)) => length.neg()
    some(:overlap(length)) => length
    else => return later
  }

  var repaired = copy later
  repaired.shift(delay)
  proof shifting_closes_the_distance(
    earlier.channels[name],
    later.channels[name],
    repaired.channels[name],
    delay,
  )
  repaired
}

proof fn shifting_closes_the_distance(
  earlier: Channel<Int>,
  later: Channel<Int>,
  moved: Channel<Int>,
  delay: Fraction,
) {
  spec end = earlier.timing.exact_time(earlier.next_position())
  spec next = later.timing.exact_time(later.first)

  require moved.is_shift_of(later, delay), delay.value().equals(end.minus(next))

  claim end.equals(moved.timing.exact_time(moved.first))

  end.equals_compare_alike(next.plus(delay.value()), moved.timing.exact_time(moved.first))
}

pub type Cut = first_half(Fraction) | second_half(Fraction) | slice(Span) | trim(Span)

// However a recording has been cut, a new sample never gets the time of one that was cut away. It's
// accepted only if the uncut recording would have accepted it, at that same position and time, and
// never by anything that was cut from a first half.
pub fn cut_and_push(original: Bundle<Int>, cuts: [Cut], name: Str, sample: Int) -> Bundle<Int> {
  claim if succeeds {
    every cut in cuts { cut is not :first_half(_) }
  }

  claim if succeeds {
    original.accepts_samples(name, 1)
      and result.channels[name].timing == original.channels[name].timing
      and result.channels[name].samples.last() == sample
      and result.channels[name].next_position() == original.channels[name].next_position() + 1
  }

  var piece = copy original
  for i, cut in cuts {
    invariant if piece.accepts_samples(name, 1) {
      every done in cuts[..i] { done is not :first_half(_) }
    }

    invariant if piece.accepts_samples(name, 1) {
      original.accepts_samples(name, 1)
        and piece.channels[name].timing == original.channels[name].timing
        and piece.channels[name].next_position() == original.channels[name].next_position()
    }

    match cut {
      :first_half(time) => piece = piece.split_at(time).0
      :second_half(time) => piece = piece.split_at(time).1
      :slice(span) => piece = piece.slice(span)
      :trim(span) => piece.trim(span)
    }
  }

  piece.push(name, sample)
  piece
}

// If there's been no cut since the late samples arrived, completing the pieces one by one is never
// refused, and gives what cutting afterward would have. They were cut from `earlier`, which left
// `rest`. The same samples and losses then made `earlier` into `whole`, and `rest` into `live`.
pub fn complete_one_by_one(
  edit pieces: [Bundle<Int>],
  edit live: Bundle<Int>,
  spans: [Span],
  times: [Fraction],
  earlier: Bundle<Int>,
  rest: Bundle<Int>,
  whole: Bundle<Int>,
) {
  proved require are_spans_of(spans, times, whole), earlier.divides_into(pieces, rest, times)
  proved require whole.has_names_of(earlier)
    and live.has_names_of(whole)
    and every name, channel in whole.channels {
      got_the_same(channel, earlier.channels[name], live.channels[name], rest.channels[name])
    }

  claim succeeds and whole.divides_into(pieces, live, times)

  for next, span in spans {
    invariant every i, piece in pieces {
      if i < next { piece.is_part_of(whole, times, i) } else { identical(piece, (old pieces)[i]) }
    }

    invariant live.has_names_of(whole) and every name, channel in live.channels {
      is_left_after(channel, whole.channels[name], rest.channels[name], times, next)
    }

    spec waiting = pieces[next]
    spec before = live
    prove waiting.is_part_of(earlier, times, next)
    prove every name, channel in waiting.channels {
      is_waiting(channel, before.channels[name], whole.channels[name], span)
    } by {
      the_next_piece_is_waiting(
        channel,
        before.channels[name],
        earlier.channels[name],
        rest.channels[name],
        whole.channels[name],
        spans,
        times,
        next,
      )
    }

    prove every name, channel in waiting.channels {
      channel.can_complete_one_from(before.channels[name], span)
    } by {
      a_waiting_piece_lines_up(channel, before.channels[name], whole.channels[name], span)
    }

    prove live.can_complete_one(waiting, span)
    live.complete_piece(edit pieces[next], span)
    prove every name, channel in pieces[next].channels {
      channel.is_part_of(whole.channels[name], times, next)
        and is_left_after(
          live.channels[name],
          whole.channels[name],
          rest.channels[name],
          times,
          next + 1,
        )
    } by {
      completing_gives_all_of_the_span(
        channel,
        waiting.channels[name],
        before.channels[name],
        live.channels[name],
        whole.channels[name],
        span,
      )
      whole.channels[name].timing.later_times_follow_more_samples(span.start, span.end)
    }
  }

  prove every name, channel in live.channels {
    channel.is_part_of(whole.channels[name], times, times.size)
  }
}

// Whether each span runs from one cut to the next, and the first begins early enough.
spec fn are_spans_of(spans: [Span], times: [Fraction], whole: Bundle<Int>) -> Bool {
  run_between(spans, times) and every _, channel in whole.channels {
    if spans.first() is some(span) { channel.is_divided_at(channel.first, span.start) }
  }
}

spec fn run_between(spans: [Span], times: [Fraction]) -> Bool {
  spans.size == times.size and every i, span in spans {
    span.end == times[i] and (i == 0 or span.start == times[i - 1])
  }
}

// Whether `whole` goes on from `earlier`, and `live` has all of it from where `rest` began.
spec fn got_the_same(
  whole: Channel<Int>,
  earlier: Channel<Int>,
  live: Channel<Int>,
  rest: Channel<Int>,
) -> Bool {
  whole.contains(earlier)
    and whole.first == earlier.first
    and is_end_of(live, whole)
    and live.first == rest.first
}

spec fn is_end_of(live: Channel<Int>, whole: Channel<Int>) -> Bool {
  whole.contains(live)
    and live.next_position() == whole.next_position()
    and live.is_cut_short == whole.is_cut_short
}

// Whatever piece and span it's given, a completion that succeeds moves no sample in time.
pub proof fn completing_moves_no_sample(
  done: Channel<Int>,
  piece: Channel<Int>,
  live: Channel<Int>,
  rest: Channel<Int>,
  span: Span,
  position: Int,
) {
  require done.completes_one(piece, live, rest, span), live.first <= position < rest.first

  spec renumbered = done.first + piece.length() + position - live.first

  claim done.at(renumbered) == live.at(position)
  claim done.timing.exact_time(renumbered).equals(live.timing.exact_time(position))

  spec seam = done.first + piece.length()
  prove every gap: Whole {
    if piece.meets(live, span, seam, gap.number) { seam == piece.next_position() + gap.number }
  } by {
    spec next = piece.next_position() + gap.number
    piece.timing.samples_are_in_order(seam, next, span.end)
  }

  channels_that_line_up_keep_step(piece, live, seam, position - live.first)
}

// Two channels that are the same part of one recording are equal, however each came about.
pub proof fn the_same_parts_are_equal(
  one: Channel<Int>,
  other: Channel<Int>,
  whole: Channel<Int>,
  times: [Fraction],
  index: Int,
) {
  require one.is_part_of(whole, times, index), other.is_part_of(whole, times, index)
  claim one == other

  if times.get(index - 1) is some(time) { whole.has_one_division(one.first, time) }
  if times.get(index) is some(time) { whole.has_one_division(one.next_position(), time) }
  one.equals_if_it_reads_alike(other)
}

pub type Repair = mark_lost(Text, Int) | fill(Text, Int, List<Int>) | join_across_gap(Bundle<Int>)

// Whether it's accepted or refused, none of these calls moves, replaces or drops a held sample.
pub fn try_to_repair(original: Bundle<Int>, take repair: Repair) -> Bundle<Int> {
  claim every name, before in original.channels {
    result.channels.get(name) is some(after)
      and after.timing == before.timing
      and every position: Int {
        if before.at(position) is some(sample) { after.at(position) == sample }
      }
  }

  var bundle = copy original
  match edit repair {
    :mark_lost(name, count) => bundle.mark_lost(name, count) catch _ {}
    :fill(name, position, samples) => bundle.fill(name, position, edit samples) catch _ {}
    :join_across_gap(later) => bundle.join_across_gap(edit later) catch _ {}
  }

  bundle
}

// A lost sample can't be read, and no span in which it was due is called complete.
pub proof fn a_lost_sample_is_never_held(
  bundle: Bundle<Int>,
  name: Text,
  position: Int,
  span: Span,
) {
  require is_lost_during(bundle, name, position, span)
  claim bundle.channels[name].get(position) is none
  claim not bundle.is_complete(span)
}

// Nor is it ever left out of what's missing.
pub fn ask_about_a_loss(
  bundle: Bundle<Int>,
  name: Text,
  position: Int,
  span: Span,
) -> Map<Text, List<Span>> {
  proved require is_lost_during(bundle, name, position, span)
  claim result.get(name) is some(entries)
    and any entry in entries { bundle.channels[name].timing.is_during(position, entry) }

  bundle.missing(span)
}

spec fn is_lost_during(bundle: Bundle<Int>, name: Text, position: Int, span: Span) -> Bool {
  bundle.channels.get(name) is some(channel)
    and channel.is_lost(position)
    and channel.timing.is_during(position, span)
}

// Every channel begins at position 0, and a second call changes nothing.
pub fn renumber_twice(original: Bundle<Int>) -> (Bundle<Int>, Bundle<Int>) {
  claim every _, channel in result.0.channels { channel.first == 0 }
  claim result.1 == result.0

  var once = copy original
  once.renumber()
  var twice = copy once
  twice.renumber()
  (once, twice)
}

// No sample or hole is dropped or moved: a live bundle that was renumbered still joins the part
// that was taken from it, and gives back the original.
pub fn renumber_and_rejoin(original: Bundle<Int>, time: Fraction) -> Bundle<Int> {
  claim succeeds and result == original

  var (joined, live) = original.split_at(time)
  spec after = live
  live.renumber()
  prove every name, channel in joined.channels {
    channel.lines_up_with(live.channels[name], 0)
  } by {
    renumbering_keeps_the_start(after.channels[name], live.channels[name])
  }

  joined.join(edit live)
  prove every name, channel in joined.channels { channel == original.channels[name] } by {
    channel.equals_if_it_reads_alike(original.channels[name])
  }

  joined
}

proof fn renumbering_keeps_the_start(original: Channel<Int>, renumbered: Channel<Int>) {
  require renumbered.is_renumbering_of(original)
  claim original.timing.exact_time(original.first).equals(renumbered.timing.exact_time(0))
}

// Renumbering never makes a span look complete, or incomplete.
pub fn renumber_and_ask(original: Bundle<Int>, span: Span) -> Bool {
  claim result == every _, channel in original.channels { channel.holds_all_of(span) }

  var bundle = copy original
  bundle.renumber()
  prove every name, channel in bundle.channels {
    channel.holds_all_of(span) == original.channels[name].holds_all_of(span)
  } by {
    renumbering_keeps_completeness(original.channels[name], channel, span)
  }

  prove every name, channel in original.channels {
    channel.holds_all_of(span) == bundle.channels[name].holds_all_of(span)
  }

  bundle.is_complete(span)
}

// The same samples are missing from any span, under their new numbers.
proof fn renumbering_keeps_what_is_missing(
  original: Channel<Int>,
  renumbered: Channel<Int>,
  position: Whole,
  span: Span,
) {
  spec before = Whole { number: original.first + position.number }

  require renumbered.is_renumbering_of(original)

  claim renumbered.is_missing(position, span) == original.is_missing(before, span)

  spec time = renumbered.timing.exact_time(position.number)
  time.equals_compare_alike(original.timing.exact_time(before.number), span.start.value())
  time.equals_compare_alike(original.timing.exact_time(before.number), span.end.value())
}

proof fn renumbering_keeps_completeness(
  original: Channel<Int>,
  renumbered: Channel<Int>,
  span: Span,
) {
  require renumbered.is_renumbering_of(original)
  claim renumbered.holds_all_of(span) == original.holds_all_of(span)

  // Whatever one of them lacks, the other lacks too.
  prove every position: Whole {
    if renumbered.is_missing(position, span) { not original.holds_all_of(span) }
  }

  prove every position: Whole {
    if original.is_missing(position, span) { not renumbered.holds_all_of(span) }
  } by {
    renumbering_keeps_what_is_missing(
      original,
      renumbered,
      Whole { number: position.number - original.first },
      span,
    )
  }
}

// Nothing about how losses were marked or filled is left behind for `==` to see.
pub proof fn channels_that_read_alike_are_equal(one: Channel<Int>, other: Channel<Int>) {
  require one.timing == other.timing, one.due_from() == other.due_from()
  require one.is_cut_short == other.is_cut_short
  require one.first == other.first, one.next_position() == other.next_position()
  require every position in one.first..one.next_position() {
    one.at(position) == other.at(position)
  }

  claim one == other

  one.equals_if_it_reads_alike(other)
}

// Programs that mark no loss can go on counting `samples` from `first`.
pub proof fn samples_count_from_first_without_holes(channel: Channel<Int>, index: Int) {
  require channel.holes().is_empty(), 0 <= index <= channel.samples.size
  claim channel.end() == channel.first + channel.samples.size
  claim channel.at(channel.first + index) == channel.samples.get(index)
}
