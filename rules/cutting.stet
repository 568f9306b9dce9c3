// The rules of cutting that span several calls.
part of proved

// Wherever the cut falls, joining the halves is never refused, and gives back the original.
pub fn split_and_rejoin(original: Bundle<Int>, time: Fraction) -> Bundle<Int> {
  claim succeeds and result == original

  var (joined, after) = original.split_at(time)
  joined.join(edit after)
  prove every name, channel in joined.channels { channel == original.channels[name] } by {
    channel.equals_if_it_reads_alike(original.channels[name])
  }

  joined
}

// Even if a channel's next sample is offered to the first half, it ends up in the one that goes on
// recording, so the samples that follow it are never early.
pub fn split_and_push(
  original: Bundle<Int>,
  time: Fraction,
  name: Str,
  sample: Int,
) -> Bundle<Int> {
  claim succeeds == original.accepts_samples(name, 1)
  claim if succeeds {
    result.channels[name].timing == original.channels[name].timing
      and result.channels[name].samples.last() == sample
      and result.channels[name].next_position() == original.channels[name].next_position() + 1
  }

  var halves = original.split_at(time)
  halves.0.push(name, sample) catch CutShort(_) { halves.1.push(name, sample) }
  halves.1
}

pub type Cut = first_half(Fraction) | second_half(Fraction) | slice(Span) | trim(Span)

// However a recording has been cut, a new sample never gets the time of one that was cut away. It's
// accepted only if the uncut recording would have accepted it, at that same position and time, and
// never by anything that was cut from a first half.
pub fn cut_and_push(original: Bundle<Int>, cuts: [Cut], name: Str, sample: Int) -> Bundle<Int> {
  claim if succeeds {
    every cut in cuts { cut is not :first_half(_) }
  }

  claim if succeeds {
    original.accepts_samples(name, 1)
      and result.channels[name].timing == original.channels[name].timing
      and result.channels[name].samples.last() == sample
      and result.channels[name].next_position() == original.channels[name].next_position() + 1
  }

  var piece = copy original
  for i, cut in cuts {
    invariant if piece.accepts_samples(name, 1) {
      every done in cuts[..i] { done is not :first_half(_) }
    }

    invariant if piece.accepts_samples(name, 1) {
      original.accepts_samples(name, 1)
        and piece.channels[name].timing == original.channels[name].timing
        and piece.channels[name].next_position() == original.channels[name].next_position()
    }

    match cut {
      :first_half(time) => piece = piece.split_at(time).0
      :second_half(time) => piece = piece.split_at(time).1
      :slice(span) => piece = piece.slice(span)
      :trim(span) => piece.trim(span)
    }
  }

  piece.push(name, sample)
  piece
}

// Two channels that are the same part of one recording are equal, however each came about.
pub proof fn the_same_parts_are_equal(
  one: Channel<Int>,
  other: Channel<Int>,
  whole: Channel<Int>,
  times: [Fraction],
  index: Int,
) {
  require one.is_part_of(whole, times, index), other.is_part_of(whole, times, index)
  claim one == other

  if times.get(index - 1) is some(time) { whole.has_one_division(one.first, time) }
  if times.get(index) is some(time) { whole.has_one_division(one.next_position(), time) }
  one.equals_if_it_reads_alike(other)
}

// Slices of neighboring spans always join, and give the slice of both spans together.
pub fn slice_and_rejoin(whole: Bundle<Int>, left: Span, right: Span, both: Span) -> Bundle<Int> {
  require both.start == left.start, left.end == right.start, right.end == both.end
  claim succeeds and result.is_slice_of(whole, both)

  var joined = whole.slice(left), later = whole.slice(right)
  spec earlier = joined
  spec next = later
  joined.join(edit later)
  prove every name, channel in joined.channels {
    channel.is_slice_of(whole.channels[name], both)
  } by {
    neighboring_slices_make_one(
      whole.channels[name],
      earlier.channels[name],
      next.channels[name],
      channel,
      left,
      right,
      both,
    )
  }

  joined
}
