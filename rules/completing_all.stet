// The rules of `complete_pieces` that span several calls. The first is that README.md's way to cut
// a live recording works in any order. The rest are that it does no harm, whatever pieces it
// accepts.
part of proved

pub type Step =
  | append(Text, List<Int>)
  | mark_lost(Text, Int)
  | cut(Fraction)
  | complete
  | hand_on(Int)

// `uncut` gets the same samples and losses as `live`, and is never cut.
pub data Recorder {
  uncut: Bundle<Int>,
  live: Bundle<Int>,
  waiting: List<Piece<Int>>,
  handed_on: List<Piece<Int>>,
  last_cut: Fraction,
}

// Whatever the steps, no completion is refused, and the last leaves every bundle as cutting the
// uncut recording would. That includes the pieces that were handed on, so they took nothing of
// another's. The first piece's span starts at `beginning`.
pub fn record_in_any_order(original: Bundle<Int>, beginning: Fraction, steps: [Step]) -> Recorder {
  proved require every _, channel in original.channels {
    not channel.timing.is_before(channel.first, beginning)
  }

  claim succeeds
    and result.live.is_part_of(result.uncut, [result.last_cut], 1)
    and (every piece in result.waiting { is_cut_from(piece, result.uncut) })
    and every piece in result.handed_on { is_cut_from(piece, result.uncut) }

  var recorder = Recorder {
    uncut: original,
    live: original,
    waiting: [],
    handed_on: [],
    last_cut: beginning,
  }

  for step in steps {
    invariant recorder.is_sound()

    match step {
      :append(name, samples) => recorder.append(name, samples)
      :mark_lost(name, count) => recorder.mark_lost(name, count)
      :cut(time) => recorder.cut(time)
      :complete => recorder.complete()
      :hand_on(index) => recorder.hand_on(index)
    }
  }

  recorder.complete()
  recorder
}

spec fn is_cut_from(piece: Piece<Int>, uncut: Bundle<Int>) -> Bool {
  piece.bundle.is_part_of(uncut, [piece.span.start, piece.span.end], 1)
}

fn Recorder.append(edit self, name: Text, samples: List<Int>) {
  proved require @is_sound()
  claim @is_sound()

  @live.append(name, samples) catch _ {}
  @uncut.append(name, samples) catch _ {}
  proof arrivals_keep_it_sound(old self, self)
}

fn Recorder.mark_lost(edit self, name: Text, count: Int) {
  proved require @is_sound()
  claim @is_sound()

  @live.mark_lost(name, count) catch _ {}
  @uncut.mark_lost(name, count) catch _ {}
  proof arrivals_keep_it_sound(old self, self)
}

fn Recorder.cut(edit self, time: Fraction) {
  proved require @is_sound()
  claim succeeds and @is_sound()

  previous = copy @last_cut
  if previous.is_below(time) { @last_cut = time }
  span = Span(previous, @last_cut)
  @waiting.push(Piece { bundle: @live.take_before(time), span })
  spec piece = @waiting[@waiting.size - 1]
  prove are_before(spans_of(@waiting), @last_cut)
  prove every name, whole in @uncut.channels { is_spread(whole, @backlog(name), @last_cut) } by {
    a_cut_keeps_it_spread(
      whole,
      (old self).backlog(name),
      @backlog(name),
      piece.bundle.channels[name],
      piece.span,
      time,
    )
  }
}

fn Recorder.complete(edit self) {
  proved require @is_sound()
  claim succeeds and @is_sound()
  claim @live.is_part_of(@uncut, [@last_cut], 1)
  claim every piece in @waiting { is_cut_from(piece, @uncut) }

  prove every name, whole in @uncut.channels { @backlog(name).can_complete_all() } by {
    it_can_be_completed(whole, @backlog(name), @last_cut)
  }

  @live.complete_pieces(edit @waiting)
  prove spans_of(@waiting) == spans_of(old @waiting)
  prove every name, whole in @uncut.channels {
    is_spread(whole, @backlog(name), @last_cut) and is_divided(whole, @backlog(name), @last_cut)
  } by {
    completing_divides_it(whole, (old self).backlog(name), @backlog(name), @last_cut)
  }

  prove every i, piece in @waiting {
    every name, channel in piece.bundle.channels {
      channel.is_part_of(@uncut.channels[name], [piece.span.start, piece.span.end], 1)
    }
  } by {
    prove identical(@backlog(name).pieces[i], channel) and @backlog(name).spans[i] == piece.span
  }
}

fn Recorder.hand_on(edit self, index: Int) {
  proved require @is_sound()
  claim @is_sound()

  if @waiting.get(index)?.can_hand_on() != true { return }
  piece = @waiting.remove(index)
  prove every name, whole in @uncut.channels {
    is_spread(whole, @backlog(name), @last_cut)
      and is_final(piece.bundle.channels[name], whole, piece.span)
  } by {
    prove identical((old self).backlog(name).pieces[index], piece.bundle.channels[name])
    handing_on_keeps_it_spread(whole, (old self).backlog(name), @backlog(name), @last_cut, index)
  }

  @handed_on.push(piece)
}

// Every sample and loss is afterward in some part, at the position that it had.
pub proof fn completing_all_drops_nothing(
  before: Backlog<Int>,
  after: Backlog<Int>,
  index: Int,
  position: Whole,
) {
  require is_completed(before, after), 0 <= index <= before.pieces.size
  require before.has(index, position.number)
  claim any i in 0..=after.pieces.size {
    after.has(i, position.number)
      and after.at(i, position.number) == before.at(index, position.number)
  }

  parts_are_due_in_order(before)
  prove before.gives(index, position.number) or after.has(index, position.number)
}

// Every sample and loss that a part has afterward came from some part.
pub proof fn completing_all_adds_nothing(
  before: Backlog<Int>,
  after: Backlog<Int>,
  index: Int,
  position: Whole,
) {
  require is_completed(before, after), 0 <= index <= before.pieces.size
  require after.has(index, position.number)
  claim any i in 0..=before.pieces.size {
    before.has(i, position.number)
      and before.at(i, position.number) == after.at(index, position.number)
  }

  parts_are_due_in_order(before)
  prove before.lacks(index, position.number) or before.has(index, position.number)
}

// No position is in two parts afterward, so none is repeated. Nor was it before, so none is merged.
pub proof fn completing_all_repeats_nothing(
  before: Backlog<Int>,
  after: Backlog<Int>,
  one: Int,
  other: Int,
  position: Whole,
) {
  require is_completed(before, after), 0 <= one < other <= before.pieces.size
  claim not (after.has(one, position.number) and after.has(other, position.number))
  claim not (before.has(one, position.number) and before.has(other, position.number))

  parts_are_due_in_order(before)
  prove if before.gives(one, position.number) or before.gives(other, position.number) {
    any i in 0..=before.pieces.size { before.lacks(i, position.number) }
  }
}

// A position has the same time in any part before as in any part afterward, however they number it.
pub proof fn completing_all_moves_nothing(
  before: Backlog<Int>,
  after: Backlog<Int>,
  index: Int,
  position: Int,
) {
  spec time = before.live.timing.exact_time(position)

  require is_completed(before, after), 0 <= index <= before.pieces.size

  claim time.equals(time_in(before, index, position))
  claim time.equals(time_in(after, index, position))

  if index < before.pieces.size {
    spec timing = before.pieces[index].timing
    prove before.live.can_share_with(before.pieces[index], before.spans[index], before.start(0))
    prove after.part(index).timing == timing
      and after.part(before.pieces.size).timing == before.live.timing
    timing.has_the_times_of(before.live.timing, position - timing.origin_in(before.live.timing))
  }
}

// What `complete_pieces` claims of each channel when it succeeds.
spec fn is_completed(before: Backlog<Int>, after: Backlog<Int>) -> Bool {
  follow_each_other(before.spans) and before.can_complete_all() and after.completes_all(before)
}

// The time that a part's own timing gives to a position.
spec fn time_in(backlog: Backlog<Int>, index: Int, position: Int) -> Ratio {
  part = backlog.part(index)
  part.timing.exact_time(part.first + position - backlog.start(index))
}
