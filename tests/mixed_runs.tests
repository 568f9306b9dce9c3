// Takes generated steps in both a real bundle and the model, and compares them after each one.
import multirate {
  BackwardSpan, Bundle, CantComplete, CutShort, DuplicateChannel, DuplicatePosition, LateSample,
  Misaligned, NegativeCount, NotLost, OutOfOrder, Piece, SkippedPiece, Span, UnknownChannel,
  WrongSpan,
}
import ./helpers { numbers }
import ./model { Model, Rate, Ticks, Track, Waiting, in_seconds, second }

// With only a few names, steps often use the same one.
type Name = a | b | c
type Packets = Int where 0 <= it <= 10
type Offset = Int where -2 <= it <= 12
type Nudge = exact | tick_early | tick_late | halfway

// The last two are more than 2^64 seconds from 0.
table Era    | time: Ticks {
  zero       | 0
  today      | 1_799_389_773_000_000_001 * 441_000
  far_future | 36_893_488_147_419_103_232 * second + 1
  far_past   | -36_893_488_147_419_103_232 * second - 1
}

// A time is given by one channel's packets, so that it often falls on a sample or just beside one.
data Near { name: Name, packets: Offset, nudge: Nudge }

// What can be wrong with a channel of a bundle that's declared to carry on from another.
type Flaw = missing | renamed | rate(Rate) | start(Offset, Nudge) | start_era(Era)

type Join = plain | across_gap

type Step =
  | declare(Name, Rate, Near)
  | push(Name)
  | append(Name, Packets)
  | mark_lost(Name, Offset)
  | fill(Name, Few, Offset, Few)
  | repair(Name, Places)
  | split_at(Near)
  | take_before(Near)
  | take_before_era(Era)
  | take_before_each([Near; 3])
  | complete_piece(Near, Near)
  | complete_pieces(Near, Near)
  | slice(Near, Near)
  | slice_by(Name, Offset, Offset)
  | trim(Near, Near)
  | shift(Rate, Offset, Nudge)
  | shift_by_era(Era)
  | renumber
  | swap
  | ask(Near, Near)
  | split_at_nearest_cut(Near)
  | join
  | join_to_spare
  | splice(Name)
  | join_sequel([Flaw?; 3], Packets)
  | join_across_gap
  | join_late_sequel([Offset; 3], Packets)

type Steps = List<Step> where it.size <= 30
type FewSteps = List<Step> where it.size <= 6

type Few = Int where 0 <= it <= 2
type Places = List<(Few, Few)> where it.size <= 4
data Dropout { lost: Few, then_held: Few }
type Dropouts = List<Dropout> where it.size <= 3
data Setup { rate: Rate, lateness: Offset, dropouts: Dropouts = [], packets: Packets }

fn length_of(rate: Rate, packets: Int, nudge: Nudge) -> Ticks {
  rate.period() * packets * rate.packet + match nudge {
    :exact => 0
    :tick_early => -1
    :tick_late => 1
    :halfway => rate.period() / 2
  }
}

fn span_of(from: Ticks, to: Ticks) -> Span { Span(in_seconds(from), in_seconds(to)) }

fn spans_of(runs: [(Ticks, Ticks)]) -> List<Span> { runs.map(((from, to)) => span_of(from, to)) }

// A real bundle, and the model of what it should be.
data Twin { real: Bundle<Int> = Bundle.new(), model: Model = Model {} }

fn Twin.check(self) {
  expect @real.channels.keys() == @model.tracks.keys()
  for name, track in @model.tracks {
    channel = @real.channel(name)
    expect channel.samples == track.stamps.filter_map(sample => sample.value)
    expect channel.timing.rate == track.rate.fraction()
    expect channel.timing.start == in_seconds(track.origin)
    expect channel.start_time() == in_seconds(track.start_time())
    expect channel.end_time() == in_seconds(track.next_time)
    expect channel.is_cut_short == track.is_closed
    expect channel.holes().map(hole => @real.span_of(name, hole.from, hole.to))
      == spans_of(track.holes())

    var positions = List<Int>()
    for i, sample in track.stamps {
      if sample.value is not none { positions.push(channel.first + i) }
    }

    expect channel.held().map(held => held.position) == positions

    if track.stamps.get(track.stamps.size / 2) is some(middle) {
      position = channel.timing.position_at(in_seconds(middle.time), :floor)
      expect position is some(found) and channel.get(found) == middle.value
    }
  }
}

fn Twin.time_of(self, near: Near) -> Ticks {
  track = @model.tracks.get(near.name.name) else return 0
  track.start_time() + length_of(track.rate, near.packets, near.nudge)
}

fn Twin.times_of(self, one: Near, other: Near) -> (Ticks, Ticks) {
  (min(@time_of(one), @time_of(other)), max(@time_of(one), @time_of(other)))
}

fn Twin.check_answers(self, from: Ticks, to: Ticks) {
  expect @real.is_complete(span_of(from, to)) == @model.is_complete(from, to)
  expect @real.missing(span_of(from, to)).map((name, entries) => (name, entries))
    == @model.missing(from, to).map(((name, runs)) => (name, spans_of(runs)))
  for target in [from, to] {
    expect @real.nearest_cut(in_seconds(target))
      == @model.nearest_cut(target).map(cut => in_seconds(cut))
  }
}

fn Twin.declare(edit self, name: Str, rate: Rate, start: Ticks) {
  if @model.tracks.has(name) {
    expect @real.declare(name, rate.fraction(), in_seconds(start)) fails DuplicateChannel { name }
    return
  }

  @real.declare(name, rate.fraction(), in_seconds(start))
  @model.tracks[name] = Track { rate, declared_start: start, origin: start, next_time: start }
}

// Makes a call that adds these values to a channel, and expects the model's refusal if it has one.
fn Twin.add(
  edit self,
  name: Str,
  values: [Int],
  call: fn(edit Bundle<Int>) fails UnknownChannel | CutShort,
) {
  edit track = @model.tracks.get(name) else {
    expect call(edit @real) fails UnknownChannel { .. }
    return
  }

  if track.is_closed {
    expect call(edit @real) fails CutShort { .. }
    return
  }

  call(edit @real)
  for value in values { track.add(value) }
}

fn Twin.mark_lost(edit self, name: Str, count: Int) {
  if count < 0 {
    expect @real.mark_lost(name, count) fails NegativeCount { .. }
  } else if not @model.tracks.has(name) {
    expect @real.mark_lost(name, count) fails UnknownChannel { .. }
  } else if @model.tracks[name].is_closed {
    expect @real.mark_lost(name, count) fails CutShort { .. }
  } else {
    @real.mark_lost(name, count)
    for _ in 0..count { @model.tracks[name].add(none) }
  }
}

// Fills from an offset into one of the holes, or into the channel if it has too few of them.
fn Twin.fill(edit self, name: Str, hole: Int, offset: Int, values: [Int]) {
  var late = copy values
  edit track = @model.tracks.get(name) else {
    expect @real.fill(name, offset, edit late) fails UnknownChannel { .. }
    expect late == values
    return
  }

  period = track.rate.period()
  start = (track.holes().get(hole)?.0 else track.start_time()) + period * offset
  first = Int((start - track.origin) / period)
  places = List.filled_by(values.size, i => track.find_lost(start + period * i))
  if places.find_where(place => place is none) is some(i) {
    expect @real.fill(name, first, edit late) fails NotLost { position, .. }
      and position == first + i
    expect late == values
    return
  }

  @real.fill(name, first, edit late)
  expect late.is_empty()
  for i, place in places.filter_map(place => place) { track.stamps[place].value = values[i] }
}

// Each place is a hole and an offset into it, as in a fill.
fn Twin.repair(edit self, name: Str, places: Places, values: [Int]) {
  var late = List<LateSample<Int>>()
  edit track = @model.tracks.get(name) else {
    expect @real.repair(name, edit late) fails UnknownChannel { .. }
    return
  }

  period = track.rate.period()
  times = places.map(
    ((hole, offset)) => (track.holes().get(hole)?.0 else track.start_time()) + period * offset
  )
  for i, time in times {
    late.push(LateSample { position: Int((time - track.origin) / period), sample: values[i] })
  }

  refused = track.repair(times, values) else {
    @real.repair(name, edit late)
    expect late.is_empty()
    return
  }

  offered = late
  lowest = Int((refused - track.origin) / period)
  if track.find_lost(refused) is none {
    expect @real.repair(name, edit late) fails NotLost { position, .. } and position == lowest
  } else {
    expect @real.repair(name, edit late) fails DuplicatePosition { position, .. }
      and position == lowest
  }

  expect late == offered
}

fn Twin.take_before(edit self, time: Ticks) -> Twin {
  before = Twin { real: @real.take_before(in_seconds(time)), model: @model.before(time) }
  @model = @model.from(time)
  before
}

fn Twin.complete_piece(edit self, edit piece: Twin, from: Ticks, to: Ticks) {
  span = span_of(from, to)
  report = piece.model.mismatches_with_live(@model, from, to)
  if not report.is_empty() {
    expect @real.complete_piece(edit piece.real, span) fails Misaligned { channels }
      and channels == report
  } else if piece.model.find_track(time => time >= to) is some(too_long) {
    expect @real.complete_piece(edit piece.real, span) fails WrongSpan { name } and name == too_long
  } else if @model.find_track(time => time < from) is some(skipped) {
    expect @real.complete_piece(edit piece.real, span) fails SkippedPiece { name, time }
      and name == skipped
      and time == in_seconds(@model.tracks[name].start_time())
  } else {
    @real.complete_piece(edit piece.real, span)
    @model.complete_piece(edit piece.model, to)
  }
}

data TwinPiece { twin: Twin, from: Ticks, to: Ticks }

fn Twin.complete_pieces(edit self, edit pieces: [TwinPiece]) {
  var real =
    pieces.map(piece => Piece { bundle: piece.twin.real, span: span_of(piece.from, piece.to) })
  var model =
    pieces.map(piece => Waiting { model: piece.twin.model, from: piece.from, to: piece.to })
  expect real.map(piece => piece.can_hand_on()) == model.map(piece => piece.can_hand_on())

  refused = @model.tracks_that_cant_complete(model)
  if any i in 1..pieces.size { pieces[i].from < pieces[i - 1].to } {
    expect @real.complete_pieces(edit real) fails OutOfOrder { .. }
  } else if not refused.is_empty() {
    expect @real.complete_pieces(edit real) fails CantComplete { channels }
      and Set.of(channels.keys()) == refused
  } else {
    @real.complete_pieces(edit real)
    @model.complete_pieces(edit model)
  }

  for i, edit piece in pieces {
    piece.twin = Twin { real: real[i].bundle, model: model[i].model }
  }
}

fn Twin.shift(edit self, delay: Ticks) {
  @real.shift(in_seconds(delay))
  @model.shift(delay)
}

fn Twin.renumber(edit self) {
  @real.renumber()
  @model.renumber()
  expect @real.channels.all((_, channel) => channel.first == 0)
}

fn Join.call(self, edit earlier: Bundle<Int>, edit later: Bundle<Int>) {
  match self {
    :plain => earlier.join(edit later)
    :across_gap => earlier.join_across_gap(edit later)
  }
}

// The model has a stamp for each lost sample, so tests/largest_position.tests covers longer gaps.
fn Twin.can_model_gaps(self, later: Twin) -> Bool {
  not @model.tracks.any((name, track) => {
    later.model.tracks.get(name) is some(next) and track.periods_before(next) > 50_000
  })
}

// Joins a copy of `original`, so that a run can use the same clip again.
fn Twin.join(edit self, original: Twin, kind: Join) {
  var later = copy original, joined = copy @model
  expect @real.mismatches(later.real) == @model.mismatches(later.model)
  if kind is :across_gap {
    if not @can_model_gaps(later) { return }
    joined.mark_gaps(later.model)
  }

  report = joined.mismatches(later.model)
  if report.is_empty() {
    kind.call(edit @real, edit later.real)
    joined.join(edit later.model)
    @model = joined
  } else {
    expect kind.call(edit @real, edit later.real) fails Misaligned { channels }
      and channels == report
  }

  later.check()
  if original.model.tracks.get("a") is some(track) {
    later.check_answers(track.declared_start - second, track.next_time + second)
  }
}

// Steps act on `current`, and leave a piece that they cut from it in `spare`. Samples are numbered
// as they're made, so no two are alike.
data Run { current: Twin = Twin {}, spare: Twin = Twin {}, sample_count: Int = 0 }

fn Run.new(era: Era, setups: [Setup]) -> Run {
  var run = Run {}
  for i, setup in setups {
    name = Name.all[i].name
    run.current.declare(name, setup.rate, era.time + length_of(setup.rate, setup.lateness, :exact))
    for dropout in setup.dropouts {
      run.mark_lost(name, dropout.lost)
      run.append(name, dropout.then_held)
    }

    run.append(name, setup.packets)
  }

  run
}

fn Run.new_samples(edit self, count: Int) -> List<Int> {
  @sample_count += count
  numbers(@sample_count - count, @sample_count)
}

fn Run.packet_size(self, name: Str) -> Int { @current.model.tracks.get(name)?.rate.packet else 1 }

fn Run.mark_lost(edit self, name: Str, packets: Int) {
  @current.mark_lost(name, packets * @packet_size(name))
}

fn Run.append(edit self, name: Str, packets: Int) {
  values = @new_samples(packets * @packet_size(name))
  @current.add(name, values, (edit real) => real.append(name, values))
}

fn Run.split_at(edit self, time: Ticks) {
  (before, after) = @current.real.split_at(in_seconds(time))
  @spare = Twin { real: after, model: @current.model.from(time) }
  @current = Twin { real: before, model: @current.model.before(time) }
}

fn Run.take_before_each(edit self, cuts: [Ticks]) {
  times = cuts.map(cut => in_seconds(cut))
  if not cuts.is_sorted() {
    expect @current.real.take_before_each(times) fails BackwardSpan { .. }
    return
  }

  pieces = @current.real.take_before_each(times)
  expect pieces.size == cuts.size
  for i, cut in cuts {
    @spare = Twin { real: pieces[i], model: @current.model.before(cut) }
    @spare.check()
    @current.model = @current.model.from(cut)
  }
}

fn Run.slice_by(edit self, name: Str, from: Int, to: Int) {
  track = @current.model.tracks.get(name) else {
    expect @current.real.slice_by(name, from, to) fails UnknownChannel { .. }
    return
  }

  if to < from {
    expect @current.real.slice_by(name, from, to) fails BackwardSpan { .. }
    return
  }

  start = track.origin + length_of(track.rate, from, :exact)
  end = track.origin + length_of(track.rate, to, :exact)
  @spare = Twin {
    real: @current.real.slice_by(name, from * track.rate.packet, to * track.rate.packet),
    model: @current.model.between(start, end),
  }
}

// Shifts the spare bundle so that one channel starts just where it ends in the current one, which
// may or may not suit the others, and tries to join it.
fn Run.splice(edit self, name: Str) {
  earlier = @current.model.tracks.get(name) else return
  later = @spare.model.tracks.get(name) else return
  @spare.shift(earlier.next_time - later.start_time())
  @current.join(@spare, :plain)
}

// Records a new bundle that carries on from the current one, apart from its flaws, and tries to
// join it. Its channels are in the opposite order.
fn Run.join_sequel(edit self, flaws: [Flaw?], packets: Int, kind: Join) {
  swap(edit @current, edit @spare)
  @current = Twin {}
  for i, name in reverse Name.all {
    track = @spare.model.tracks.get(name.name) else continue
    var new_name: Text = name.name, rate = track.rate, start = track.next_time
    match flaws[i] {
      none => {}
      some(:missing) => continue
      some(:renamed) => new_name += "2"
      some(:rate(other)) => rate = other
      some(:start(offset, nudge)) => start += length_of(rate, offset, nudge)
      some(:start_era(era)) => start += era.time
    }

    @current.declare(new_name, rate, start)
    @append(new_name, packets)
  }

  swap(edit @current, edit @spare)
  @current.join(@spare, kind)
}

fn Run.take_step(edit self, step: Step) {
  match step {
    :declare(name, rate, start) => @current.declare(name.name, rate, @current.time_of(start))
    :push(name) => {
      values = @new_samples(1)
      @current.add(name.name, values, (edit real) => real.push(name.name, values[0]))
    }
    :append(name, packets) => @append(name.name, packets)
    :mark_lost(name, packets) => @mark_lost(name.name, packets)
    :fill(name, hole, offset, count) => @current.fill(name.name, hole, offset, @new_samples(count))
    :repair(name, places) => @current.repair(name.name, places, @new_samples(places.size))
    :split_at(near) => @split_at(@current.time_of(near))
    :take_before(near) => @spare = @current.take_before(@current.time_of(near))
    :take_before_era(era) => @spare = @current.take_before(era.time)
    :take_before_each(cuts) => @take_before_each(cuts.map(near => @current.time_of(near)))
    :complete_piece(one, other) => {
      (from, to) = @current.times_of(one, other)
      @current.complete_piece(edit @spare, from, to)
    }
    :complete_pieces(one, other) => {
      (from, to) = @current.times_of(one, other)
      var pieces = [TwinPiece { twin: @spare, from, to }]
      @current.complete_pieces(edit pieces)
      @spare = pieces[0].twin
    }
    :slice(one, other) => {
      (from, to) = @current.times_of(one, other)
      @spare = Twin {
        real: @current.real.slice(span_of(from, to)),
        model: @current.model.between(from, to),
      }
    }
    :slice_by(name, from, to) => @slice_by(name.name, from, to)
    :trim(one, other) => {
      (from, to) = @current.times_of(one, other)
      @current.real.trim(span_of(from, to))
      @current.model = @current.model.between(from, to)
    }
    :shift(rate, packets, nudge) => @current.shift(length_of(rate, packets, nudge))
    :shift_by_era(era) => @current.shift(era.time)
    :renumber => @current.renumber()
    :swap => swap(edit @current, edit @spare)
    :ask(one, other) => {
      (from, to) = @current.times_of(one, other)
      @current.check_answers(from, to)
      @spare.check_answers(from, to)
    }
    :split_at_nearest_cut(near) => if @current.model.nearest_cut(@current.time_of(near))
        is some(cut) {
      @split_at(cut)
    }
    :join => @current.join(@spare, :plain)
    :join_to_spare => @spare.join(@current, :plain)
    :splice(name) => @splice(name.name)
    :join_sequel(flaws, packets) => @join_sequel(flaws, packets, :plain)
    :join_across_gap => @current.join(@spare, :across_gap)
    :join_late_sequel(delays, packets) =>
      @join_sequel(delays.map(delay => some(Flaw.start(delay, :exact))), packets, :across_gap)
  }
}

type Setups = List<Setup> where 1 <= it.size <= 3

test "any run of calls agrees with the model" (era: Era, setups: Setups, steps: Steps) {
  var run = Run(era, setups)
  run.current.check()
  for step in steps {
    run.take_step(step)
    run.current.check()
    run.spare.check()
  }
}

// A run seldom draws several fills that are accepted, so this one does nothing else.
test "any run of fills agrees with the model" (
  era: Era,
  setup: Setup,
  fills: [(Few, Few, Few); 6],
) {
  var run = Run(era, [setup])
  for (hole, offset, count) in fills {
    run.take_step(:fill(:a, hole, offset, count))
    run.current.check()
    track = run.current.model.tracks["a"]
    run.current.check_answers(track.start_time(), track.next_time)
  }
}

test "any run of repairs agrees with the model" (era: Era, setup: Setup, repairs: [Places; 4]) {
  var run = Run(era, [setup])
  for places in repairs {
    run.take_step(:repair(:a, places))
    run.current.check()
  }
}

// A run seldom renumbers a bundle that has lost its beginning, so this one starts with that.
test "any run of calls on a renumbered bundle agrees with the model" (
  era: Era,
  setups: Setups,
  cut: Near,
  steps: FewSteps,
) {
  var run = Run(era, setups)
  end = run.current.model.tracks["a"].next_time
  for step in [Step.take_before(cut), :renumber] + steps[..] {
    run.take_step(step)
    run.current.check()
    run.spare.check()
    run.current.check_answers(min(era.time - second, end), end)
  }
}

// A run seldom completes a piece that's waiting, so this one takes two, and offers each of them
// with its own span and with wrong ones, after more has arrived.
test "completing a piece with any span agrees with the model" (
  era: Era,
  setups: Setups,
  cuts: (Near, Near),
  arrivals: [Packets; 3],
  step: Step?,
) {
  var run = Run(era, setups)
  (first_cut, second_cut) = run.current.times_of(cuts.0, cuts.1)
  var pieces = [run.current.take_before(first_cut), run.current.take_before(second_cut)]
  for i, packets in arrivals { run.append(Name.all[i].name, packets) }
  if step is some(other) { run.take_step(other) }

  times = [min(era.time, first_cut) - Rate.hourly.period() * 2, first_cut, second_cut]
  for (from, to) in [(1, 2), (0, 1), (1, 2), (0, 2)] {
    for edit piece in pieces {
      run.current.complete_piece(edit piece, times[from], times[to])
      run.current.check()
      piece.check()
    }
  }
}

type Index = Int where 0 <= it <= 3
data Round { arrivals: [Few; 3], length: Few, renumbers: Bool }

// This takes three pieces as samples arrive, and may disturb one of them or the live bundle. It
// then offers any of them in any order, and at last all of them.
test "completing any pieces together agrees with the model" (
  era: Era,
  setups: Setups,
  rounds: [Round; 3],
  disturbance: (Index, Step)?,
  offered: [Index; 3],
) {
  var run = Run(era, setups), pieces = List<TwinPiece>()
  var from = era.time - Rate.hourly.period() * 2, to = run.current.model.tracks["a"].next_time
  for round in rounds {
    to += length_of(setups[0].rate, round.length, :exact)
    pieces.push(TwinPiece { twin: run.current.take_before(to), from, to })
    from = to
    if round.renumbers { run.current.renumber() }
    for i, packets in round.arrivals { run.append(Name.all[i].name, packets) }
  }

  if disturbance is some((index, step)) {
    if index < 3 { swap(edit run.current, edit pieces[index].twin) }
    run.take_step(step)
    if index < 3 { swap(edit run.current, edit pieces[index].twin) }
  }

  for indexes in [offered, [0, 1, 2]] {
    chosen = indexes.filter(index => index < 3)
    var given = chosen.map(index => pieces[index])
    run.current.complete_pieces(edit given)
    for i, index in chosen { pieces[index] = given[i] }
    run.current.check()
    for piece in pieces { piece.twin.check() }
  }
}

test "a join reports the reason and size of each flaw" (
  era: Era,
  setups: [Setup; 3],
  flaws: [Flaw?; 3],
) {
  var run = Run(era, setups)
  run.join_sequel(flaws, 1, each(Join.all))
  run.current.check()
}

// Two rates that a run draws seldom share more than one cut, so these start together and last.
test "pictures and sound that start together are cut where the model says" (
  era: Era,
  one: Near,
  other: Near,
) {
  for (pictures, sound) in [(Rate.ntsc, Rate.studio_sound), (:film, :fields), (:pal, :cd_sound)] {
    var run = Run(era, [pictures, sound].map(rate => Setup { rate, lateness: 0, packets: 10 }))
    run.append("b", 10)
    (from, to) = run.current.times_of(one, other)
    run.current.check_answers(from, to)
  }
}
