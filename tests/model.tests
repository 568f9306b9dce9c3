// A slow, plain model of a bundle, written from SPEC.md and NOTES.md. It has no fractions and no
// positions: it stamps each sample with its time as it arrives, and cuts by looking at every stamp.
import multirate { Fraction, Mismatch }

// A tick is short enough that nanoseconds and all of the periods below are whole numbers of them.
pub type Ticks = i128
pub const second: Ticks = 441_000_000_000_000

pub fn in_seconds(ticks: Ticks) -> Fraction {
  Fraction.parse("{ticks}/{second}") else panic("that's a fraction")
}

// `packet` is how many samples arrive together. Eight packets of 48 kHz last five NTSC frames.
pub table Rate | samples: Int  | seconds: Int | packet: Int {
  ntsc         | 30_000        | 1001         | 1
  film         | 24_000        | 1001         | 1
  fields       | 60_000        | 1001         | 2
  pal          | 25            | 1            | 1
  studio_sound | 48_000        | 1            | 1001
  cd_sound     | 44_100        | 1            | 147
  sensor       | 10            | 3            | 1
  hourly       | 1             | 3600         | 1
  gigahertz    | 1_000_000_000 | 1            | 3
}

pub fn Rate.fraction(self) -> Fraction { Fraction(@samples, @seconds) }

pub fn Rate.period(self) -> Ticks { second * @seconds / @samples }

expect Rate.all.all(rate => rate.period() * rate.samples == second * rate.seconds)

// A sample that was lost has a stamp and no value.
pub data Stamped { time: Ticks, value: Int? }

pub data Track {
  rate: Rate,
  declared_start: Ticks,
  origin: Ticks,  // The time of position 0.
  stamps: List<Stamped> = [],
  next_time: Ticks,
  is_closed: Bool = false,
}

pub fn Track.start_time(self) -> Ticks { @stamps.first()?.time else @next_time }

pub fn Track.add(edit self, value: Int?) {
  @stamps.push(Stamped { time: @next_time, value })
  @next_time += @rate.period()
}

// Returns the start and the end of each longest run among these samples' times.
fn Track.runs_of(self, times: [Ticks]) -> List<(Ticks, Ticks)> {
  var runs = List<(Ticks, Ticks)>()
  for time in times {
    if runs.last()?.1 != time { runs.push((time, time)) }
    runs[runs.size - 1].1 += @rate.period()
  }

  runs
}

pub fn Track.holes(self) -> List<(Ticks, Ticks)> {
  @runs_of(@stamps.filter(sample => sample.value is none).map(sample => sample.time))
}

pub fn Track.find_lost(self, time: Ticks) -> Int? {
  @stamps.find_where(sample => sample.time == time and sample.value is none)
}

// Gives each time its value, or else returns the earliest that isn't lost or is given twice.
pub fn Track.repair(edit self, times: [Ticks], values: [Int]) -> Ticks? {
  refused =
    times.filter(time => @find_lost(time) is none or times.count(other => other == time) > 1)
  if not refused.is_empty() { return refused.min() }
  for edit sample in @stamps {
    if times.find(sample.time) is some(i) { sample.value = values[i] }
  }

  none
}

fn Track.keep(edit self, from: Ticks, to: Ticks) {
  if @stamps.first_where(sample => sample.time >= to) is some(cut_off) {
    @next_time = cut_off.time
    @is_closed = true
  }

  @stamps.retain(sample => from <= sample.time < to)
}

pub data Model { tracks: Map<Text, Track> = Map() }

pub fn Model.between(self, from: Ticks, to: Ticks) -> Model {
  var part = copy self
  for _, edit track in part.tracks { track.keep(from, to) }
  part
}

// The first half of a cut is closed, wherever the cut falls.
pub fn Model.before(self, time: Ticks) -> Model {
  var half = @between(i128.min_value(), time)
  for _, edit track in half.tracks { track.is_closed = true }
  half
}

pub fn Model.from(self, time: Ticks) -> Model { @between(time, i128.max_value()) }

pub fn Model.shift(edit self, delay: Ticks) {
  for _, edit track in @tracks {
    track.declared_start += delay
    track.origin += delay
    track.next_time += delay
    for edit sample in track.stamps { sample.time += delay }
  }
}

pub fn Model.renumber(edit self) {
  for _, edit track in @tracks { track.origin = track.start_time() }
}

fn Track.mismatch(self, later: Track) -> Mismatch? {
  if @rate != later.rate {
    return :different_rates(@rate.fraction(), later.rate.fraction())
  }

  gap = later.start_time() - @next_time
  if gap > 0 { return :gap(in_seconds(gap)) }
  if gap < 0 { return :overlap(in_seconds(-gap)) }
  none
}

pub fn Model.mismatches(self, later: Model) -> Map<Text, Mismatch> {
  var found = Map<Text, Mismatch>()
  for name in @tracks.keys() + later.tracks.keys() {
    match (@tracks.get(name), later.tracks.get(name)) {
      (some(track), some(next)) => if track.mismatch(next) is some(reason) { found[name] = reason }
      (some(_), none) => found[name] = :only_in_earlier
      (none, _) => found[name] = :only_in_later
    }
  }

  found
}

// Marks as lost each gap that's a whole number of periods, after which that track lines up.
pub fn Model.mark_gaps(edit self, later: Model) {
  for name, edit track in @tracks {
    next = later.tracks.get(name) else continue
    for _ in 0..track.periods_before(next) { track.add(none) }
  }
}

// Returns the length of a gap in periods, or 0 unless it's a whole number that positions can count.
pub fn Track.periods_before(self, later: Track) -> Int {
  gap = later.start_time() - @next_time
  if @rate != later.rate or gap < 0 or gap % @rate.period() != 0 { return 0 }
  end = (later.next_time - @origin) / @rate.period()
  if end > Int.max_value() { 0 } else { Int(gap / @rate.period()) }
}

// The later samples keep their stamps, so a join that moved one would show.
pub fn Model.join(edit self, edit later: Model) {
  for name, edit track in @tracks {
    next = later.tracks[name]
    track.stamps.extend(next.stamps)
    track.next_time = next.next_time
    track.is_closed = next.is_closed
  }

  for _, edit track in later.tracks {
    track.next_time = track.start_time()
    track.stamps.clear()
    track.is_closed = true
  }
}

// Whether the live track has the same sample times and doesn't overlap this piece, and every time
// between the two is another piece's.
fn Track.lines_up_with_live(self, live: Track, from: Ticks, to: Ticks) -> Bool {
  gap = live.start_time() - @next_time
  if @rate != live.rate or gap < 0 or gap % @rate.period() != 0 { return false }
  wanted_from = if @stamps.is_empty() { max(@next_time, from) } else { @next_time }
  @count_due_before(min(live.start_time(), to)) <= @count_due_before(wanted_from)
}

pub fn Model.mismatches_with_live(
  self,
  live: Model,
  from: Ticks,
  to: Ticks,
) -> Map<Text, Mismatch> {
  var found = @mismatches(live)
  for name, track in @tracks {
    if live.tracks.get(name) is some(next) and track.lines_up_with_live(next, from, to) {
      found.swap_remove(name)
    }
  }

  found
}

// Returns the first track that has a sample or a loss at such a time.
pub fn Model.find_track(self, is_wanted: fn(Ticks) -> Bool) -> Text? {
  for name, track in @tracks {
    if track.stamps.any(sample => is_wanted(sample.time)) { return name }
  }

  none
}

// Each of the piece's tracks ends where a cut at `to` would end it now.
pub fn Model.complete_piece(edit self, edit piece: Model, to: Ticks) {
  for name, edit track in piece.tracks {
    live = @tracks[name]
    cut = track.declared_start + track.count_due_before(to) * track.rate.period()
    track.stamps.extend(live.stamps.filter(sample => sample.time < to))
    track.next_time = max(track.next_time, min(cut, live.next_time))
    track.is_closed = true
  }

  self = @from(to)
}

pub data Waiting { model: Model, from: Ticks, to: Ticks }

pub fn Waiting.can_hand_on(self) -> Bool {
  @model.tracks.all((_, track) => {
    track.next_time >= @to and track.stamps.all(sample => @from <= sample.time < @to)
  })
}

// Returns the time of the first sample from `time` on, among those since `oldest` that this live
// track has been given, or else of the next that it expects.
fn Track.cut_at(self, time: Ticks, oldest: Ticks) -> Ticks {
  @next_time - max(0, @next_time - max(time, oldest)) / @rate.period() * @rate.period()
}

// Whether this live track and the pieces have each sample that's due in the spans just once, and no
// other from before the last cut. A piece has none from after its span, and late ones are in order.
fn Track.can_complete_all(self, name: Text, pieces: [Waiting]) -> Bool {
  var own = List<Ticks>(), late = List<Ticks>(), due = List<(Ticks, Ticks)>()
  for piece in pieces {
    track = piece.model.tracks.get(name) else return false
    gap = @start_time() - track.next_time
    if @rate != track.rate or gap < 0 or gap % @rate.period() != 0 { return false }
    oldest = pieces[0].model.tracks[name].start_time()
    (from, to) = (@cut_at(piece.from, oldest), @cut_at(piece.to, oldest))
    if track.start_time() > from or (to - track.origin) / @rate.period() > Int.max_value() {
      return false
    }

    due.push((from, to))
    for sample in track.stamps {
      if sample.time >= piece.to { return false }
      if sample.time < piece.from { late.push(sample.time) } else { own.push(sample.time) }
    }
  }

  last = pieces.last() else return true
  late += @stamps.map(sample => sample.time).filter(time => time < last.to)
  times = own + late
  late.is_sorted()
    and Set.of(times).size == times.size
    and times.all(time => due.any(((from, to)) => from <= time < to))
    and due.sum(((from, to)) => (to - from) / @rate.period()) == times.size
}

pub fn Model.tracks_that_cant_complete(self, pieces: [Waiting]) -> Set<Text> {
  names = @tracks.keys() + pieces.flat_map(piece => piece.model.tracks.keys())
  Set.of(names.filter(name => @tracks.get(name)?.can_complete_all(name, pieces) != true))
}

// Pools all the stamps, and gives each piece those of its span.
pub fn Model.complete_pieces(edit self, edit pieces: [Waiting]) {
  last_cut = pieces.last()?.to else return
  for name, live in @tracks {
    oldest = pieces[0].model.tracks[name].start_time()
    var pool = pieces.flat_map(piece => piece.model.tracks[name].stamps) + live.stamps
    pool.sort_by(sample => sample.time)
    for edit piece in pieces {
      edit track = piece.model.tracks[name]
      track.stamps = pool.filter(sample => piece.from <= sample.time < piece.to)
      track.next_time = live.cut_at(piece.to, oldest)
      track.is_closed = true
    }
  }

  self = @from(last_cut)
}

// Returns how many samples are due before a time, whether or not they're held.
fn Track.count_due_before(self, time: Ticks) -> i128 {
  if time <= @declared_start { 0 } else { (time - 1 - @declared_start) / @rate.period() + 1 }
}

pub fn Model.is_complete(self, from: Ticks, to: Ticks) -> Bool {
  @tracks.all((_, track) => {
    due = track.count_due_before(to) - track.count_due_before(from)
    track.stamps.count(sample => from <= sample.time < to and sample.value is not none) == due
  })
}

// Too many samples may be due to visit them all, so this lists the stretches between the held ones.
fn Track.missing(self, from: Ticks, to: Ticks) -> List<(Ticks, Ticks)> {
  var stretches = List<(Ticks, Ticks)>()
  var start = @declared_start + @count_due_before(from) * @rate.period()
  for sample in @stamps {
    if from <= sample.time < to and sample.value is not none {
      stretches.push((start, sample.time))
      start = sample.time + @rate.period()
    }
  }

  stretches.push((start, @declared_start + @count_due_before(to) * @rate.period()))
  stretches.filter(stretch => stretch.0 < stretch.1)
}

pub fn Model.missing(self, from: Ticks, to: Ticks) -> List<(Text, List<(Ticks, Ticks)>)> {
  @tracks.map((name, track) => (name, track.missing(from, to))).filter(entry => entry.1.size > 0)
}

fn Track.boundaries(self) -> List<Ticks> { @stamps.map(sample => sample.time) + [@next_time] }

pub fn Model.nearest_cut(self, target: Ticks) -> Ticks? {
  if @tracks.is_empty() { return target }
  var cuts = @tracks.value_at(0).boundaries()
  for _, track in @tracks {
    boundaries = Set.of(track.boundaries())
    cuts.retain(time => boundaries.has(time))
  }

  cuts.min_by(time => ((time - target).abs(), time))
}
