import multirate { Bundle, Fraction, Span }

pub fn numbers(from: Int, to: Int) -> List<Int> { List.filled_by(to - from, i => from + i) }

// About two seconds of three channels. Each sample is its own position.
pub fn recording() -> Bundle<Int> {
  var bundle = Bundle<Int>.new()
  bundle.declare("video", Fraction(25), Fraction(0))
  bundle.declare("audio", Fraction(100), Fraction(1, 100))
  bundle.declare("sensor", Fraction(10, 3), Fraction(-1, 10))
  bundle.append("video", numbers(0, 50))
  bundle.append("audio", numbers(0, 200))
  bundle.append("sensor", numbers(0, 7))
  bundle
}

// Generated tests use a model that needs no fractions. Time is counted in ticks, and each sample is
// the tick at which it was taken.
const ticks_per_second = 60

pub type Tick = Int where -60 <= it <= 200
pub type Start = Int where -12 <= it <= 12
pub type Period = Int where 1 <= it <= 12
pub type Count = Int where 0 <= it <= 40
pub data Plan { start: Start, period: Period, count: Count }
pub type Plans = List<Plan> where it.size <= 4

pub fn seconds(ticks: Int) -> Fraction { Fraction(ticks, ticks_per_second) }

pub fn Plan.rate(self) -> Fraction { Fraction(ticks_per_second, @period) }

pub fn Plan.samples(self) -> List<Int> { List.filled_by(@count, i => @start + i * @period) }

// Each channel is named after its plan's index.
pub fn record(plans: [Plan]) -> Bundle<Int> {
  var bundle = Bundle<Int>.new()
  for i, plan in plans {
    bundle.declare("{i}", plan.rate(), seconds(plan.start))
    bundle.append("{i}", plan.samples())
  }

  bundle
}

pub fn samples_of(bundle: Bundle<Int>) -> List<List<Int>> {
  bundle.channels.map((_, channel) => channel.samples)
}

pub fn samples_where(plans: [Plan], keep: fn(Int) -> Bool) -> List<List<Int>> {
  plans.map(plan => plan.samples().filter(tick => keep(tick)))
}

// Whether the bundle gives every sample the time at which it was really taken.
pub fn is_on_time(bundle: Bundle<Int>) -> Bool {
  bundle.channels.all((_, channel) => every i, tick in channel.samples {
    channel.timing.time_of(channel.first + i) == seconds(tick)
  })
}

pub fn span_between(a: Int, b: Int) -> Span { Span(seconds(min(a, b)), seconds(max(a, b))) }

// Video at 25 a second, and a gps at 1 a second.
pub fn video_and_gps<Sample: Owned>(
  take frames: List<Sample>,
  take readings: List<Sample>,
  video_start: Fraction = Fraction(0),
  gps_start: Fraction = Fraction(0),
) -> Bundle<Sample> {
  var bundle = Bundle<Sample>.new()
  bundle.declare("video", Fraction(25), video_start)
  bundle.declare("gps", Fraction(1), gps_start)
  bundle.append("video", frames)
  bundle.append("gps", readings)
  bundle
}

// Five seconds of video, and a gps that has fallen two readings behind.
pub fn lagging_recording() -> Bundle<Int> { video_and_gps(numbers(0, 125), numbers(0, 3)) }

// A gps at 1 a second from 0 s, with positions `0..count`. Each reading is its own position.
pub fn gps(count: Int, lost: [Int] = []) -> Bundle<Int> {
  var bundle = Bundle<Int>.new()
  bundle.declare("gps", Fraction(1), Fraction(0))
  for position in 0..count {
    if lost.has(position) { bundle.mark_lost("gps", 1) } else { bundle.push("gps", position) }
  }

  bundle
}

// Five seconds in which video lost frames 50..53, and the gps lost readings 2..4.
fn with_dropouts<Sample: Owned>(make: fn(Int) -> Sample) -> Bundle<Sample> {
  var bundle = video_and_gps(numbers(0, 50).map(number => make(number)), [make(0), make(1)])
  bundle.mark_lost("video", 3)
  bundle.append("video", numbers(53, 125).map(number => make(number)))
  bundle.mark_lost("gps", 2)
  bundle.push("gps", make(4))
  bundle
}

pub fn patchy_recording() -> Bundle<Int> { with_dropouts(number => number) }

// A sample that can't be copied, so a call that gives the right answer for these has moved them.
pub unique type Buffer { pub number: Int }

pub fn buffers(from: Int, to: Int) -> List<Buffer> {
  numbers(from, to).map(number => Buffer { number })
}

pub fn patchy_buffers() -> Bundle<Buffer> { with_dropouts(number => Buffer { number }) }

// Each channel's numbers, once each is known to be at its number of sample periods from 0 s.
pub fn numbers_in<Sample: Owned>(
  bundle: Bundle<Sample>,
  number_of: fn(Sample) -> Int,
) -> List<List<Int>> {
  bundle.channels.map((_, channel) => {
    found = channel.samples.map(sample => number_of(sample))
    expect channel.held().map(held => number_of(held.sample)) == found
    expect channel.held()
        .map(held => channel.timing.time_of(held.position).mul(channel.timing.rate))
      == found.map(number => Fraction(number))
    found
  })
}

pub fn renumbered<Sample: Owned>(take bundle: Bundle<Sample>) -> Bundle<Sample> {
  bundle.renumber()
  bundle
}

// Each channel's holes, as in "50..51 52..53".
pub fn holes_of<Sample: Owned>(bundle: Bundle<Sample>) -> List<Text> {
  bundle.channels.map((_, channel) => channel.holes().map(hole => "{hole}").join(" "))
}

// Each channel's positions, as in "0..100 closed".
pub fn ranges_of<Sample: Owned>(bundle: Bundle<Sample>) -> List<Text> {
  bundle.channels.map((_, channel) => {
    state = if channel.is_cut_short { "closed" } else { "open" }
    "{channel.first}..{channel.end()} {state}"
  })
}

pub fn whole_seconds(from: Int, to: Int) -> Span { Span(Fraction(from), Fraction(to)) }

pub fn message_of<E: Shown>(call: fn() fails E) -> Text {
  call() catch e { return "{e}" }
  "accepted"
}
