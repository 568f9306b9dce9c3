// A live bundle that's cut into pieces, beside one that gets the same samples and is never cut.
import multirate { Bundle, Fraction, Piece }
import ./helpers { Period, Plan, Start, seconds, span_between }

pub type Few = Int where 0 <= it <= 4
pub type Length = Int where 0 <= it <= 20

// Each sample is its own time, which renumbering doesn't change. `cut` is the tick of the latest
// cut, and the first piece's span begins before any channel does.
pub data Recorder {
  uncut: Bundle<Fraction>,
  live: Bundle<Fraction>,
  waiting: List<Piece<Fraction>> = [],
  cut: Int = -12,
}

// Each channel is named after its index.
pub fn Recorder.new(timings: [(Start, Period)]) -> Recorder {
  var empty = Bundle<Fraction>.new()
  for i, (start, period) in timings {
    empty.declare("{i}", Plan { start, period, count: 0 }.rate(), seconds(start))
  }

  Recorder { uncut: empty, live: empty }
}

pub fn Recorder.next_time(self, name: Str) -> Fraction { @uncut.channel(name).end_time() }

pub fn Recorder.receive_next(edit self, name: Str) {
  sample = @next_time(name)
  @live.push(name, sample)
  @uncut.push(name, sample)
}

pub fn Recorder.lose_next(edit self, name: Str) {
  @live.mark_lost(name, 1)
  @uncut.mark_lost(name, 1)
}

pub fn Recorder.take_piece(edit self, length: Length) {
  span = span_between(@cut, @cut + length)
  @cut += length
  @waiting.push(Piece { bundle: @live.take_before(span.end), span })
}
