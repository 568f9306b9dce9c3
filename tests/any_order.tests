// A recorder receives, cuts and completes in any order. After each completion, its pieces and its
// live bundle have to be just what the same cuts give of all that has arrived.
import multirate { Bundle, Piece, Span }
import ./helpers { Period, Plan, Start, record, seconds, span_between }

type Few = Int where 0 <= it <= 4
type Length = Int where 0 <= it <= 20

data Arrival { held: Few, is_next_lost: Bool }
type Step = receive([Arrival; 3]) | cut(Length) | complete
type Steps = List<Step> where it.size <= 30

// The first piece's span begins before any channel does.
data Recorder {
  uncut: Bundle<Int>,
  live: Bundle<Int>,
  waiting: List<Piece<Int>> = [],
  cut: Int = -12,
}

fn Recorder.new(timings: [(Start, Period)]) -> Recorder {
  empty = record(timings.map(((start, period)) => Plan { start, period, count: 0 }))
  Recorder { uncut: empty, live: empty }
}

// Each sample is its own position.
fn receive(edit bundle: Bundle<Int>, arrivals: [Arrival]) {
  for i, arrival in arrivals {
    for _ in 0..arrival.held { bundle.push("{i}", bundle.channel("{i}").end()) }
    if arrival.is_next_lost { bundle.mark_lost("{i}", 1) }
  }
}

fn Recorder.cut_afterward(self, span: Span) -> Bundle<Int> {
  @uncut.split_at(span.start).1.split_at(span.end).0
}

fn Recorder.take_step(edit self, step: Step) {
  match step {
    :receive(arrivals) => {
      receive(edit @live, arrivals)
      receive(edit @uncut, arrivals)
    }
    :cut(length) => {
      span = span_between(@cut, @cut + length)
      @cut += length
      @waiting.push(Piece { bundle: @live.take_before(span.end), span })
    }
    :complete => {
      @live.complete_pieces(edit @waiting)
      for piece in @waiting { expect piece.bundle == @cut_afterward(piece.span) }
      expect @live == @uncut.split_at(seconds(@cut)).1
    }
  }
}

test "in any order of steps, completing gives what cutting afterward would" (
  timings: [(Start, Period); 3],
  steps: Steps,
) {
  var recorder = Recorder(timings)
  for step in steps { recorder.take_step(step) }
  recorder.take_step(:complete)
}
