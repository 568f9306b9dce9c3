// A recorder's channels fall behind its cuts by any amount. If it completes its pieces one by one
// before it cuts again, they and the live bundle have to be just what the same cuts give of all
// that has arrived.
import multirate { Bundle, Span }
import ./helpers { Period, Plan, Start, record, seconds, span_between }

type Few = Int where 0 <= it <= 4
type Length = Int where 0 <= it <= 20
type Lengths = List<Length> where it.size <= 4

data Arrival { held: Few, is_next_lost: Bool }

// Pieces of these lengths are taken, and then more arrives in each channel.
data Round { lengths: Lengths, arrivals: [Arrival; 3] }
type Rounds = List<Round> where it.size <= 8

data Piece { span: Span, bundle: Bundle<Int> }

// The first piece's span begins before any channel does.
data Recorder { uncut: Bundle<Int>, live: Bundle<Int>, pieces: List<Piece> = [], cut: Int = -12 }

fn Recorder.new(timings: [(Start, Period)]) -> Recorder {
  empty = record(timings.map(((start, period)) => Plan { start, period, count: 0 }))
  Recorder { uncut: empty, live: empty }
}

// Each sample is its own position.
fn receive(edit bundle: Bundle<Int>, arrivals: [Arrival]) {
  for i, arrival in arrivals {
    for _ in 0..arrival.held { bundle.push("{i}", bundle.channel("{i}").end()) }
    if arrival.is_next_lost { bundle.mark_lost("{i}", 1) }
  }
}

fn Recorder.play(edit self, round: Round) {
  for length in round.lengths {
    span = span_between(@cut, @cut + length)
    @cut += length
    @pieces.push(Piece { span, bundle: @live.take_before(seconds(@cut)) })
  }

  receive(edit @live, round.arrivals)
  receive(edit @uncut, round.arrivals)
}

test "completing the waiting pieces gives what cutting afterward would" (
  timings: [(Start, Period); 3],
  rounds: Rounds,
) {
  var recorder = Recorder(timings)
  for round in rounds {
    recorder.play(round)
    var rest = copy recorder.uncut
    for edit piece in recorder.pieces {
      expected = rest.take_before(piece.span.end)
      if piece.bundle.is_complete(piece.span) { continue }
      recorder.live.complete_piece(edit piece.bundle, piece.span)
      expect piece.bundle == expected
    }

    expect recorder.live == rest
  }

  // The pieces that were left out can still be completed, after the later ones.
  for edit piece in recorder.pieces {
    recorder.live.complete_piece(edit piece.bundle, piece.span)
    expected = recorder.uncut.take_before(piece.span.end)
    expect piece.bundle == expected
  }

  expect recorder.live == recorder.uncut
}

test "each piece can be completed from its own part of the live bundle" (
  timings: [(Start, Period); 3],
  rounds: Rounds,
) {
  var recorder = Recorder(timings)
  for round in rounds {
    recorder.play(round)
    cuts = recorder.pieces.map(piece => piece.span.end)
    var late = recorder.live.take_before_each(cuts)
    for i, edit piece in recorder.pieces { late[i].complete_piece(edit piece.bundle, piece.span) }

    var rest = copy recorder.uncut
    expected = rest.take_before_each(cuts)
    expect recorder.pieces.map(piece => piece.bundle) == expected and recorder.live == rest
  }
}
