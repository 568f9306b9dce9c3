// A recorder's channels fall behind its cuts by any amount. If it completes its pieces one by one
// before it cuts again, they and the live bundle have to be just what the same cuts give of all
// that has arrived.
import ./helpers { Period, Start }
import ./recorder { Few, Length, Recorder }

type Lengths = List<Length> where it.size <= 4

data Arrival { held: Few, is_next_lost: Bool }

// Pieces of these lengths are taken, and then more arrives in each channel.
data Round { lengths: Lengths, arrivals: [Arrival; 3] }
type Rounds = List<Round> where it.size <= 8

fn Recorder.play(edit self, round: Round) {
  for length in round.lengths { @take_piece(length) }
  for i, arrival in round.arrivals {
    for _ in 0..arrival.held { @receive_next("{i}") }
    if arrival.is_next_lost { @lose_next("{i}") }
  }
}

test "completing the waiting pieces gives what cutting afterward would" (
  timings: [(Start, Period); 3],
  rounds: Rounds,
) {
  var recorder = Recorder(timings)
  for round in rounds {
    recorder.play(round)
    var rest = copy recorder.uncut
    for edit piece in recorder.waiting {
      expected = rest.take_before(piece.span.end)
      if piece.bundle.is_complete(piece.span) { continue }
      recorder.live.complete_piece(edit piece.bundle, piece.span)
      expect piece.bundle == expected
    }

    expect recorder.live == rest
  }

  // The pieces that were left out can still be completed, after the later ones.
  for edit piece in recorder.waiting {
    recorder.live.complete_piece(edit piece.bundle, piece.span)
    expected = recorder.uncut.take_before(piece.span.end)
    expect piece.bundle == expected
  }

  expect recorder.live == recorder.uncut
}

test "each piece can be completed from its own part of the live bundle" (
  timings: [(Start, Period); 3],
  rounds: Rounds,
) {
  var recorder = Recorder(timings)
  for round in rounds {
    recorder.play(round)
    cuts = recorder.waiting.map(piece => piece.span.end)
    var late = recorder.live.take_before_each(cuts)
    for i, edit piece in recorder.waiting { late[i].complete_piece(edit piece.bundle, piece.span) }

    var rest = copy recorder.uncut
    expected = rest.take_before_each(cuts)
    expect recorder.waiting.map(piece => piece.bundle) == expected and recorder.live == rest
  }
}
