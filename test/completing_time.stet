// Checks that completing an hour of 48 kHz sound in 3,600 pieces takes seconds at most, wherever
// its late samples are. A slow way gives the same answers, so no claim can see it.
import multirate { Bundle, Fraction, Piece, Span }

const rate = 48_000
const seconds = 3600
const packet = 480
const time_limit = 10s

// How much of the sound has arrived by each cut.
type Backlog = all_before_the_last_cut | all_after_the_last_cut | half_speed | one_packet_late

fn Backlog.arrived_by(self, cut: Int) -> Int {
  match self {
    :all_before_the_last_cut => if cut < seconds { 0 } else { rate * seconds }
    :all_after_the_last_cut => 0
    :half_speed => rate * cut / 2
    :one_packet_late => rate * cut - packet
  }
}

// A prime period shows up a sample that's out of place.
fn sample_at(position: Int) -> i16 { i16(position % 32_749) }

// Records up to this position, and loses this many samples of each packet.
fn receive(edit live: Bundle<i16>, end: Int, lost: Int) {
  for start in live.channel("audio").end()..end by packet {
    live.mark_lost("audio", lost)
    live.append("audio", List.filled_by(packet - lost, i => sample_at(start + lost + i)))
  }
}

fn sound() -> Bundle<i16> {
  var bundle = Bundle<i16>.new()
  bundle.declare("audio", Fraction(rate), Fraction(0))
  bundle
}

fn take_piece(edit live: Bundle<i16>, cut: Int) -> Piece<i16> {
  Piece { bundle: live.take_before(Fraction(cut)), span: Span(Fraction(cut - 1), Fraction(cut)) }
}

fn check_completing(backlog: Backlog, lost: Int, expected: [Bundle<i16>]) {
  var live = sound(), pieces = List<Piece<i16>>()
  for cut in 1..=seconds {
    receive(edit live, backlog.arrived_by(cut), lost)
    pieces.push(take_piece(edit live, cut))
  }

  receive(edit live, rate * seconds, lost)
  began = Clock.monotonic()
  live.complete_pieces(edit pieces)
  elapsed = Clock.monotonic() - began
  if elapsed > time_limit { panic("completing {backlog} took {elapsed}") }
  for i, piece in pieces {
    if piece.bundle != expected[i] { panic("piece {i} of {backlog} is wrong") }
  }
}

fn main() {
  for lost in [0, 1] {
    var hour = sound()
    receive(edit hour, rate * seconds, lost)
    expected = hour.take_before_each(List.filled_by(seconds, i => Fraction(i + 1)))
    for backlog in Backlog.all { check_completing(backlog, lost, expected) }
  }
}
