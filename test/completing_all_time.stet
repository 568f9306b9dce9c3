// Checks that completing an hour of 48 kHz sound in 3,600 pieces takes seconds at most, wherever
// its late samples are. A slow way gives the same answers, so no claim can see it.
import multirate { Bundle, Fraction, Piece, Span }
import ./support/checks { Stopwatch, check, check_time }
import ./support/sound {
  hour_length, hour_of_sound, hour_seconds, no_sound, packet, rate, receive_packets, sample_at,
}

const time_limit = 10s

// How much of the sound has arrived by each cut.
type Backlog = all_before_the_last_cut | all_after_the_last_cut | half_speed | one_packet_late

fn Backlog.arrived_by(self, cut: Int) -> Int {
  match self {
    :all_before_the_last_cut => if cut < hour_seconds { 0 } else { hour_length }
    :all_after_the_last_cut => 0
    :half_speed => rate * cut / 2
    :one_packet_late => rate * cut - packet
  }
}

fn take_piece(edit live: Bundle<i16>, cut: Int) -> Piece<i16> {
  Piece { bundle: live.take_before(Fraction(cut)), span: Span(Fraction(cut - 1), Fraction(cut)) }
}

fn check_completing(backlog: Backlog, lost: Int, expected: [Bundle<i16>]) {
  var live = no_sound<i16>(), pieces = List<Piece<i16>>()
  for cut in 1..=hour_seconds {
    receive_packets(edit live, backlog.arrived_by(cut), lost, sample_at)
    pieces.push(take_piece(edit live, cut))
  }

  receive_packets(edit live, hour_length, lost, sample_at)
  watch = Stopwatch.start()
  live.complete_pieces(edit pieces)
  check_time(watch.elapsed(), time_limit, "completing {backlog}")
  for i, piece in pieces {
    check(piece.bundle == expected[i], "piece {i} of {backlog} is right")
  }
}

fn main() {
  for lost in [0, 1] {
    var hour = hour_of_sound(lost, sample_at)
    expected = hour.take_before_each(List.filled_by(hour_seconds, i => Fraction(i + 1)))
    for backlog in Backlog.all { check_completing(backlog, lost, expected) }
  }
}
