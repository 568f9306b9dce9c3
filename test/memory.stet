// Checks that a short piece of a long recording holds only its own samples' memory, however it was
// cut. A list's spare room doesn't show in its value, so no claim or ordinary test can see this.
import multirate { BackwardSpan, Bundle, Fraction, Misaligned, Piece, Span }
import runtime
import tasks
import ./support/sound { no_sound, rate }

const seconds = 700  // At a byte a sample, this is 34 MB.
const piece_count = 12

type Way =
  | take_before
  | first_half
  | second_half
  | slice
  | trim
  | first_part
  | middle_part
  | last_part
  | first_completed
  | last_completed

fn long_recording() -> Bundle<u8> {
  var recording = no_sound<u8>()
  recording.append("audio", List.filled(rate * seconds, u8(1)))
  recording
}

// The same with 700,000 holes, whose list takes 17 MB.
fn patchy_recording() -> Bundle<u8> {
  var recording = no_sound<u8>()
  for _ in 0..seconds * 1000 {
    recording.mark_lost("audio", 47)
    recording.push("audio", 1)
  }

  recording
}

fn part_of(take recording: Bundle<u8>, cuts: [Int], index: Int) -> Bundle<u8> {
  var parts = recording.take_before_each(cuts.map(cut => Fraction(cut)))
  parts.push(recording)
  parts.remove(index)
}

// The whole recording arrives after the first two cuts, and goes into the third piece.
fn completed_piece(take recording: Bundle<u8>, index: Int) -> Bundle<u8> {
  var pieces = [(0, 1), (1, seconds - 1), (seconds - 1, seconds)].map(((from, to)) => Piece {
    bundle: recording.take_before(Fraction(if to == seconds { to } else { 0 })),
    span: Span(Fraction(from), Fraction(to)),
  })

  recording.complete_pieces(edit pieces) catch e { panic("{e}") }
  pieces.remove(index).bundle
}

fn one_second_of(take recording: Bundle<u8>, way: Way) -> Bundle<u8> {
  middle = Span(Fraction(10), Fraction(11))
  match way {
    :take_before => recording.take_before(Fraction(1))
    :first_half => recording.split_at(Fraction(1)).0
    :second_half => recording.split_at(Fraction(seconds - 1)).1
    :first_part => part_of(recording, [1, seconds], 0)
    :middle_part => part_of(recording, [0, 1, seconds], 1)
    :last_part => part_of(recording, [1, seconds - 1], 2)
    :first_completed => completed_piece(recording, 0)
    :last_completed => completed_piece(recording, 2)
    :slice => recording.slice(middle)
    :trim => {
      recording.trim(middle)
      recording
    }
  }
}

fn bytes_in_use() -> Int {
  _ = tasks.sleep(50ms)  // The runtime's figure can be 10 ms old.
  runtime.read(:memory) else panic("a native program knows its memory")
}

fn sample_count(bundles: [Bundle<u8>]) -> Int {
  bundles.sum(bundle => bundle.channels["audio"].samples.size)
}

// Without this, a figure that never moved would pass.
fn check_the_measure() {
  before = bytes_in_use()
  recordings = List.filled_by(3, _ => long_recording())
  held = bytes_in_use() - before
  if held < sample_count(recordings) / 2 { panic("three recordings took only {held} bytes") }
}

fn check_pieces<E>(samples_per_second: Int, record: fn() -> Bundle<u8> fails E)
    fails E | BackwardSpan {
  for way in Way.all {
    before = bytes_in_use()
    pieces = List.filled_by(piece_count, _ => one_second_of(record(), way))
    held = bytes_in_use() - before

    // The pieces need under 1 MB together, and would hold over 200 MB if each kept its recording's.
    if held > 8_000_000 {
      panic("{piece_count} one-second pieces by {way} hold {held} bytes")
    }

    if sample_count(pieces) != piece_count * samples_per_second {
      panic("{way} gave the wrong pieces")
    }
  }
}

// Checks that a bundle that was joined into another keeps nothing, whether that one was empty or
// not.
fn check_emptied<E>(record: fn() -> Bundle<u8> fails E) fails E | Misaligned {
  before = bytes_in_use()
  emptied = [(0, false), (0, true), (1, false), (1, true)].map(((cut, is_across_gap)) => {
    var (archive, later) = record().split_at(Fraction(cut))
    if is_across_gap { archive.join_across_gap(edit later) } else { archive.join(edit later) }
    later
  })

  held = bytes_in_use() - before
  if held > 8_000_000 { panic("{emptied.size} emptied bundles hold {held} bytes") }
  if sample_count(emptied) != 0 { panic("a join left samples behind") }
}

fn main() {
  check_the_measure()
  check_pieces(rate, long_recording)
  check_pieces(1000, patchy_recording)
  check_emptied(long_recording)
  check_emptied(patchy_recording)
}
