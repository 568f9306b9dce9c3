// A recorder receives, cuts, completes and hands pieces on in any order. After each completion, its
// pieces and its live bundle have to be just what the same cuts give of all that has arrived.
import multirate { Bundle, CantComplete, Fraction, Span }
import ./helpers { Period, Start, renumbered, seconds }
import ./recorder { Few, Length, Recorder }

type Lead = Int where -20 <= it <= 20

// A channel gets all of its samples up to this far from the latest cut, and may lose the next.
data Arrival { lead: Lead, is_next_lost: Bool }

// `hand_on` keeps that many of the oldest pieces, and hands on any other that it may.
type Step = receive([Arrival; 3]) | cut(Length) | complete | hand_on(Few)
type Steps = List<Step> where it.size <= 30

fn Recorder.cut_afterward(self, span: Span) -> Bundle<Fraction> {
  @uncut.split_at(span.start).1.split_at(span.end).0
}

fn Recorder.take_step(edit self, step: Step) {
  match step {
    :receive(arrivals) => for i, arrival in arrivals {
      while @next_time("{i}").is_below(seconds(@cut + arrival.lead)) { @receive_next("{i}") }
      if arrival.is_next_lost { @lose_next("{i}") }
    }
    :cut(length) => @take_piece(length)
    :complete => {
      @live.complete_pieces(edit @waiting)
      for piece in @waiting { expect piece.bundle == @cut_afterward(piece.span) }
      expect @live == @uncut.split_at(seconds(@cut)).1
    }
    :hand_on(kept) => for index in reverse kept..@waiting.size {
      if not @waiting[index].can_hand_on() { continue }
      piece = @waiting.remove(index)
      expect piece.bundle == piece.bundle.slice(piece.span)
    }
  }
}

test "in any order of steps, completing gives what cutting afterward would" (
  timings: [(Start, Period); 3],
  steps: Steps,
) {
  var recorder = Recorder(timings)
  for step in steps { recorder.take_step(step) }
  recorder.take_step(:complete)
}

test "a piece can be handed on just when it's what it will be once everything has arrived" (
  timings: [(Start, Period); 3],
  steps: Steps,
) {
  var recorder = Recorder(timings)
  for step in steps { recorder.take_step(step) }
  recorder.take_step(:receive([Arrival { lead: 0, is_next_lost: false }; 3]))
  for piece in recorder.waiting {
    expect piece.can_hand_on() == (piece.bundle == recorder.cut_afterward(piece.span))
  }
}

type Detour = step(Step) | renumber(Few) | complete_one(Few) | complete_some(Few, Few)
type Detours = List<Detour> where it.size <= 30

// Completing only some of the pieces may be refused. Either way, it mustn't spoil the rest.
fn Recorder.take_detour(edit self, detour: Detour) {
  match detour {
    :step(:complete) => @live.complete_pieces(edit @waiting)
    :step(step) => @take_step(step)
    :renumber(index) => if edit @waiting.get(index) is some(piece) {
      piece.bundle.renumber()
    } else {
      @live.renumber()
    }
    :complete_one(index) => if edit @waiting.get(index) is some(piece) {
      @live.complete_piece(edit piece.bundle, piece.span) catch _ {}
    }
    :complete_some(from, to) => if from <= to <= @waiting.size {
      @live.complete_pieces(edit @waiting[from..to]) catch CantComplete(_) {}
    }
  }
}

test "completing all the pieces works after renumbering, and after completing only some" (
  timings: [(Start, Period); 3],
  detours: Detours,
) {
  var recorder = Recorder(timings)
  for detour in detours { recorder.take_detour(detour) }
  recorder.live.complete_pieces(edit recorder.waiting)
  for piece in recorder.waiting {
    expect renumbered(piece.bundle) == renumbered(recorder.cut_afterward(piece.span))
  }

  expect renumbered(recorder.live) == renumbered(recorder.uncut.split_at(seconds(recorder.cut)).1)
}
