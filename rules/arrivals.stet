// Terms for what has arrived since a cut, which the rules and proofs of both ways to complete use.
// `whole` is a channel that got everything, and was never cut.
part of proved

// Whether `whole` goes on from `earlier`, and `live` has all of it from where `rest` began.
spec fn got_the_same(
  whole: Channel<Int>,
  earlier: Channel<Int>,
  live: Channel<Int>,
  rest: Channel<Int>,
) -> Bool {
  whole.contains(earlier)
    and whole.first == earlier.first
    and is_end_of(live, whole)
    and live.first == rest.first
}

// Whether `live` has all of `whole` from some position on, and is closed just if that is.
spec fn is_end_of(live: Channel<Int>, whole: Channel<Int>) -> Bool {
  whole.contains(live)
    and live.next_position() == whole.next_position()
    and live.is_cut_short == whole.is_cut_short
}
