// Lemmas for rules/cutting.stet.
part of proved

proof fn neighboring_slices_make_one(
  whole: Channel<Int>,
  earlier: Channel<Int>,
  later: Channel<Int>,
  joined: Channel<Int>,
  left: Span,
  right: Span,
  both: Span,
) {
  require both.start == left.start, left.end == right.start, right.end == both.end
  require earlier.is_slice_of(whole, left), later.is_slice_of(whole, right)
  require joined.is_join_of(earlier, later, 0)
  claim joined.is_slice_of(whole, both)

  whole.has_one_division(later.first, left.end)
}
