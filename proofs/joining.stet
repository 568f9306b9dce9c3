// Lemmas for rules/joining.stet.
part of proved

proof fn shifting_closes_the_distance(
  earlier: Channel<Int>,
  later: Channel<Int>,
  moved: Channel<Int>,
  delay: Fraction,
) {
  spec end = earlier.timing.exact_time(earlier.next_position())
  spec next = later.timing.exact_time(later.first)

  require moved.is_shift_of(later, delay), delay.value().equals(end.minus(next))

  claim end.equals(moved.timing.exact_time(moved.first))

  end.equals_compare_alike(next.plus(delay.value()), moved.timing.exact_time(moved.first))
}
