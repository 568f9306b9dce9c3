// Lemmas about a channel's positions.
part of channel

internal proof fn Channel.equals_if_it_reads_alike(self, other: Channel<Sample>) {
  require @contains(other), @length() == other.length(), @is_cut_short == other.is_cut_short
  claim identical(self, other)

  @first_due.equals_by_value(other.first_due)
  @matches_up_to(other, @next_position())
  @layout.equals_if_it_agrees(other.layout)
}

proof fn Channel.matches_up_to(self, other: Channel<Sample>, end: Int) {
  require @contains(other), @length() == other.length(), @first <= end <= @next_position()
  claim @layout.agrees_with(other.layout, end - @first)
  claim every i in 0..@index_at(end) { identical(@samples.get(i), other.samples.get(i)) }
  decreases end

  if end > @first { @matches_up_to(other, end - 1) }
}

proof fn Channel.lost_positions_have_no_samples(self, from: Int, to: Int) {
  require from <= to, @has_lost_all(from, to)
  claim @index_at(from) == @index_at(to)
  decreases to - from

  if from < to { @lost_positions_have_no_samples(from, to - 1) }
}

internal proof fn Channel.has_one_division(self, cut: Int, time: Fraction) {
  require @is_divided_at(cut, time)
  claim every other in @first..=@next_position() { @is_divided_at(other, time) == (other == cut) }
}

internal proof fn Channel.joins_across_marked_gap(
  self,
  earlier: Channel<Sample>,
  marked: Channel<Sample>,
  later: Channel<Sample>,
) {
  require marked.adds_only_losses_to(earlier),
    marked.can_join(later, 0),
    @is_join_of(marked, later, 0)
  claim @is_join_across_gap_of(earlier, later)

  prove every position in earlier.next_position()..marked.next_position() { @at(position) is none }
}
