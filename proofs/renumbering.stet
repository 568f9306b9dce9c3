// Lemmas for rules/renumbering.stet.
part of proved

// The same samples are missing from any span, under their new numbers.
proof fn renumbering_keeps_what_is_missing(
  original: Channel<Int>,
  renumbered: Channel<Int>,
  position: Whole,
  span: Span,
) {
  spec before = Whole { number: original.first + position.number }

  require renumbered.is_renumbering_of(original)

  claim renumbered.is_missing(position, span) == original.is_missing(before, span)

  spec time = renumbered.timing.exact_time(position.number)
  time.equals_compare_alike(original.timing.exact_time(before.number), span.start.value())
  time.equals_compare_alike(original.timing.exact_time(before.number), span.end.value())
}

proof fn renumbering_keeps_completeness(
  original: Channel<Int>,
  renumbered: Channel<Int>,
  span: Span,
) {
  require renumbered.is_renumbering_of(original)
  claim renumbered.holds_all_of(span) == original.holds_all_of(span)

  // Whatever one of them lacks, the other lacks too.
  prove every position: Whole {
    if renumbered.is_missing(position, span) { not original.holds_all_of(span) }
  }

  prove every position: Whole {
    if original.is_missing(position, span) { not renumbered.holds_all_of(span) }
  } by {
    renumbering_keeps_what_is_missing(
      original,
      renumbered,
      Whole { number: position.number - original.first },
      span,
    )
  }
}

proof fn renumbering_keeps_the_start(original: Channel<Int>, renumbered: Channel<Int>) {
  require renumbered.is_renumbering_of(original)
  claim original.timing.exact_time(original.first).equals(renumbered.timing.exact_time(0))
}
