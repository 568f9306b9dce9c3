// The rules of joining that span several calls.
part of proved

// Each of the later bundle's samples and losses has the same time after either join.
pub proof fn joining_moves_no_sample(
  earlier: Channel<Int>,
  later: Channel<Int>,
  joined: Channel<Int>,
  lost: Int,
  position: Int,
) {
  require earlier.lines_up_with(later, lost), joined.is_join_of(earlier, later, lost)
  require later.first <= position < later.next_position()

  spec renumbered = earlier.next_position() + lost + position - later.first

  claim joined.at(renumbered) == later.at(position)
  claim joined.timing.exact_time(renumbered).equals(later.timing.exact_time(position))
}

// Giving its samples away never makes a bundle complete for a span that it wasn't complete for.
pub fn join_and_ask(
  take earlier: Bundle<Int>,
  later: Bundle<Int>,
  is_across_gap: Bool,
  span: Span,
) -> Bool {
  claim if succeeds and result {
    every _, channel in later.channels { channel.holds_all_of(span) }
  }

  var emptied = copy later
  if is_across_gap { earlier.join_across_gap(edit emptied) } else { earlier.join(edit emptied) }
  emptied.is_complete(span)
}

// Whether or not a join is refused, the two bundles still hold every sample between them, once and
// in order. Sample can't be copied here, so that doesn't come from a hidden copy.
pub fn try_to_join<Sample: Owned>(
  take earlier: Bundle<Sample>,
  take later: Bundle<Sample>,
) -> (Bundle<Sample>, Bundle<Sample>) {
  claim every name: Text {
    identical(
      samples_of(result.0, name) + samples_of(result.1, name),
      samples_of(old earlier, name) + samples_of(old later, name),
    )
  }

  earlier.join(edit later) catch Misaligned(_) {}
  (earlier, later)
}

spec fn samples_of<Sample: Owned>(bundle: Bundle<Sample>, name: Text) -> [Sample] {
  if bundle.channels.has(name) { bundle.channels[name].samples } else { [] }
}

// A user can repair a recording by the report. If a channel has the same rate in both bundles, then
// one shift by its reported gap or overlap lines it up.
pub fn shift_as_reported(earlier: Bundle<Int>, later: Bundle<Int>, name: Text) -> Bundle<Int> {
  require earlier.channels.has(name), later.channels.has(name)
  require earlier.channels[name].timing.rate == later.channels[name].timing.rate
  claim earlier.channels[name].lines_up_with(result.channels[name], 0)
  claim if earlier.channels[name].has_room_for(later.channels[name].length()) {
    not earlier.is_mismatched(result, name)
  }

  delay = match earlier.mismatches(later).get(name) {
    some(:gap(length)) => length.neg()
    some(:overlap(length)) => length
    else => return later
  }

  var repaired = copy later
  repaired.shift(delay)
  proof shifting_closes_the_distance(
    earlier.channels[name],
    later.channels[name],
    repaired.channels[name],
    delay,
  )
  repaired
}
