// The rules of renumbering that span several calls.
part of proved

// Every channel begins at position 0, and a second call changes nothing.
pub fn renumber_twice(original: Bundle<Int>) -> (Bundle<Int>, Bundle<Int>) {
  claim every _, channel in result.0.channels { channel.first == 0 }
  claim result.1 == result.0

  var once = copy original
  once.renumber()
  var twice = copy once
  twice.renumber()
  (once, twice)
}

// Renumbering never makes a span look complete, or incomplete.
pub fn renumber_and_ask(original: Bundle<Int>, span: Span) -> Bool {
  claim result == every _, channel in original.channels { channel.holds_all_of(span) }

  var bundle = copy original
  bundle.renumber()
  prove every name, channel in bundle.channels {
    channel.holds_all_of(span) == original.channels[name].holds_all_of(span)
  } by {
    renumbering_keeps_completeness(original.channels[name], channel, span)
  }

  prove every name, channel in original.channels {
    channel.holds_all_of(span) == bundle.channels[name].holds_all_of(span)
  }

  bundle.is_complete(span)
}

// No sample or hole is dropped or moved: a live bundle that was renumbered still joins the part
// that was taken from it, and gives back the original.
pub fn renumber_and_rejoin(original: Bundle<Int>, time: Fraction) -> Bundle<Int> {
  claim succeeds and result == original

  var (joined, live) = original.split_at(time)
  spec after = live
  live.renumber()
  prove every name, channel in joined.channels {
    channel.lines_up_with(live.channels[name], 0)
  } by {
    renumbering_keeps_the_start(after.channels[name], live.channels[name])
  }

  joined.join(edit live)
  prove every name, channel in joined.channels { channel == original.channels[name] } by {
    channel.equals_if_it_reads_alike(original.channels[name])
  }

  joined
}
