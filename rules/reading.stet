// The rules of reading that span several calls.
part of proved

// Programs that mark no loss can go on counting `samples` from `first`.
pub proof fn samples_count_from_first_without_holes(channel: Channel<Int>, index: Int) {
  require channel.holes().is_empty(), 0 <= index <= channel.samples.size
  claim channel.end() == channel.first + channel.samples.size
  claim channel.at(channel.first + index) == channel.samples.get(index)
}

// A lost sample can't be read, and no span in which it was due is called complete.
pub proof fn a_lost_sample_is_never_held(
  bundle: Bundle<Int>,
  name: Text,
  position: Int,
  span: Span,
) {
  require is_lost_during(bundle, name, position, span)
  claim bundle.channels[name].get(position) is none
  claim not bundle.is_complete(span)
}

// Nor is it ever left out of what's missing.
pub fn ask_about_a_loss(
  bundle: Bundle<Int>,
  name: Text,
  position: Int,
  span: Span,
) -> Map<Text, List<Span>> {
  proved require is_lost_during(bundle, name, position, span)
  claim result.get(name) is some(entries)
    and any entry in entries { bundle.channels[name].timing.is_during(position, entry) }

  bundle.missing(span)
}

spec fn is_lost_during(bundle: Bundle<Int>, name: Text, position: Int, span: Span) -> Bool {
  bundle.channels.get(name) is some(channel)
    and channel.is_lost(position)
    and channel.timing.is_during(position, span)
}

// Nothing about how losses were marked or filled is left behind for `==` to see.
pub proof fn channels_that_read_alike_are_equal(one: Channel<Int>, other: Channel<Int>) {
  require one.timing == other.timing, one.due_from() == other.due_from()
  require one.is_cut_short == other.is_cut_short
  require one.first == other.first, one.next_position() == other.next_position()
  require every position in one.first..one.next_position() {
    one.at(position) == other.at(position)
  }

  claim one == other

  one.equals_if_it_reads_alike(other)
}
