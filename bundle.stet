// A recording's channels together. This file reads, shifts and renumbers them, and its parts have
// the other calls.
part bundle/cutting, bundle/failures, bundle/joining, bundle/recording
part completing_all/bundle, completing_one/bundle

import ./channel {
  Backlog, Channel, LateSample, Mismatch, Obstacle, Share, are_balanced, are_planned,
  follow_each_other,
}
import ./cuts { Cuts }
import ./exact { Ratio, Whole }
import ./fraction { Fraction }
import ./span { BackwardSpan, Span }
import ./timing { InvalidRate, Timing }

// Named channels on one clock, in the order that they were declared. To mix pictures, sound and
// readings, make Sample a variant with a case for each.
pub type Bundle<Sample: Owned> { pub readonly channels: Map<Text, Channel<Sample>> }

Bundle is Equal

pub fn Bundle.new() -> Bundle<Sample> { Bundle { channels: Map() } }

pub fn Bundle.channel(self, name: Str) -> read Channel<Sample> fails UnknownChannel {
  claim succeeds == @channels.has(name)
  claim if succeeds { identical(result, @channels[name]) }

  @channels.get(name) else fail UnknownChannel { name }
}

// Whether every channel has all of its samples for a span. If not, `missing` says what's lacking.
pub fn Bundle.is_complete(self, span: Span) -> Bool {
  claim result == every _, channel in @channels { channel.holds_all_of(span) }

  @channels.all((_, channel) => channel.is_complete(span))
}

// Lists the runs of samples that are due during a span and aren't here, whether they were lost,
// were cut away or haven't arrived. Channels keep their order, and one that lacks nothing is left
// out.
pub fn Bundle.missing(self, span: Span) -> Map<Text, List<Span>> {
  claim every name: Text {
    result.has(name) == (@channels.has(name) and not @channels[name].holds_all_of(span))
  }

  claim every name, entries in result { @channels[name].lacks_just(entries, span) }
  claim result.is_empty() == @is_complete(span)

  var found = Map<Text, List<Span>>()
  for name, channel in @channels {
    entries = channel.missing(span)
    if not entries.is_empty() { found[name] = entries }
  }

  found
}

// Makes every sample `delay` seconds later, or earlier if that's negative. Positions don't change.
// Use it to bring a clip up to the end of another before joining them.
pub fn Bundle.shift(edit self, delay: Fraction) {
  claim @has_names_of(old self)
    and every name, channel in @channels { channel.is_shift_of((old self).channels[name], delay) }

  for _, edit channel in @channels { channel.shift(delay) }
}

// Numbers each channel's positions from 0, starting with its first, held or lost, or with its next
// if it has none. Nothing moves in time, and samples that were cut away still count as missing.
pub fn Bundle.renumber(edit self) {
  claim @has_names_of(old self)
    and every name, channel in @channels { channel.is_renumbering_of((old self).channels[name]) }

  claim every name, original in old @channels {
    if original.first == 0 { identical(@channels[name], original) }
  }

  for _, edit channel in @channels { channel.renumber() }
}

pub spec fn Bundle.differs_only_in(self, name: Str, other: Bundle<Sample>) -> Bool {
  every key: Text {
    key == name or identical(@channels.get(key), other.channels.get(key))
  }
}

pub spec fn Bundle.has_names_of(self, other: Bundle<Sample>) -> Bool {
  (every name, _ in @channels { other.channels.has(name) })
    and every name, _ in other.channels { @channels.has(name) }
}
