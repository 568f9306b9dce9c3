// The operations that act on all of a recording's channels together.
import ./channel { Channel }
import ./fraction { Fraction }
import ./timing { InvalidRate, Timing }

// Named channels on one clock, in the order that they were declared. To mix pictures, sound and
// readings, make Sample a variant with a case for each.
pub type Bundle<Sample: Owned> { pub readonly channels: Map<Text, Channel<Sample>> }

Bundle is Equal

pub data DuplicateChannel { name: Text }
pub data UnknownChannel { name: Text }

pub DuplicateChannel is Shown {
  fn text(self) -> Text { "there's already a channel named {@name}" }
}

pub UnknownChannel is Shown {
  fn text(self) -> Text { "there's no channel named {@name}" }
}

pub fn Bundle.new() -> Bundle<Sample> { Bundle { channels: Map() } }

// Adds an empty channel with `rate` samples a second, the first of them at `start` seconds.
pub fn Bundle.declare(edit self, name: Str, take rate: Fraction, take start: Fraction)
    fails DuplicateChannel | InvalidRate {
  claim fails == ((old @channels).has(name) or old rate.value().top <= 0)
  claim if fails { identical(self, old self) }

  if @channels.has(name) { fail DuplicateChannel { name } }
  @channels[name] = Channel.new(Timing(rate, start))
}

pub fn Bundle.channel(self, name: Str) -> read Channel<Sample> fails UnknownChannel {
  @channels.get(name) else fail UnknownChannel { name }
}

// Adds a channel's next sample.
pub fn Bundle.push(edit self, name: Str, take sample: Sample) fails UnknownChannel {
  edit channel = @channels.get(name) else fail UnknownChannel { name }
  channel.push(sample)
}

// Adds a channel's next samples. Channels needn't keep pace with each other.
pub fn Bundle.append(edit self, name: Str, take samples: List<Sample>) fails UnknownChannel {
  edit channel = @channels.get(name) else fail UnknownChannel { name }
  channel.append(samples)
}
