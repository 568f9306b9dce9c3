// Declaring channels, and giving them their samples, their losses and their late samples.
part of bundle

// Adds an empty channel with `rate` samples a second, the first of them at `start` seconds.
pub fn Bundle.declare(edit self, name: Str, take rate: Fraction, take start: Fraction)
    fails DuplicateChannel | InvalidRate {
  claim fails == ((old @channels).has(name) or old rate.value().top <= 0)
  claim (fails DuplicateChannel) == (old @channels).has(name)
  claim if fails { identical(self, old self) }
  claim @differs_only_in(name, old self)
  claim if succeeds {
    @channels.get(name) is some(added)
      and added.timing.rate == old rate
      and added.timing.start == old start
      and added.due_from() == 0
      and added.first == 0
      and added.next_position() == 0
      and added.samples.is_empty()
      and not added.is_cut_short
  }

  if @channels.has(name) { fail DuplicateChannel { name } }
  @channels[name] = Channel.new(Timing(rate, start))
}

// Adds a channel's next sample.
pub fn Bundle.push(edit self, name: Str, take sample: Sample) fails UnknownChannel | CutShort {
  claim succeeds == (old self).accepts_samples(name, 1)
  claim (fails UnknownChannel) == not (old @channels).has(name)
  claim if succeeds { @extends(old self, name, [old sample], 0) } else { identical(self, old self) }

  edit channel = @channels.get(name) else fail UnknownChannel { name }
  if channel.is_cut_short or channel.room() == 0 { fail CutShort { name } }
  channel.push(sample)
}

// Adds a channel's next samples. Channels needn't keep pace with each other.
pub fn Bundle.append(edit self, name: Str, take samples: List<Sample>)
    fails UnknownChannel | CutShort {
  claim succeeds == (old self).accepts_samples(name, old samples.size)
  claim (fails UnknownChannel) == not (old @channels).has(name)
  claim if succeeds { @extends(old self, name, old samples, 0) } else { identical(self, old self) }

  edit channel = @channels.get(name) else fail UnknownChannel { name }
  if channel.is_cut_short or samples.size > channel.room() { fail CutShort { name } }
  channel.append(samples)
}

// Says that a channel's next `count` samples were lost. They take up their positions and times, so
// the sample after them gets its true time.
pub fn Bundle.mark_lost(edit self, name: Str, count: Int)
    fails NegativeCount | UnknownChannel | CutShort | PastLargestPosition {
  claim succeeds == (count >= 0 and (old self).accepts_samples(name, count))
  claim (fails NegativeCount) == (count < 0)
  claim (fails UnknownChannel) == (count >= 0 and not (old @channels).has(name))
  claim (fails CutShort) == (count >= 0 and (old @channels).get(name)?.is_cut_short == true)
  claim if succeeds { @extends(old self, name, [], count) } else { identical(self, old self) }

  if count < 0 { fail NegativeCount { count } }
  edit channel = @channels.get(name) else fail UnknownChannel { name }
  if channel.is_cut_short { fail CutShort { name } }
  if count > channel.room() { fail PastLargestPosition { name } }
  channel.mark_lost(count)
}

// Moves late samples into a channel from `position` on, and leaves the list empty. If any of those
// positions isn't lost, it names the first, and changes neither the bundle nor the list. A closed
// channel can be filled, and stays closed.
//
// This moves the samples that follow, so use `repair` to fill many holes in a long recording.
pub fn Bundle.fill(edit self, name: Str, position: Int, edit samples: List<Sample>)
    fails UnknownChannel | NotLost {
  claim succeeds
    == ((old @channels).has(name)
      and (old @channels)[name].has_lost_all(position, position + old samples.size))
  claim (fails UnknownChannel) == not (old @channels).has(name)
  claim if fails {
    identical(self, old self) and identical(samples, old samples)
  }

  claim if fails NotLost { position: named, .. } {
    position <= named < position + samples.size
      and @channels[name].has_lost_all(position, named)
      and not @channels[name].is_lost(named)
  }

  claim if succeeds {
    samples.is_empty()
      and @differs_only_in(name, old self)
      and @channels[name].is_fill_of((old @channels)[name], position, old samples)
  }

  edit channel = @channels.get(name) else fail UnknownChannel { name }
  if samples.is_empty() { return }
  end = channel.skip_lost(position)
  if end - position < samples.size { fail NotLost { name, position: end } }
  channel.fill(position, samples.take())
}

// Fills each late sample's position, and leaves the list empty. They may be in any order. If any
// position isn't lost or is given twice, it names the lowest, and changes neither the bundle nor
// the list.
pub fn Bundle.repair(edit self, name: Str, edit late: List<LateSample<Sample>>)
    fails UnknownChannel | NotLost | DuplicatePosition {
  claim succeeds
    == ((old @channels).has(name)
      and every entry in old late { not (old @channels)[name].refuses(old late, entry.position) })
  claim (fails UnknownChannel) == not (old @channels).has(name)
  claim if fails { identical(self, old self) and identical(late, old late) }
  claim if fails NotLost { position, .. } {
    @channels[name].refuses_first(late, position) and not @channels[name].is_lost(position)
  }

  claim if fails DuplicatePosition { position, .. } {
    @channels[name].refuses_first(late, position) and @channels[name].is_lost(position)
  }

  claim if succeeds {
    late.is_empty()
      and @differs_only_in(name, old self)
      and @channels[name].is_repair_of((old @channels)[name], old late)
  }

  edit channel = @channels.get(name) else fail UnknownChannel { name }
  if channel.lowest_refused(late) is some(position) {
    if channel.has_lost(position) { fail DuplicatePosition { name, position } }
    fail NotLost { name, position }
  }

  channel.repair(late.take())
}

pub spec fn Bundle.accepts_samples(self, name: Str, count: Int) -> Bool {
  @channels.get(name) is some(channel) and not channel.is_cut_short and channel.has_room_for(count)
}

// Whether this is the original with more samples or lost positions at the end of one channel.
pub spec fn Bundle.extends(
  self,
  original: Bundle<Sample>,
  name: Str,
  more: [Sample],
  lost: Int,
) -> Bool {
  @differs_only_in(name, original)
    and @channels.get(name) is some(channel)
    and original.channels.get(name) is some(before)
    and channel.extends(before, more, lost)
}
