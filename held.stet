// Going through a channel's held samples.
part of channel

pub data HeldSample<Sample: Owned> { position: Int, sample: read Sample }

// The samples before `offset` are done, and there are `index` of them. Those from there up to
// `run_end` are known to be held, so the layout is only searched once for each hole.
pub type HeldSamples<Sample: Owned> {
  channel: read Channel<Sample>,
  offset: Int = 0,
  index: Int = 0,
  run_end: Int = 0,
}
  claim 0 <= @offset <= @run_end <= @channel.layout.size
  claim @channel.layout.rank(@offset) == @index
  claim @channel.layout.rank(@run_end) == @index + @run_end - @offset

// The first position that hasn't been passed yet.
pub spec fn HeldSamples.position(self) -> Int { @channel.first + @offset }

pub spec fn HeldSamples.source(self) -> Channel<Sample> { @channel }

// Goes through the held samples in order, with their positions, and jumps over the holes.
pub fn Channel.held(self) -> HeldSamples<Sample> {
  claim identical(result.source(), self) and result.position() == @first

  HeldSamples { channel: self }
}

pub HeldSamples<Sample: Owned> is Iterator {
  fn next(edit self) -> HeldSample<Sample>? {
    claim identical(@source(), old @source())
    claim match result {
      some(held) => identical(@source().at(held.position), some(held.sample))
        and old @position() <= held.position
        and @source().has_lost_all(old @position(), held.position)
        and @position() == held.position + 1
      none => @source().has_lost_all(old @position(), @source().next_position())
    }

    sample: read Sample = try @channel.samples.get(@index)
    if @offset == @run_end {
      @offset = @channel.layout.skip_lost(@offset)
      @run_end = @channel.layout.skip_held(@offset)
    }

    position = @channel.first + @offset
    @offset += 1
    @index += 1
    HeldSample { position, sample }
  }
}
