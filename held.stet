// Going through a channel's held samples.
part of channel

pub data HeldSample<Sample: Owned> { position: Int, sample: read Sample }

// The samples before `offset` are done, and there are `index` of them. Those from there up to
// `run_end` are known to be held, so the layout is only searched once for each hole.
pub type HeldSamples<Sample: Owned> {
  channel: read Channel<Sample>,
  offset: Int = 0,
  index: Int = 0,
  run_end: Int = 0,
}

// Goes through the held samples in order, with their positions, and jumps over the holes.
pub fn Channel.held(self) -> HeldSamples<Sample> { HeldSamples { channel: self } }

pub HeldSamples<Sample: Owned> is Iterator {
  fn next(edit self) -> HeldSample<Sample>? {
    sample: read Sample = try @channel.samples.get(@index)
    if @offset == @run_end {
      @offset = @channel.layout.skip_lost(@offset)
      @run_end = @channel.layout.skip_held(@offset)
    }

    position = @channel.first + @offset
    @offset += 1
    @index += 1
    HeldSample { position, sample }
  }
}
