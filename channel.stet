// One sequence of evenly spaced samples. Only a Bundle can make or change one.
import ./fraction { Fraction }
import ./timing { Timing }

// Holds the samples at positions `first..end()`. Cutting a channel leaves its timing alone and only
// moves `first`, so each sample keeps both its position and its time.
pub type Channel<Sample: Owned> {
  pub readonly timing: Timing,
  pub readonly first: Int,
  pub readonly samples: List<Sample>,
}
  claim @first >= 0

Channel is Equal

internal fn Channel.new(take timing: Timing) -> Channel<Sample> {
  Channel { timing, first: 0, samples: [] }
}

// Returns the position that the next sample will have.
pub fn Channel.end(self) -> Int { @first + @samples.size }

// Returns the time of the first sample that's held, or of the next one if there are none.
pub fn Channel.start_time(self) -> Fraction { @timing.time_of(@first) }

// Returns the time that the next sample will have.
pub fn Channel.end_time(self) -> Fraction { @timing.time_of(@end()) }

// Returns the sample at a position, or none if it hasn't arrived or was cut away.
pub fn Channel.get(self, position: Int) -> read Sample? {
  if position < @first { none } else { @samples.get(position - @first) }
}

internal fn Channel.push(edit self, take sample: Sample) { @samples.push(sample) }

internal fn Channel.append(edit self, take samples: List<Sample>) { @samples.append(samples) }
