// The 48 kHz sound that the scripts record, in a channel named "audio".
import multirate { Bundle, Fraction }

pub const rate = 48_000
pub const hour_seconds = 3600
pub const hour_length = rate * hour_seconds
pub const packet = 480

// A prime period shows up a sample that's lost, repeated or out of place.
pub fn sample_at(position: Int) -> i16 { i16(position % 32_749) }

// The same, for the scripts whose samples take one byte.
pub fn byte_at(position: Int) -> u8 { u8(position % 251) }

pub fn no_sound<Sample: Owned>() -> Bundle<Sample> {
  var bundle = Bundle<Sample>.new()
  bundle.declare("audio", Fraction(rate), Fraction(0))
  bundle
}

// Appends `make`'s sample for each position up to `end`.
pub fn record_up_to<Sample: Owned>(edit live: Bundle<Sample>, end: Int, make: fn(Int) -> Sample) {
  next = live.channel("audio").end()
  live.append("audio", List.filled_by(end - next, i => make(next + i)))
}

// Records whole packets up to `end`, and loses the first `lost` samples of each.
pub fn receive_packets<Sample: Owned>(
  edit live: Bundle<Sample>,
  end: Int,
  lost: Int,
  make: fn(Int) -> Sample,
) {
  for start in live.channel("audio").end()..end by packet {
    live.mark_lost("audio", lost)
    record_up_to(edit live, start + packet, make)
  }
}

// It has lost this many samples of each packet. Losing 1 gives it 360,000 holes.
pub fn hour_of_sound<Sample: Owned>(lost: Int, make: fn(Int) -> Sample) -> Bundle<Sample> {
  var hour = no_sound<Sample>()
  receive_packets(edit hour, hour_length, lost, make)
  hour
}
