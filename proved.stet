// Rules that span several calls. This file is only here for its proofs.
import ./bundle { Bundle }
import ./channel { Channel }
import ./fraction { Fraction }

pub fn split_and_rejoin(original: Bundle<Int>, time: Fraction) -> Bundle<Int> {
  claim succeeds and result == original

  (before, after) = original.split_at(time)
  var joined = before
  joined.join(after)
  joined
}

pub proof fn joining_moves_no_sample(
  earlier: Channel<Int>,
  later: Channel<Int>,
  joined: Channel<Int>,
  i: Int,
) {
  require earlier.lines_up_with(later), joined.is_join_of(earlier, later)
  require 0 <= i < later.samples.size

  spec index = earlier.samples.size + i

  claim joined.samples[index] == later.samples[i]
  claim joined.timing.exact_time(joined.first + index)
    .equals(later.timing.exact_time(later.first + i))
}
