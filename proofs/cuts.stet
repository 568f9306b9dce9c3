// Lemmas that carry facts about positions over to times.
part of cuts

proof fn boundaries_are_whole_positions<Sample: Owned>(channel: Channel<Sample>, time: Ratio) {
  spec position = channel.timing.exact_position(time)

  claim channel.has_boundary_at(time)
    == (divides(position.bottom, position.top)
      and channel.first * position.bottom <= position.top
      and position.top <= channel.next_position() * position.bottom)

  prove every n: Whole {
    if position.top == n.number * position.bottom { divides(position.bottom, position.top) }
  }

  whole = Whole { number: position.top / position.bottom }
  prove if divides(position.bottom, position.top) {
    channel.timing.exact_time(whole.number).equals(time)
  }
}

proof fn equal_times_share_boundaries<Sample: Owned>(channel: Channel<Sample>) {
  claim every time: Ratio {
    every same: Ratio {
      if time.equals(same) {
        channel.has_boundary_at(time) == channel.has_boundary_at(same)
      }
    }
  }
}

proof fn nearer_times_have_nearer_positions(timing: Timing, n: Int, other: Int, target: Ratio) {
  spec position = timing.exact_position(target)

  claim timing.exact_time(n).is_nearer(timing.exact_time(other), target)
    == is_nearer(n, other, position.top, position.bottom)

  distance = timing.exact_time(n).distance_to(target)
  other_distance = timing.exact_time(other).distance_to(target)
  prove distance.bottom == other_distance.bottom
  prove distance.top == max(n * position.bottom - position.top, position.top - n * position.bottom)
  prove other_distance.top
    == max(other * position.bottom - position.top, position.top - other * position.bottom)
  prove distance.is_below(other_distance) == (distance.top < other_distance.top)
  prove distance.equals(other_distance) == (distance.top == other_distance.top)
  prove timing.exact_time(n).is_below(timing.exact_time(other)) == (n < other)
}
