// Lemmas about how many offsets are held before each one.
part of layout

// From the end of one loss to the end of the next, the count follows from the stored total.
proof fn counts_around(losses: [Loss], next: Int) {
  require are_in_order(losses), have_totals(losses)
  claim every offset in 0..=1 << 63 {
    if 0 <= next <= losses.size and (next == 0 or losses[next - 1].to <= offset) {
      if next == losses.size {
        count_lost(losses, offset) == total_before(losses, next)
      } else if offset <= losses[next].to {
        count_lost(losses, offset)
          == total_before(losses, next) + max(0, offset - losses[next].from)
      }
    }
  }

  if losses.size > 0 {
    counts_around(losses[..losses.size - 1], min(next, losses.size - 1))
  }
}

proof fn later_losses_add_nothing(losses: [Loss], next: Int) {
  require are_in_order(losses), 0 <= next <= losses.size
  claim every offset: Int {
    if next == losses.size or offset <= losses[next].from {
      count_lost(losses, offset) == count_lost(losses[..next], offset)
    }
  }

  if next < losses.size { later_losses_add_nothing(losses[..losses.size - 1], next) }
}

proof fn no_offset_is_lost_twice(losses: [Loss], from: Int, to: Int) {
  require are_in_order(losses), from <= to

  spec end = min(to, losses.last()?.to else 0)
  claim 0 <= count_lost(losses, to) - count_lost(losses, from) <= max(0, end - from)
  claim if from <= 0 { count_lost(losses, from) == 0 }

  if losses.size > 0 { no_offset_is_lost_twice(losses[..losses.size - 1], from, to) }
}

internal proof fn Layout.rank_rises_gently(self, from: Int, to: Int) {
  about @rank(from), @rank(to)

  claim if from <= to { 0 <= @rank(to) - @rank(from) <= to - from }

  if from <= to { no_offset_is_lost_twice(@losses, from, to) }
}

internal proof fn Layout.rank_starts_at_zero(self, offset: Int) {
  about @rank(offset)

  claim if offset >= 0 { 0 <= @rank(offset) <= offset }

  if offset >= 0 { no_offset_is_lost_twice(@losses, 0, offset) }
}

// There's only one way to write down which offsets are held.
internal proof fn Layout.equals_if_it_agrees(self, other: Layout) {
  require @size == other.size, @agrees_with(other, @size)
  claim self == other

  first_losses_match(self, other, max(@losses.size, other.losses.size))
}

proof fn first_losses_match(one: Layout, other: Layout, count: Int) {
  require one.size == other.size, one.agrees_with(other, one.size), count >= 0
  claim min(one.losses.size, count) == min(other.losses.size, count)
  claim every i in 0..min(one.losses.size, count) { one.losses[i] == other.losses[i] }

  if count > 0 {
    first_losses_match(one, other, count - 1)
    if count <= one.losses.size { loss_is_within_its_match(one, other, count - 1) }
    if count <= other.losses.size { loss_is_within_its_match(other, one, count - 1) }
  }
}

proof fn loss_is_within_its_match(one: Layout, other: Layout, i: Int) {
  require one.size == other.size, one.agrees_with(other, one.size)
  require 0 <= i < one.losses.size, i <= other.losses.size
  require i == 0 or one.losses[i - 1] == other.losses[i - 1]
  claim i < other.losses.size and other.losses[i].from <= one.losses[i].from
  claim if other.losses.get(i) is some(loss) and loss.from == one.losses[i].from {
    one.losses[i].to <= loss.to
  }

  counts_around(one.losses, i)
  counts_around(other.losses, i)
  counts_around(other.losses, i + 1)
  prove one.rank(one.losses[i].from + 1) == other.rank(one.losses[i].from + 1)
  if other.losses.get(i) is some(loss) and loss.to < one.size {
    prove one.rank(loss.to + 1) == other.rank(loss.to + 1)
  }
}
