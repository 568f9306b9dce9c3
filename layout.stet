// Which of a channel's positions are held and which are lost. Positions are given here as offsets
// from the channel's first.
part proofs/layout

// The offsets `from..to` are lost. `total` counts those and all earlier ones, so that a sample's
// index can be found without adding up the holes before it.
internal data Loss { from: Int, to: Int, total: Int }

// Each offset in `0..size` is held unless it's in one of the losses. Those are in order, and are
// never empty or touching, so `==` doesn't depend on how a layout came about.
internal type Layout { internal readonly size: Int, internal readonly losses: List<Loss> }
  claim @size >= 0 and are_in_order(@losses) and have_totals(@losses)
  claim every loss in @losses { loss.to <= @size }

Layout is Equal

internal fn Layout.new() -> Layout {
  claim result.size == 0 and result.rank(0) == 0

  Layout { size: 0, losses: [] }
}

// Returns how many of the offsets before this one are held.
internal fn Layout.held_before(self, offset: Int) -> Int {
  proved require 0 <= offset <= @size
  claim result == @rank(offset)

  next = @next_loss(offset)
  proof counts_around(@losses, next)
  min(offset, @start_of(next)) - @lost_before(next)
}

// Returns an offset's index among those that are held, or none if it isn't one of them.
internal fn Layout.index_of(self, offset: Int) -> Int? {
  proved require offset >= 0
  claim (result is not none) == @holds(offset)
  claim if result is some(index) { index == @rank(offset) }

  next = @next_loss(offset)
  proof counts_around(@losses, next)
  if offset < @start_of(next) { offset - @lost_before(next) } else { none }
}

// Returns the first offset from this one on that isn't held.
internal fn Layout.skip_held(self, offset: Int) -> Int {
  proved require 0 <= offset <= @size
  claim offset <= result <= @size and not @holds(result)
  claim @rank(result) == @rank(offset) + result - offset

  max(offset, @start_of(@next_loss(offset)))
}

// Returns the first offset from this one on that isn't lost.
internal fn Layout.skip_lost(self, offset: Int) -> Int {
  proved require 0 <= offset <= @size
  claim offset <= result <= @size and (result == @size or @holds(result))
  claim @rank(result) == @rank(offset)

  loss = @losses.get(@next_loss(offset)) else return offset
  if loss.from <= offset { loss.to } else { offset }
}

internal fn Layout.add_held(edit self, count: Int) {
  proved require count >= 0
  claim @size == old @size + count and @agrees_with(old self, old @size)
  claim every offset in old @size..=@size { @rank(offset) == @rank(old @size) + offset - old @size }

  @size += count
}

internal fn Layout.add_lost(edit self, count: Int) {
  proved require count >= 0
  claim @size == old @size + count and @agrees_with(old self, old @size)
  claim every offset in old @size..=@size { @rank(offset) == @rank(old @size) }

  proof counts_around(@losses, @losses.size)
  if count == 0 { return }
  var loss = Loss { from: @size, to: @size + count, total: @lost_before(@losses.size) + count }
  if @losses.last() is some(last) and last.to == @size {
    loss.from = last.from
    @losses.pop()
  }

  @losses.push(loss)
  @size += count
}

internal fn Layout.append(edit self, later: Layout) {
  claim @size == old @size + later.size and @agrees_with(old self, old @size)
  claim @continues_as(old @size, later, 0)

  @add_part(later, 0, later.size)
}

internal fn Layout.slice(self, from: Int, to: Int) -> Layout {
  proved require 0 <= from <= to <= @size
  claim result.size == to - from and result.continues_as(0, self, from)

  var part = Layout.new()
  part.add_part(self, from, to)
  part
}

// Makes the offsets `from..to` held.
internal fn Layout.fill(edit self, from: Int, to: Int) {
  proved require 0 <= from <= to <= @size
  claim @size == old @size and @agrees_with(old self, from) and @continues_as(to, old self, to)
  claim every offset in from..=to { @rank(offset) == @rank(from) + offset - from }

  rest = @slice(to, @size)
  @truncate(from)
  @add_held(to - from)
  @append(rest)
}

// Adds another layout's offsets `from..to`, and visits only the losses among them.
internal fn Layout.add_part(edit self, other: Layout, from: Int, to: Int) {
  proved require 0 <= from <= to <= other.size
  claim @size == old @size + to - from and @agrees_with(old self, old @size)
  claim @continues_as(old @size, other, from)

  var offset = from, next = other.next_loss(from)
  while offset < to and other.start_of(next) < to {
    invariant from <= offset <= to and 0 <= next <= other.losses.size
    invariant offset == to or next == 0 or other.losses[next - 1].to <= offset
    invariant next == other.losses.size or offset < other.losses[next].to
    invariant @size == old @size + offset - from and @agrees_with(old self, old @size)
    invariant @continues_as(old @size, other, from)

    proof counts_around(other.losses, next)
    start = max(other.losses[next].from, offset)
    end = min(other.losses[next].to, to)
    @add_held(start - offset)
    @add_lost(end - start)
    offset = end
    next += 1
  }

  proof counts_around(other.losses, next)
  @add_held(to - offset)
}

internal fn Layout.truncate(edit self, size: Int) {
  proved require 0 <= size <= @size
  claim @size == size and @agrees_with(old self, size)

  next = @next_loss(size)
  proof counts_around(@losses, next)
  proof later_losses_add_nothing(@losses, next)
  @size = min(size, @start_of(next))
  @losses.truncate(next)
  @add_lost(size - @size)
}

internal fn Layout.shrink_to_fit(edit self) {
  claim self == old self

  @losses.shrink_to_fit()
}

// Returns the index of the first loss that ends after an offset, or else the number of losses.
fn Layout.next_loss(self, offset: Int) -> Int {
  claim 0 <= result <= @losses.size
  claim result == 0 or @losses[result - 1].to <= offset
  claim result == @losses.size or offset < @losses[result].to

  @losses.partition_point(loss => loss.to <= offset)
}

// Returns where the loss with this index starts, or the layout's end if there are no more.
fn Layout.start_of(self, index: Int) -> Int {
  if index < @losses.size { @losses[index].from } else { @size }
}

// Returns how many offsets are in the losses before this index.
fn Layout.lost_before(self, index: Int) -> Int {
  if index == 0 { 0 } else { @losses[index - 1].total }
}

// How many of the offsets before this one are held. Unlike the code, it adds up the losses.
internal spec fn Layout.rank(self, offset: Int) -> Int { offset - count_lost(@losses, offset) }

internal spec fn Layout.holds(self, offset: Int) -> Bool {
  0 <= offset < @size and @rank(offset) < @rank(offset + 1)
}

// Whether the same offsets before `end` are held in both.
internal spec fn Layout.agrees_with(self, other: Layout, end: Int) -> Bool {
  every offset in 0..=end { @rank(offset) == other.rank(offset) }
}

// Whether the offsets from `start` on are held just as another's are from `from` on.
internal spec fn Layout.continues_as(self, start: Int, other: Layout, from: Int) -> Bool {
  every offset in start..=@size {
    @rank(offset) - @rank(start) == other.rank(from + offset - start) - other.rank(from)
  }
}

spec fn are_in_order(losses: [Loss]) -> Bool {
  (every loss in losses { 0 <= loss.from < loss.to }) and every later in 0..losses.size {
    every earlier in 0..later { losses[earlier].to < losses[later].from }
  }
}

spec fn have_totals(losses: [Loss]) -> Bool {
  every i, loss in losses { loss.total == total_before(losses, i) + loss.to - loss.from }
}

spec fn total_before(losses: [Loss], index: Int) -> Int { losses.get(index - 1)?.total else 0 }

spec fn count_lost(losses: [Loss], before: Int) -> Int {
  last = losses.last() else return 0
  count_lost(losses[..losses.size - 1], before) + max(0, min(before, last.to) - last.from)
}
