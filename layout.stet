// Which of a channel's positions are held and which are lost. Positions are given here as offsets
// from the channel's first.
import hint

// The offsets `from..to` are lost. `total` counts those and all earlier ones, so that a sample's
// index can be found without adding up the holes before it.
internal data Loss { from: Int, to: Int, total: Int }

// Each offset in `0..size` is held unless it's in one of the losses. Those are in order, and are
// never empty or touching, so `==` doesn't depend on how a layout came about.
internal type Layout { internal readonly size: Int, internal readonly losses: List<Loss> }

Layout is Equal

internal fn Layout.new() -> Layout { Layout { size: 0, losses: [] } }

// Returns how many of the offsets before this one are held.
internal fn Layout.held_before(self, offset: Int) -> Int {
  next = @next_loss(offset)
  min(offset, @start_of(next)) - @lost_before(next)
}

// Returns an offset's index among those that are held, or none if it isn't one of them.
internal fn Layout.index_of(self, offset: Int) -> Int? {
  hint.no_inline()  // Inlined, this slows a caller's loop over a channel that has no holes.
  next = @next_loss(offset)
  if offset < @start_of(next) { offset - @lost_before(next) } else { none }
}

// Returns the first offset from this one on that isn't held.
internal fn Layout.skip_held(self, offset: Int) -> Int {
  max(offset, @start_of(@next_loss(offset)))
}

// Returns the first offset from this one on that isn't lost.
internal fn Layout.skip_lost(self, offset: Int) -> Int {
  loss = @losses.get(@next_loss(offset)) else return offset
  if loss.from <= offset { loss.to } else { offset }
}

internal fn Layout.add_held(edit self, count: Int) { @size += count }

internal fn Layout.add_lost(edit self, count: Int) {
  if count == 0 { return }
  var loss = Loss { from: @size, to: @size + count, total: @lost_before(@losses.size) + count }
  if @losses.last() is some(last) and last.to == @size {
    loss.from = last.from
    @losses.pop()
  }

  @losses.push(loss)
  @size += count
}

internal fn Layout.append(edit self, later: Layout) { @add_part(later, 0, later.size) }

internal fn Layout.slice(self, from: Int, to: Int) -> Layout {
  var part = Layout.new()
  part.add_part(self, from, to)
  part
}

// Makes the offsets `from..to` held.
internal fn Layout.fill(edit self, from: Int, to: Int) {
  rest = @slice(to, @size)
  @truncate(from)
  @add_held(to - from)
  @append(rest)
}

// Adds another layout's offsets `from..to`, and visits only the losses among them.
fn Layout.add_part(edit self, other: Layout, from: Int, to: Int) {
  var offset = from, next = other.next_loss(from)
  while offset < to and other.start_of(next) < to {
    start = max(other.losses[next].from, offset)
    end = min(other.losses[next].to, to)
    @add_held(start - offset)
    @add_lost(end - start)
    offset = end
    next += 1
  }

  @add_held(to - offset)
}

fn Layout.truncate(edit self, size: Int) {
  next = @next_loss(size)
  @size = min(size, @start_of(next))
  @losses.truncate(next)
  @add_lost(size - @size)
}

// Returns the index of the first loss that ends after an offset, or else the number of losses.
fn Layout.next_loss(self, offset: Int) -> Int { @losses.partition_point(loss => loss.to <= offset) }

// Returns where the loss with this index starts, or the layout's end if there are no more.
fn Layout.start_of(self, index: Int) -> Int {
  if index < @losses.size { @losses[index].from } else { @size }
}

// Returns how many offsets are in the losses before this index.
fn Layout.lost_before(self, index: Int) -> Int {
  if index == 0 { 0 } else { @losses[index - 1].total }
}

// How many of the offsets before this one are held. Unlike the code, it adds up the losses.
internal spec fn Layout.rank(self, offset: Int) -> Int { offset - count_lost(@losses, offset) }

internal spec fn Layout.holds(self, offset: Int) -> Bool {
  0 <= offset < @size and @rank(offset) < @rank(offset + 1)
}

spec fn count_lost(losses: [Loss], before: Int) -> Int {
  last = losses.last() else return 0
  count_lost(losses[..losses.size - 1], before) + max(0, min(before, last.to) - last.from)
}
