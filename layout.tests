// A layout is compared with a list that says of each offset whether it's held.
type Flags = List<Bool> where it.size <= 24

fn layout_of(flags: [Bool]) -> Layout {
  var layout = Layout.new()
  for is_held in flags {
    if is_held { layout.add_held(1) } else { layout.add_lost(1) }
  }

  layout
}

fn range_in(flags: [Bool], ends: (u8, u8)) -> (Int, Int) {
  a = Int(ends.0) % (flags.size + 1)
  b = Int(ends.1) % (flags.size + 1)
  (min(a, b), max(a, b))
}

test "neighboring losses merge" {
  var layout = layout_of([true, false, false, true, false])
  layout.add_held(0)
  layout.add_lost(3)
  expect layout.losses == [Loss { from: 1, to: 3, total: 2 }, Loss { from: 4, to: 8, total: 6 }]
}

test "each offset reads as it was added" (flags: Flags) {
  layout = layout_of(flags)
  for offset in 0..=flags.size {
    count = flags[..offset].count(is_held => is_held)
    rest = flags[offset..]
    expect layout.held_before(offset) == count
    expect layout.index_of(offset) == if rest.first() == true { some(count) } else { none }
    expect layout.skip_held(offset) == offset + (rest.find(false) else rest.size)
    expect layout.skip_lost(offset) == offset + (rest.find(true) else rest.size)
  }
}

test "slicing, appending and filling give the layout that adding would" (
  flags: Flags,
  ends: (u8, u8),
) {
  (from, to) = range_in(flags, ends)
  part = layout_of(flags).slice(from, to)
  expect part == layout_of(flags[from..to])

  var longer = layout_of(flags)
  longer.append(part)
  expect longer == layout_of(flags + flags[from..to])

  var filled = layout_of(flags)
  filled.fill(from, to)
  expect filled == layout_of(flags[..from] + List.filled(to - from, true) + flags[to..])
}
