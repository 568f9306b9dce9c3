type Bound = Int where 0 <= it <= 12
type Bounds = List<(Bound, Bound)> where it.size <= 4

fn runs_of(bounds: Bounds) -> List<Run> {
  bounds.map(((from, to)) => Run { from: Integer.from_int(from), to: Integer.from_int(to) })
}

fn positions_in(bounds: Bounds) -> List<Int> {
  bounds.flat_map(((from, to)) => List.filled_by(max(0, to - from), i => from + i))
}

fn is_rising(positions: [Int]) -> Bool {
  every i in 1..positions.size { positions[i - 1] < positions[i] }
}

test "runs are in order just when their positions are" (bounds: Bounds) {
  expect (first_out_of_order(runs_of(bounds)) is none) == is_rising(positions_in(bounds))
}

test "the first position outside a cover is the one that a plain search finds" (
  bounds: Bounds,
  cover: Bounds,
) {
  runs = runs_of(bounds)
  others = runs_of(cover)
  if first_out_of_order(runs) is none and first_out_of_order(others) is none {
    expect first_outside(runs, others)?.to_int()
      == positions_in(bounds).first_where(position => not positions_in(cover).has(position))
  }
}
