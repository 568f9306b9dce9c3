// Evenly spaced integers, which can be filtered and searched without visiting them. The search for
// a cut starts with all of one channel's positions, and keeps those that suit each other channel.
import big { Integer }
import ./congruence { Residue, divide, divides, solve }
import ./exact { Whole }

// The function from n to (base + n * step) / divisor.
internal data Line { base: Integer, step: Integer, divisor: Integer }

internal spec fn Line.is_rising(self) -> Bool { @step.value() > 0 and @divisor.value() > 0 }

internal spec fn Line.top(self, n: Int) -> Int { @base.value() + n * @step.value() }

// The members of a residue from `low` to `high` inclusive. There may be none.
internal type Progression { residue: Residue, low: Integer, high: Integer }
  claim @residue.stride.value() > 0
  // This is all that a search carries from one channel to the next, so if it stays small, a channel
  // costs the same however many came before it.
  claim fits_an_int(@residue.offset) and fits_an_int(@low) and fits_an_int(@high)
  claim @residue.stride.value() <= Int.max_value() - Int.min_value()

spec fn fits_an_int(number: Integer) -> Bool {
  Int.min_value() <= number.value() <= Int.max_value()
}

internal spec fn Progression.has(self, n: Int) -> Bool {
  @low.value() <= n <= @high.value() and @residue.has(n)
}

internal fn Progression.all_between(low: Int, high: Int) -> Progression {
  claim every n: Whole { result.has(n.number) == (low <= n.number <= high) }

  Progression {
    residue: Residue { offset: Integer.from_int(0), stride: Integer.from_int(1) },
    low: Integer.from_int(low),
    high: Integer.from_int(high),
  }
}

fn Progression.empty() -> Progression { Progression.all_between(1, 0) }

// Returns the residue's members from `low` to `high` inclusive, written with small numbers however
// large the residue's are.
fn Progression.of(residue: Residue, low: Integer, take high: Integer) -> Progression {
  proved require residue.stride.value() > 0
  proved require Int.min_value() <= low.value(), high.value() <= Int.max_value()
  claim every n: Whole {
    result.has(n.number) == (low.value() <= n.number <= old high.value() and residue.has(n.number))
  }

  first = low.add(divide(residue.offset.sub(low), residue.stride).remainder)
  if first.compare(high) > 0 { return Progression.empty() }

  // A lone member needs no stride, and unrelated rates would make it grow without end.
  if first.add(residue.stride).compare(high) > 0 {
    return Progression {
      residue: Residue { offset: first, stride: Integer.from_int(1) },
      low: first,
      high: first,
    }
  }

  Progression { residue: Residue { ..residue, offset: first }, low: first, high }
}

// Keeps the members at which the line is from `low` to `high` inclusive.
internal fn Progression.keep_between(edit self, line: Line, low: Int, high: Int) {
  proved require line.is_rising()
  spec divisor = line.divisor.value()

  claim every n: Whole {
    @has(n.number)
      == ((old self).has(n.number) and low * divisor <= line.top(n.number) <= high * divisor)
  }

  least = divide(line.base.sub(line.divisor.mul_int(low)), line.step).quotient.neg()
  most = divide(line.divisor.mul_int(high).sub(line.base), line.step).quotient
  prove every n: Whole {
    (least.value() <= n.number) == (low * divisor <= line.top(n.number))
  }

  self = Progression.of(
    @residue,
    if least.compare(@low) > 0 { least } else { @low },
    if most.compare(@high) < 0 { most } else { @high },
  )
}

// Keeps the members at which the line is a whole number.
internal fn Progression.keep_whole(edit self, line: Line) {
  proved require line.is_rising()
  claim every n: Whole {
    @has(n.number)
      == ((old self).has(n.number) and divides(line.divisor.value(), line.top(n.number)))
  }

  self = match narrowed(@residue, line) {
    some(residue) => Progression.of(residue, @low, @high)
    none => Progression.empty()
  }
}

fn narrowed(residue: Residue, line: Line) -> Residue? {
  proved require residue.stride.value() > 0, line.is_rising()
  claim if result is some(kept) { kept.stride.value() > 0 }
  claim every n: Whole {
    (result is some(kept) and kept.has(n.number))
      == (residue.has(n.number) and divides(line.divisor.value(), line.top(n.number)))
  }

  // Each member is offset + index * stride, and this solves for the index.
  Residue { offset, stride } = residue
  base = line.base.add(offset.mul(line.step))
  step = stride.mul(line.step)
  solutions = solve(base, step, line.divisor)
  prove every n: Whole {
    if residue.has(n.number) {
      divides(line.divisor.value(), line.top(n.number))
        == (solutions is some(found) and found.has(index_in(residue, n.number).number))
    }
  } by {
    prove line.top(n.number) == base.value() + index_in(residue, n.number).number * step.value()
  }

  indexes = try solutions
  kept = Residue {
    offset: offset.add(indexes.offset.mul(stride)),
    stride: indexes.stride.mul(stride),
  }

  prove every n: Whole {
    kept.has(n.number)
      == (residue.has(n.number) and indexes.has(index_in(residue, n.number).number))
  } by {
    product_divides(
      n.number - offset.value(),
      stride.value(),
      indexes.offset.value(),
      indexes.stride.value(),
    )
  }

  kept
}

spec fn index_in(residue: Residue, n: Int) -> Whole {
  require residue.stride.value() > 0

  Whole { number: (n - residue.offset.value()) / residue.stride.value() }
}

// Returns the member that's nearest to `top / bottom`, or the lower of two that are equally near.
internal fn Progression.nearest(self, top: Integer, bottom: Integer) -> Integer? {
  proved require bottom.value() > 0
  claim if result is some(best) { @has(best.value()) }
  claim every n: Whole {
    if @has(n.number) {
      result is some(best) and not is_nearer(n.number, best.value(), top.value(), bottom.value())
    }
  }

  floor = divide(top, bottom).quotient
  match (@last_up_to(floor), @first_from(floor.add_int(1))) {
    (some(below), some(above)) => if top.mul_int(2).compare(below.add(above).mul(bottom)) <= 0 {
      below
    } else {
      above
    }
    (below, above) => below else above
  }
}

// Whether `n` is nearer than `other` to `top / bottom`, or is as near and lower.
internal spec fn is_nearer(n: Int, other: Int, top: Int, bottom: Int) -> Bool {
  if n < other {
    2 * top <= (n + other) * bottom
  } else {
    n > other and 2 * top > (n + other) * bottom
  }
}

fn Progression.last_up_to(self, limit: Integer) -> Integer? {
  claim if result is some(last) { @has(last.value()) and last.value() <= limit.value() }
  claim every n: Whole {
    if @has(n.number) and n.number <= limit.value() {
      result is some(last) and n.number <= last.value()
    }
  }

  end = if limit.compare(@high) < 0 { limit } else { @high }
  division = divide(end.sub(@residue.offset), @residue.stride)
  last = end.sub(division.remainder)
  if last.compare(@low) >= 0 { last } else { none }
}

fn Progression.first_from(self, limit: Integer) -> Integer? {
  claim if result is some(first) { @has(first.value()) and first.value() >= limit.value() }
  claim every n: Whole {
    if @has(n.number) and n.number >= limit.value() {
      result is some(first) and n.number >= first.value()
    }
  }

  start = if limit.compare(@low) > 0 { limit } else { @low }
  division = divide(@residue.offset.sub(start), @residue.stride)
  first = start.add(division.remainder)
  if first.compare(@high) <= 0 { first } else { none }
}

proof fn product_divides(n: Int, stride: Int, index: Int, period: Int) {
  require stride > 0, period > 0
  claim divides(period * stride, n - index * stride)
    == (divides(stride, n) and divides(period, n / stride - index))
}
