type Small = Int where -30 <= it <= 30
type Factor = Int where 1 <= it <= 6
data Filter { base: Small, step: Factor, divisor: Factor, low: Small }
type Filters = List<Filter> where it.size <= 3

test "it agrees with a list of its members" (filters: Filters) {
  var progression = Progression.all_between(-20, 20)
  var members = List.filled_by(41, i => i - 20)
  for filter in filters {
    Filter { base, step, divisor, low } = filter
    line = Line {
      base: Integer.from_int(base),
      step: Integer.from_int(step),
      divisor: Integer.from_int(divisor),
    }

    progression.keep_whole(line)
    members.retain(n => (base + n * step) % divisor == 0)
    progression.keep_between(line, low, low + 40)
    members.retain(n => low <= (base + n * step) / divisor <= low + 40)
  }

  for halves in -44..=44 {
    expect progression.nearest(Integer.from_int(halves), Integer.from_int(2))
      == members.min_by(n => (2 * n - halves).abs()).map(n => Integer.from_int(n))
  }
}
