test "every small congruence has just the solutions that a search finds" {
  for base in -12..=12 {
    for step in 1..=12 {
      for modulus in 1..=12 {
        solutions = solve(Integer.from_int(base), Integer.from_int(step), Integer.from_int(modulus))
        for n in -12..=12 {
          is_listed = solutions is some(residue)
            and divide(residue.offset.sub_int(n), residue.stride).remainder.is_zero()
          expect is_listed == ((base + n * step) % modulus == 0)
        }
      }
    }
  }
}
