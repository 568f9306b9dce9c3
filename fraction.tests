test "equal values are equal, however they were written" {
  expect Fraction(2, 4) == Fraction(-1, -2)
  expect Fraction(0, -7) == Fraction(0)
  expect "{Fraction(6, -4)} {Fraction(50, 2)}" == "-3/2 25"
}

test "nothing is divided by zero" {
  expect Fraction.of(1, 0) is none and Fraction.of(0, 0) is none
  expect Fraction.of(1, 2) == Fraction(1, 2)
  expect Fraction(1).div(Fraction(0)) is none
}

test "arithmetic agrees with Ints" (a: i16, b: i16, c: i16, d: i16) {
  x = Fraction.of(a, b) else return
  y = Fraction.of(c, d) else return
  expect x.add(y) == Fraction(Int(a) * d + Int(c) * b, Int(b) * d)
  expect x.sub(y) == x.add(y.neg())
  expect x.mul(y) == Fraction(Int(a) * c, Int(b) * d)
  expect x.div(y) == Fraction.of(Int(a) * d, Int(b) * c)
  expect x.abs() == Fraction(Int(a).abs(), Int(b).abs())
  expect x.is_below(y) == (F64(a) / F64(b) < F64(c) / F64(d))
  expect x.to_float() == F64(a) / F64(b)
}

test "results may outgrow 64 bits" {
  now = Fraction(1_799_389_773_000_000_001, 1_000_000_000)
  expect "{now.add(Fraction(1, 44_100))}" == "793530889893010000441/441000000000"
  expect "{Fraction(Int.min_value(), -1)}" == "9223372036854775808"
}

test "fractions, whole numbers and decimals are read exactly" {
  expect Fraction.parse("30000/1001") == Fraction(30_000, 1001)
  expect Fraction.parse("+48000") == Fraction(48_000)
  expect Fraction.parse("29.97") == Fraction(2997, 100)
  expect Fraction.parse(each("-0.50", "-.5", "-2/4")) == Fraction(-1, 2)
}

test "other text is refused" {
  text =
    each("", ".", "-", "1/0", "1/", "/2", "1/-2", "1/2/3", "1.5/2", "1.2.3", ".-5", "1e3", " 1")
  expect Fraction.parse(text) is none
}

test "the caller sets the limit on digits" {
  expect Fraction.parse(each("1234", "1/1234", "1234/5", "1.234"), max_digits: 3) is none
  expect Fraction.parse("7".repeat(6000), max_digits: 6000) is not none
}

test "what's printed reads back" (numerator: Int, denominator: Int) {
  fraction = Fraction.of(numerator, denominator) else return
  expect Fraction.parse("{fraction}") == fraction
}

// Beyond 64 bits the gcd takes other paths, and one that stopped early would break `==`.
test "large fractions are in lowest terms" (top: Int, bottom: Int, factors: [Int; 4]) {
  plain = Fraction.of(top, bottom) else return
  var numerator = Integer.from_int(top), denominator = Integer.from_int(bottom)
  for factor in factors {
    if factor == 0 { continue }
    numerator = numerator.mul_int(factor)
    denominator = denominator.mul_int(factor)
    expect Fraction.reduced(numerator, denominator) == plain
  }
}

test "large results are equal, however they were reached" (parts: [(Int, Int); 4]) {
  var fractions = List<Fraction>()
  for (top, bottom) in parts { fractions.push(Fraction.of(top, bottom) else return) }
  x = fractions[0].mul(fractions[1])
  y = fractions[2].add(fractions[3])
  expect x.add(y).sub(y) == x
  expect x.mul(y).div(y) == if y == Fraction(0) { none } else { some(x) }
  expect Fraction.parse("{x.add(y)}") == y.add(x)
}
