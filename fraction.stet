// Exact fractions, for times in seconds and rates in samples per second.
//
// They use big integers because 64 bits run out in ordinary use: a Unix time in nanoseconds plus
// one sample at 44.1 kHz already needs 70.
import big { Integer }
import ./exact { Ratio }

// A fraction of any size. It's kept in lowest terms, so `==` compares values.
pub type Fraction { pub readonly numerator: Integer, pub readonly denominator: Integer }
  claim @denominator.value() > 0

Fraction is Equal

// Prints as "30000/1001", or as "25" if it's whole.
pub Fraction is Shown {
  fn text(self) -> Text {
    if @denominator.to_int() == 1 { "{@numerator}" } else { "{@numerator}/{@denominator}" }
  }
}

pub spec fn Fraction.value(self) -> Ratio {
  Ratio { top: @numerator.value(), bottom: @denominator.value() }
}

// Makes a fraction, as in `Fraction(30000, 1001)` or `Fraction(25)`. If the denominator comes from
// outside and might be 0, use `Fraction.of`.
pub fn Fraction.new(numerator: Int, denominator: Int = 1) -> Fraction {
  require denominator != 0
  claim result.value().top * denominator == numerator * result.value().bottom

  Fraction.reduced(Integer.from_int(numerator), Integer.from_int(denominator))
}

// Makes a fraction, or returns none if the denominator is 0.
pub fn Fraction.of(numerator: Int, denominator: Int) -> Fraction? {
  claim (result is none) == (denominator == 0)
  claim if result is some(made) {
    made.value().top * denominator == numerator * made.value().bottom
  }

  if denominator == 0 { none } else { Fraction(numerator, denominator) }
}

internal fn Fraction.reduced(numerator: Integer, denominator: Integer) -> Fraction {
  proved require denominator.value() != 0
  claim result.value().top * denominator.value() == numerator.value() * result.value().bottom

  // Giving the divisor the denominator's sign leaves the denominator positive.
  common = numerator.magnitude.gcd(denominator.magnitude)
  divisor = Integer.from_sign_and_magnitude(denominator.negative, common)
  Fraction {
    numerator: divide_exactly(numerator, divisor),
    denominator: divide_exactly(denominator, divisor),
  }
}

// big's gcd isn't proved, so this checks that nothing is left over.
fn divide_exactly(dividend: Integer, divisor: Integer) -> Integer {
  claim result.value() * divisor.value() == dividend.value()

  division = dividend.div_rem_floor(divisor) else panic("a common divisor is never 0")
  if not division.remainder.is_zero() { panic("a common divisor leaves no remainder") }
  division.quotient
}

// Reads a fraction such as "30000/1001", a whole number such as "-3" or a decimal such as "0.25".
// A decimal means just what it says, so "29.97" isn't 30000/1001. Returns none for anything else,
// or if a number in it has more than `max_digits` digits, since long ones are slow to work with.
pub fn Fraction.parse(text: Str, max_digits: Size = big.max_decimal_digits) -> Fraction? {
  if text.cut('/') is (above, some(below)) {
    denominator = try big.Nat.parse_decimal(below, max_digits)
    if denominator.is_zero() { return none }
    return Fraction.reduced(try Integer.parse_decimal(above, max_digits), denominator.to_integer())
  }

  (whole, after_point) = text.cut('.')
  places = after_point else ""
  if not places.bytes.all(byte => byte.is_digit()) { return none }
  digits = try Integer.parse_decimal(whole + places, max_digits)
  Fraction.reduced(digits, Integer.from_int(10).pow(places.size))
}

pub fn Fraction.add(self, other: Fraction) -> Fraction {
  claim result.value().equals(@value().plus(other.value()))

  numerator = @numerator.mul(other.denominator).add(other.numerator.mul(@denominator))
  Fraction.reduced(numerator, @denominator.mul(other.denominator))
}

pub fn Fraction.sub(self, other: Fraction) -> Fraction {
  claim result.value().equals(@value().minus(other.value()))

  numerator = @numerator.mul(other.denominator).sub(other.numerator.mul(@denominator))
  Fraction.reduced(numerator, @denominator.mul(other.denominator))
}

pub fn Fraction.mul(self, other: Fraction) -> Fraction {
  claim result.value().equals(@value().times(other.value()))

  Fraction.reduced(@numerator.mul(other.numerator), @denominator.mul(other.denominator))
}

// Returns none if the divisor is 0.
pub fn Fraction.div(self, divisor: Fraction) -> Fraction? {
  claim (result is none) == (divisor.value().top == 0)
  claim if result is some(quotient) { quotient.value().times(divisor.value()).equals(@value()) }

  if divisor.numerator.is_zero() { return none }
  Fraction.reduced(@numerator.mul(divisor.denominator), @denominator.mul(divisor.numerator))
}

pub fn Fraction.neg(self) -> Fraction {
  claim result.value() == Ratio { ..@value(), top: -@value().top }

  Fraction { ..self, numerator: @numerator.neg() }
}

pub fn Fraction.abs(self) -> Fraction {
  claim result.value() == Ratio { ..@value(), top: max(@value().top, -@value().top) }

  Fraction { ..self, numerator: @numerator.abs() }
}

// This stands in for `<`, which on a record would compare the numerators first.
pub fn Fraction.is_below(self, other: Fraction) -> Bool {
  claim result == @value().is_below(other.value())

  @numerator.mul(other.denominator).compare(other.numerator.mul(@denominator)) < 0
}

// Returns the nearest float, for display, or none if the fraction is too large for one.
pub fn Fraction.to_float(self) -> F64? { @numerator.divide_to_float(@denominator) }
