// Solves linear congruences, which is what finding the times that two channels share comes down to.
import big { Integer }
import ./exact { Whole }

// The integers that differ from `offset` by a multiple of `stride`.
internal data Residue { offset: Integer, stride: Integer }

internal spec fn Residue.has(self, n: Int) -> Bool { divides(@stride.value(), n - @offset.value()) }

internal spec fn divides(divisor: Int, n: Int) -> Bool { divisor > 0 and n % divisor == 0 }

// Returns all the n for which `modulus` divides `base + n * step`, or none if there aren't any.
internal fn solve(base: Integer, step: Integer, modulus: Integer) -> Residue? {
  proved require step.value() > 0, modulus.value() > 0
  claim if result is some(solutions) { solutions.stride.value() > 0 }
  claim every n: Whole {
    divides(modulus.value(), base.value() + n.number * step.value())
      == (result is some(solutions) and solutions.has(n.number))
  }

  (gcd, inverse) = extended_gcd(step, modulus)
  division = divide(base, gcd)
  if not division.remainder.is_zero() {
    prove every n: Whole {
      not divides(modulus.value(), base.value() + n.number * step.value())
    } by {
      common_divisor_divides_base(
        base.value(),
        step.value(),
        modulus.value(),
        gcd.value(),
        n.number,
      )
    }

    return none
  }

  stride = divide(modulus, gcd).quotient
  solutions = Residue { offset: division.quotient.mul(inverse).neg(), stride }
  prove modulus.value() == stride.value() * gcd.value()
  prove every n: Whole {
    divides(modulus.value(), base.value() + n.number * step.value()) == solutions.has(n.number)
  } by {
    solutions_are_a_residue(
      division.quotient.value(),
      step.value(),
      stride.value(),
      gcd.value(),
      inverse.value(),
      n.number,
    )
  }

  solutions
}

// Returns the greatest common divisor, and what to multiply `a` by to get it, modulo `modulus`.
fn extended_gcd(a: Integer, modulus: Integer) -> (Integer, Integer) {
  proved require a.value() > 0, modulus.value() > 0
  claim divides(result.0.value(), a.value()) and divides(result.0.value(), modulus.value())
  claim divides(modulus.value(), result.1.value() * a.value() - result.0.value())

  var gcd = copy a, next = copy modulus
  var factor = Integer.from_int(1), next_factor = Integer.from_int(0)

  // The proof also tracks the multiples of the modulus, and how to get the arguments back.
  spec var wraps = (0, -1), to_a = (1, 0), to_modulus = (0, 1)
  while not next.is_zero() {
    decreases next.value()
    invariant gcd.value() > 0 and next.value() >= 0
    invariant factor.value() * a.value() - gcd.value() == wraps.0 * modulus.value()
    invariant next_factor.value() * a.value() - next.value() == wraps.1 * modulus.value()
    invariant a.value() == to_a.0 * gcd.value() + to_a.1 * next.value()
    invariant modulus.value() == to_modulus.0 * gcd.value() + to_modulus.1 * next.value()

    big.Division { quotient, remainder } = divide(gcd, next)
    gcd = replace(edit next, remainder)
    factor = replace(edit next_factor, factor.sub(quotient.mul(next_factor)))

    spec wraps = (wraps.1, wraps.0 - quotient.value() * wraps.1)
    spec to_a = (to_a.0 * quotient.value() + to_a.1, to_a.0)
    spec to_modulus = (to_modulus.0 * quotient.value() + to_modulus.1, to_modulus.0)
  }

  (gcd, factor)
}

// Divides, rounding down.
internal fn divide(dividend: Integer, divisor: Integer) -> big.Division {
  proved require divisor.value() > 0
  claim result.quotient.value() * divisor.value() + result.remainder.value() == dividend.value()
  claim 0 <= result.remainder.value() < divisor.value()

  dividend.div_rem_floor(divisor) else panic("the divisor is positive")
}

proof fn common_divisor_divides_base(base: Int, step: Int, modulus: Int, common: Int, n: Int) {
  require divides(common, step), divides(common, modulus)
  claim if divides(modulus, base + n * step) { divides(common, base) }
}

// Here `base` and `stride` are the congruence's base and modulus, divided by `gcd`.
proof fn solutions_are_a_residue(
  base: Int,
  step: Int,
  stride: Int,
  gcd: Int,
  inverse: Int,
  n: Int,
) {
  require stride > 0, divides(gcd, step), divides(stride * gcd, inverse * step - gcd)
  claim divides(stride * gcd, base * gcd + n * step) == divides(stride, n + base * inverse)

  unit = step / gcd
  wraps = (inverse * step - gcd) / (stride * gcd)
  prove inverse * unit - 1 == wraps * stride
  if divides(stride * gcd, base * gcd + n * step) {
    quotient = (base * gcd + n * step) / (stride * gcd)
    prove base + n * unit == quotient * stride
  }
}
