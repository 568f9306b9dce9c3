import multirate { Bundle, Fraction }

pub fn numbers(from: Int, to: Int) -> List<Int> { List.filled_by(to - from, i => from + i) }

// About two seconds of three channels. Each sample is its own position.
pub fn recording() -> Bundle<Int> {
  var bundle = Bundle<Int>.new()
  bundle.declare("video", Fraction(25), Fraction(0))
  bundle.declare("audio", Fraction(100), Fraction(1, 100))
  bundle.declare("sensor", Fraction(10, 3), Fraction(-1, 10))
  bundle.append("video", numbers(0, 50))
  bundle.append("audio", numbers(0, 200))
  bundle.append("sensor", numbers(0, 7))
  bundle
}
