// The numbers that claims are written in. They're never reduced or compiled, and share nothing with
// the code that they describe.

// An integer of any size, since `every n: Int` would stop at 64 bits.
internal spec data Whole { number: Int }

pub spec data Ratio { top: Int, bottom: Int } where bottom > 0

pub spec fn Ratio.plus(self, other: Ratio) -> Ratio {
  Ratio { top: @top * other.bottom + other.top * @bottom, bottom: @bottom * other.bottom }
}

pub spec fn Ratio.minus(self, other: Ratio) -> Ratio {
  Ratio { top: @top * other.bottom - other.top * @bottom, bottom: @bottom * other.bottom }
}

pub spec fn Ratio.times(self, other: Ratio) -> Ratio {
  Ratio { top: @top * other.top, bottom: @bottom * other.bottom }
}

pub spec fn Ratio.equals(self, other: Ratio) -> Bool { @top * other.bottom == other.top * @bottom }

pub spec fn Ratio.is_below(self, other: Ratio) -> Bool { @top * other.bottom < other.top * @bottom }

internal proof fn Ratio.order_is_transitive(self, middle: Ratio, last: Ratio) {
  claim if @is_below(middle) and not last.is_below(middle) { @is_below(last) }
  claim if not middle.is_below(self) and middle.is_below(last) { @is_below(last) }
}
