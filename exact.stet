// The numbers that claims are written in. They're never reduced or compiled, and share nothing with
// the code that they describe.

// An integer of any size, since `every n: Int` would stop at 64 bits.
internal spec data Whole { number: Int }

pub spec data Ratio { top: Int, bottom: Int } where bottom > 0

pub spec fn Ratio.plus(self, other: Ratio) -> Ratio {
  Ratio { top: @top * other.bottom + other.top * @bottom, bottom: @bottom * other.bottom }
}

pub spec fn Ratio.minus(self, other: Ratio) -> Ratio {
  Ratio { top: @top * other.bottom - other.top * @bottom, bottom: @bottom * other.bottom }
}

pub spec fn Ratio.times(self, other: Ratio) -> Ratio {
  Ratio { top: @top * other.top, bottom: @bottom * other.bottom }
}

pub spec fn Ratio.equals(self, other: Ratio) -> Bool { @top * other.bottom == other.top * @bottom }

pub spec fn Ratio.is_below(self, other: Ratio) -> Bool { @top * other.bottom < other.top * @bottom }

pub spec fn Ratio.distance_to(self, other: Ratio) -> Ratio {
  if @is_below(other) { other.minus(self) } else { @minus(other) }
}

// Whether this is nearer than `other` to the target, or is as near and lower.
pub spec fn Ratio.is_nearer(self, other: Ratio, target: Ratio) -> Bool {
  @distance_to(target).is_below(other.distance_to(target))
    or (@distance_to(target).equals(other.distance_to(target)) and @is_below(other))
}

internal proof fn Ratio.equals_compare_alike(self, same: Ratio, other: Ratio) {
  require @equals(same)
  claim @equals(other) == same.equals(other)
  claim @is_below(other) == same.is_below(other)
  claim other.is_below(self) == other.is_below(same)
}

internal proof fn Ratio.equals_are_equally_near(self, same: Ratio, other: Ratio, target: Ratio) {
  require @equals(same)
  claim @is_nearer(other, target) == same.is_nearer(other, target)
  claim other.is_nearer(self, target) == other.is_nearer(same, target)

  @distance_to(target).equals_compare_alike(same.distance_to(target), other.distance_to(target))
}

// Two times compare and subtract alike, however each of them is written.
internal proof fn Ratio.equals_differ_alike(self, same: Ratio, other: Ratio, same_other: Ratio) {
  require @equals(same), other.equals(same_other)
  claim @equals(other) == same.equals(same_other)
  claim @is_below(other) == same.is_below(same_other)
  claim every length: Ratio {
    if length.equals(@minus(other)) {
      length.equals(same.minus(same_other)) and (length.top > 0) == other.is_below(self)
    }
  }
}
