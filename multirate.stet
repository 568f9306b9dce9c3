// A bundle of sample sequences with different exact rates and starting times, which can be sliced,
// trimmed and joined without drifting apart.

pub module

import ./exact
import ./fraction
import ./timing

pub type Fraction = fraction.Fraction
pub type Timing = timing.Timing
pub type InvalidRate = timing.InvalidRate
pub type Ratio = exact.Ratio  // Only claims use this.
