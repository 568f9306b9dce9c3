// A bundle of sample sequences with different exact rates and starting times, which can be sliced,
// trimmed and joined without drifting apart.

pub module

import ./bundle
import ./channel
import ./exact
import ./fraction
import ./span
import ./timing

pub type Bundle<Sample: Owned> = bundle.Bundle<Sample>
pub type Piece<Sample: Owned> = bundle.Piece<Sample>
pub type Channel<Sample: Owned> = channel.Channel<Sample>
pub type HeldSamples<Sample: Owned> = channel.HeldSamples<Sample>
pub type HeldSample<Sample: Owned> = channel.HeldSample<Sample>
pub type LateSample<Sample: Owned> = channel.LateSample<Sample>
pub type Hole = channel.Hole
pub type Mismatch = channel.Mismatch
pub type Obstacle = channel.Obstacle
pub type Timing = timing.Timing
pub type Span = span.Span
pub type Fraction = fraction.Fraction
pub type Ratio = exact.Ratio  // Only claims use this.

// What calls can fail with.
pub type DuplicateChannel = bundle.DuplicateChannel
pub type UnknownChannel = bundle.UnknownChannel
pub type CutShort = bundle.CutShort
pub type NegativeCount = bundle.NegativeCount
pub type PastLargestPosition = bundle.PastLargestPosition
pub type NotLost = bundle.NotLost
pub type DuplicatePosition = bundle.DuplicatePosition
pub type Misaligned = bundle.Misaligned
pub type SkippedPiece = bundle.SkippedPiece
pub type WrongSpan = bundle.WrongSpan
pub type OutOfOrder = bundle.OutOfOrder
pub type CantComplete = bundle.CantComplete
pub type InvalidRate = timing.InvalidRate
pub type BackwardSpan = span.BackwardSpan
