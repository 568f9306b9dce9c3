// A stretch of time.
import ./fraction { Fraction }

// The times from `start` up to but not including `end`, so that neighboring spans share no sample.
pub type Span { pub readonly start: Fraction, pub readonly end: Fraction }
  claim not @end.value().is_below(@start.value())

Span is Equal

pub Span is Shown {
  fn text(self) -> Text { "{@start} s to {@end} s" }
}

pub data BackwardSpan { start: Fraction, end: Fraction }

pub BackwardSpan is Shown {
  fn text(self) -> Text { "a span that starts at {@start} s can't end at {@end} s" }
}

// A span may be empty. One that runs backward is refused, since with no samples to miss it would
// always be called complete.
pub fn Span.new(take start: Fraction, take end: Fraction) -> Span fails BackwardSpan {
  claim fails == (old end).value().is_below((old start).value())
  claim if succeeds { result.start == old start and result.end == old end }

  if end.is_below(start) { fail BackwardSpan { start, end } }
  Span { start, end }
}

pub fn Span.duration(self) -> Fraction {
  claim result.value().equals(@end.value().minus(@start.value()))

  @end.sub(@start)
}
