import multirate { Fraction, Span }
import ./helpers { Plan, Plans, Tick, record, recording, samples_of, span_between }

fn Plan.is_due(self, tick: Int) -> Bool { tick >= @start and (tick - @start) % @period == 0 }

test "a span is complete just when no sample that's due is missing" (
  plans: Plans,
  kept: (Tick, Tick)?,
  start: Tick,
) {
  var bundle = record(plans)
  if kept is some((a, b)) { bundle.trim(span_between(a, b)) }
  held = samples_of(bundle)

  var has_all = true
  for end in start..start + 30 {
    expect bundle.is_complete(span_between(start, end)) == has_all
    for i, plan in plans {
      if plan.is_due(end) and not held[i].has(end) { has_all = false }
    }
  }
}

test "a span waits for the last sample of its slowest channel" {
  var bundle =
    record([Plan { start: 0, period: 1, count: 30 }, Plan { start: 9, period: 10, count: 2 }])

  expect bundle.is_complete(span_between(0, 29))
  expect not bundle.is_complete(span_between(0, 30))
  bundle.push("1", 29)
  expect bundle.is_complete(span_between(0, 30))
}

test "samples that were cut away are missing" {
  (before, after) = recording().split_at(Fraction(1))
  first_second = Span(Fraction(0), Fraction(1))
  next_second = Span(Fraction(1), Fraction(2))
  expect before.is_complete(first_second) and not before.is_complete(next_second)
  expect after.is_complete(next_second) and not after.is_complete(first_second)
}

test "a span that's further away than any position isn't complete" {
  far = Fraction(Int.max_value())
  expect not recording().is_complete(Span(far, far.add(Fraction(1))))
}
