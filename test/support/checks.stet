// How the scripts check their answers and their times.

pub fn check(holds: Bool, what: Str) {
  if not holds { panic("expected that {what}") }
}

pub type Stopwatch { began: MonotonicTime }

pub fn Stopwatch.start() -> Stopwatch { Stopwatch { began: Clock.monotonic() } }

pub fn Stopwatch.elapsed(self) -> Duration { Clock.monotonic() - @began }

pub fn check_time(elapsed: Duration, limit: Duration, job: Str) {
  if elapsed > limit { panic("{job} took {elapsed}, and the limit is {limit}") }
}

// The limit is for all the rounds together. It's checked after each, so a slow job stops early.
pub fn check_rounds<E>(count: Int, limit: Duration, job: Str, run: fn(Int) fails E) fails E {
  watch = Stopwatch.start()
  for round in 0..count {
    run(round)
    check_time(watch.elapsed(), limit, job)
  }
}
