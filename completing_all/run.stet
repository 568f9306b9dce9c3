// Runs of positions. They use big integers, since renumbering can put the pieces of one recording
// further apart than an Int can count.
import big { Integer }
import ../exact { Whole }

// The positions `from..to`, of which there may be none.
pub data Run { from: Integer, to: Integer }

pub fn Run.is_empty(self) -> Bool {
  claim result == (@to.value() <= @from.value())

  @to.compare(@from) <= 0
}

pub fn Run.contains(self, position: Integer) -> Bool {
  claim result == @has(position.value())

  @from.compare(position) <= 0 and position.compare(@to) < 0
}

// Returns the start of the first run that begins before an earlier one ends, if there is one.
pub fn first_out_of_order(runs: [Run]) -> Integer? {
  claim (result is none) == are_in_order(runs)

  var previous: Int? = none
  for i, run in runs {
    invariant every done in runs[..i] {
      done.length() <= 0 or (previous is some(last) and done.to.value() <= runs[last].to.value())
    }

    if run.is_empty() { continue }
    if previous is some(last) and run.from.compare(runs[last].to) < 0 { return run.from }
    previous = i
  }

  none
}

// Returns the first position in `runs` that isn't in `cover`, in one pass over both.
pub fn first_outside(runs: [Run], cover: [Run]) -> Integer? {
  proved require are_in_order(runs), are_in_order(cover)
  claim match result {
    some(found) => any_run_has(runs, found.value()) and not any_run_has(cover, found.value())
    none => are_within(runs, cover)
  }

  var next = 0
  for i, run in runs {
    invariant every passed in cover[..next] {
      every later in runs[i..] {
        passed.length() <= 0 or later.length() <= 0 or passed.to.value() <= later.from.value()
      }
    }

    var position = run.from
    while position.compare(run.to) < 0 {
      decreases (cover.size - next, run.to.value() - position.value())
      invariant 0 <= next <= cover.size and run.from.value() <= position.value()
      invariant every earlier in run.from.value()..position.value() { any_run_has(cover, earlier) }
      invariant every passed in cover[..next] {
        passed.length() <= 0 or run.length() <= 0 or passed.to.value() <= position.value()
      }

      other = cover.get(next) else return position
      if other.is_empty() or other.to.compare(position) <= 0 {
        next += 1
      } else if other.from.compare(position) <= 0 {
        position = other.to
      } else {
        return position
      }
    }
  }

  none
}

pub spec fn Run.length(self) -> Int { @to.value() - @from.value() }

pub spec fn Run.has_bounds(self, from: Int, to: Int) -> Bool {
  @from.value() == from and @to.value() == to
}

pub spec fn Run.has(self, position: Int) -> Bool { @from.value() <= position < @to.value() }

pub spec fn Run.count_before(self, position: Int) -> Int {
  max(0, min(position, @to.value()) - @from.value())
}

pub spec fn Run.count_in(self, other: Run) -> Int {
  @count_before(other.to.value()) - @count_before(other.from.value())
}

pub spec fn any_run_has(runs: [Run], position: Int) -> Bool {
  any run in runs { run.has(position) }
}

pub spec fn are_within(runs: [Run], cover: [Run]) -> Bool {
  every position: Whole {
    if any_run_has(runs, position.number) { any_run_has(cover, position.number) }
  }
}

// Empty runs may be anywhere.
pub spec fn are_in_order(runs: [Run]) -> Bool {
  every later in 0..runs.size {
    every earlier in 0..later {
      runs[earlier].length() <= 0
        or runs[later].length() <= 0
        or runs[earlier].to.value() <= runs[later].from.value()
    }
  }
}

// Whether even the empty runs are in order.
pub spec fn are_rising(runs: [Run]) -> Bool {
  (every run in runs { run.length() >= 0 }) and every later in 0..runs.size {
    every earlier in 0..later { runs[earlier].to.value() <= runs[later].from.value() }
  }
}
