// Joining two bundles, and reporting the channels that don't line up.
part of bundle

// Adds the samples of a bundle that carries on where this one ends, matching channels by name. They
// keep their times, and are numbered on from this bundle's. They're moved, and each of `later`'s
// channels is left empty and closed, where it began. If any channel doesn't line up, neither bundle
// changes, and the failure has what `mismatches` returns.
pub fn Bundle.join(edit self, edit later: Bundle<Sample>) fails Misaligned {
  claim succeeds == (old self).can_join(old later)
  claim if fails { identical(self, old self) and identical(later, old later) }
  claim if succeeds { later.is_emptied_from(old later) }
  claim if fails Misaligned { channels } { identical(channels, (old self).mismatches(old later)) }
  claim if succeeds { @is_join_of(old self, old later) }

  mismatches = @mismatches(later)
  if not mismatches.is_empty() { fail Misaligned { channels: mismatches } }
  @move_in(edit later)
}

// The same as `join`, but also accepts a channel whose gap is a whole number of its sample periods,
// and marks those positions as lost. A failure names only the channels that stop this join.
pub fn Bundle.join_across_gap(edit self, edit later: Bundle<Sample>) fails Misaligned {
  claim succeeds == every name: Text { not (old self).stops_join_across_gap(old later, name) }
  claim if fails { identical(self, old self) and identical(later, old later) }
  claim if succeeds { later.is_emptied_from(old later) }
  claim if fails Misaligned { channels } {
    (every name: Text { channels.has(name) == @stops_join_across_gap(later, name) })
      and every name, reason in channels { @differs_by(later, name, reason) }
  }

  claim if succeeds {
    @has_names_of(old self) and every name, channel in @channels {
      channel.is_join_across_gap_of((old self).channels[name], (old later).channels[name])
    }
  }

  prove every name, channel in @channels {
    if later.channels.get(name) is some(next)
        and channel.can_join(next, Whole { number: 0 }.number) {
      channel.can_join_across_gap(next)
    }
  }

  mismatches = @mismatches_unless(later, (channel, next) => channel.gap_before(next) is not none)
  if not mismatches.is_empty() { fail Misaligned { channels: mismatches } }
  @mark_gaps_before(later)
  spec marked = self
  @move_in(edit later)
  prove every name, channel in @channels {
    channel.is_join_across_gap_of((old self).channels[name], (old later).channels[name])
  } by {
    channel.joins_across_marked_gap(
      (old self).channels[name],
      marked.channels[name],
      (old later).channels[name],
    )
  }
}

// Marks each channel's gap as lost, after which a plain join lines up.
fn Bundle.mark_gaps_before(edit self, later: Bundle<Sample>) {
  proved require @has_names_of(later)
  claim @can_join(later)
  claim @has_names_of(old self)
    and every name, channel in @channels { channel.adds_only_losses_to((old self).channels[name]) }

  for name, edit channel in @channels { channel.mark_gap_before(later.channels[name]) }
}

// Moves each of `later`'s channels onto the end of the one with its name.
fn Bundle.move_in(edit self, edit later: Bundle<Sample>) {
  proved require @can_join(later)
  claim later.is_emptied_from(old later) and @is_join_of(old self, old later)

  for name, edit channel in @channels {
    invariant later.has_names_of(old later)
    invariant every key, next in later.channels {
      if _rest.has(key) {
        identical(next, (old later).channels[key])
      } else {
        next.is_emptied_from((old later).channels[key])
      }
    }

    invariant every key, done in @channels {
      _rest.has(key) or done.is_join_of((old self).channels[key], (old later).channels[key], 0)
    }

    channel.join(edit later.channels[name])
  }
}

// Returns every channel that would stop `join`, with the reason.
pub fn Bundle.mismatches(self, later: Bundle<Sample>) -> Map<Text, Mismatch> {
  claim every name: Text { result.has(name) == @is_mismatched(later, name) }
  claim every name, reason in result { @differs_by(later, name, reason) }

  var found = Map<Text, Mismatch>()
  for name, channel in @channels {
    invariant every key: Text {
      found.has(key) == (@channels.has(key) and not _rest.has(key) and @is_mismatched(later, key))
    }

    invariant every key, reason in found { @differs_by(later, key, reason) }

    if later.channels.get(name) is some(next) {
      if channel.mismatch(next) is some(mismatch) { found[name] = mismatch }
    } else {
      found[name] = :only_in_earlier
    }
  }

  for name, _ in later.channels {
    invariant every key: Text {
      found.has(key) == ((@channels.has(key) or not _rest.has(key)) and @is_mismatched(later, key))
    }

    invariant every key, reason in found { @differs_by(later, key, reason) }

    if not @channels.has(name) { found[name] = :only_in_later }
  }

  found
}

// Returns what `mismatches` does, less the channels that both bundles have and the caller accepts.
fn Bundle.mismatches_unless(
  self,
  later: Bundle<Sample>,
  accepts: pure fn(Channel<Sample>, Channel<Sample>) -> Bool,
) -> Map<Text, Mismatch> {
  var found = @mismatches(later)
  found.retain((name, _) => {
    channel = @channels.get(name) else return true
    next = later.channels.get(name) else return true
    not accepts(channel, next)
  })

  found
}

pub spec fn Bundle.is_join_of(self, earlier: Bundle<Sample>, later: Bundle<Sample>) -> Bool {
  @has_names_of(earlier) and every name, channel in @channels {
    channel.is_join_of(earlier.channels[name], later.channels[name], 0)
  }
}

pub spec fn Bundle.is_emptied_from(self, original: Bundle<Sample>) -> Bool {
  @has_names_of(original)
    and every name, channel in @channels { channel.is_emptied_from(original.channels[name]) }
}

pub spec fn Bundle.can_join(self, later: Bundle<Sample>) -> Bool {
  @has_names_of(later)
    and every name, channel in @channels { channel.can_join(later.channels[name], 0) }
}

// Whether only one of the bundles has this channel, or both do and the two don't fit.
pub spec fn Bundle.is_stopped_by(
  self,
  later: Bundle<Sample>,
  name: Text,
  fit: pure fn(Channel<Sample>, Channel<Sample>) -> Bool,
) -> Bool {
  if @channels.has(name) and later.channels.has(name) {
    not fit(@channels[name], later.channels[name])
  } else {
    @channels.has(name) or later.channels.has(name)
  }
}

pub spec fn Bundle.is_mismatched(self, later: Bundle<Sample>, name: Text) -> Bool {
  @is_stopped_by(later, name, (channel, next) => channel.can_join(next, 0))
}

pub spec fn Bundle.stops_join_across_gap(self, later: Bundle<Sample>, name: Text) -> Bool {
  @is_stopped_by(later, name, (channel, next) => channel.can_join_across_gap(next))
}

// Whether this is the true reason that the named channel doesn't line up.
pub spec fn Bundle.differs_by(self, later: Bundle<Sample>, name: Text, reason: Mismatch) -> Bool {
  match (@channels.get(name), later.channels.get(name)) {
    (some(channel), some(next)) => channel.differs_by(next, reason)
    (some(_), none) => reason is :only_in_earlier
    (none, some(_)) => reason is :only_in_later
    (none, none) => false
  }
}
