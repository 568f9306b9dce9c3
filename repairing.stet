// Filling any number of a channel's lost positions in one pass.
part of channel

pub data LateSample<Sample: Owned> { position: Int, sample: Sample }

// Returns the lowest position that isn't lost or is given twice, if there is one.
internal fn Channel.lowest_refused(self, late: [LateSample<Sample>]) -> Int? {
  claim match result {
    some(lowest) => @refuses_first(late, lowest)
    none => every entry in late { not @refuses(late, entry.position) }
  }

  var positions = late.map(entry => entry.position)
  positions.sort_by_int(position => position)
  for i, position in positions {
    if not @has_lost(position) or (i > 0 and positions[i - 1] == position) { return position }
  }

  none
}

internal fn Channel.has_lost(self, position: Int) -> Bool {
  claim result == @is_lost(position)

  @skip_lost(position) > position
}

// Takes off all that follows the earliest late sample, and puts it back with the late ones between.
internal fn Channel.repair(edit self, take late: List<LateSample<Sample>>) {
  proved require every entry in late { not @refuses(late, entry.position) }
  claim @is_repair_of(old self, old late)

  late.sort_by_int(entry => entry.position)
  spec sorted = late
  prove every entry in sorted { @is_lost(entry.position) }
  prove every i in 0..sorted.size {
    every before in 0..i { sorted[before].position < sorted[i].position }
  }

  start = late.first()?.position else return
  rest = @layout.slice(start - @first, @layout.size)
  var stack = @samples.split_off(@layout.held_before(start - @first))
  stack.reverse()
  @layout.truncate(start - @first)

  spec whole_stack = stack

  for next, entry in take late {
    invariant @end() == if next == 0 { start } else { sorted[next - 1].position + 1 }
    invariant @timing == old @timing
      and @due_from() == old @due_from()
      and @first == old @first
      and @is_cut_short == old @is_cut_short
    invariant stack.size == whole_stack.size - rest.rank(@end() - start)
    invariant identical(stack, whole_stack[..stack.size])
    invariant every i in 0..next { identical(@at(sorted[i].position), some(sorted[i].sample)) }
    invariant every position in @first..@next_position() {
      identical(@at(position), (old self).at(position))
        or any i in 0..next { sorted[i].position == position }
    }

    @put_back(rest, @end() - start, entry.position - start, edit stack)
    @push(entry.sample)
  }

  @put_back(rest, @end() - start, rest.size, edit stack)
}

// Adds a layout's offsets `from..to`, and pops a sample for each one that's held.
fn Channel.put_back(edit self, layout: Layout, from: Int, to: Int, edit stack: List<Sample>) {
  proved require 0 <= from <= to <= layout.size, @has_room_for(to - from)
  spec count = layout.rank(to) - layout.rank(from)
  proved require count <= stack.size
  claim identical(stack, (old stack)[..old stack.size - count])
  claim @contains(old self) and @first == old @first and @is_cut_short == old @is_cut_short
  claim @next_position() == old @next_position() + to - from
  claim every position in old @next_position()..@next_position() {
    offset = from + position - old @next_position()
    identical(
      @at(position),
      if layout.holds(offset) {
        (old stack).get(old stack.size - 1 - (layout.rank(offset) - layout.rank(from)))
      } else {
        none
      },
    )
  }

  @layout.add_part(layout, from, to)
  for done in 0..layout.held_before(to) - layout.held_before(from) {
    invariant identical(stack, (old stack)[..old stack.size - done])
    invariant @samples.size == old @samples.size + done
    invariant every i, sample in @samples {
      identical(
        sample,
        if i < old @samples.size {
          (old @samples)[i]
        } else {
          (old stack)[old stack.size - 1 - (i - old @samples.size)]
        },
      )
    }

    @samples.push(stack.pop() else panic("every held position has its sample"))
  }
}

// Whether this position is given, and either isn't lost or is given again.
pub spec fn Channel.refuses(self, late: [LateSample<Sample>], position: Int) -> Bool {
  any i in 0..late.size {
    late[i].position == position
      and (not @is_lost(position) or any other in 0..i { late[other].position == position })
  }
}

pub spec fn Channel.refuses_first(self, late: [LateSample<Sample>], position: Int) -> Bool {
  @refuses(late, position) and every entry in late {
    entry.position >= position or not @refuses(late, entry.position)
  }
}

// Whether this is the original with each late sample at its position, and no other change.
pub spec fn Channel.is_repair_of(
  self,
  original: Channel<Sample>,
  late: [LateSample<Sample>],
) -> Bool {
  @differs_only_in_samples(original)
    and (every entry in late { identical(@at(entry.position), some(entry.sample)) })
    and every position in @first..@next_position() {
      identical(@at(position), original.at(position))
        or any entry in late { entry.position == position }
    }
}
