// The lemmas behind state.stet's claims.
part of state

// Positions that are in order, and are just those that were handed out, are the batch's own.
proof fn are_all_handed_out(state: State, positions: [Position]) {
  require every j in 0..positions.size {
    every i in 0..j { positions[i] < positions[j] }
  }

  require every position in positions {
    state.is_handed_out(position) and state.backlog.row(position) is not none
  }

  require every position: Position {
    if state.is_handed_out(position) and state.backlog.row(position) is not none {
      positions.has(position)
    }
  }

  claim positions == state.handed_out().map(row => row.0)

  keys = state.handed_out().map(row => row.0)
  prove every j in 0..keys.size {
    every i in 0..j { keys[i] < keys[j] }
  }

  prove every key in keys { positions.has(key) }
  prove every position in positions { keys.has(position) }
  same_members_sorted(positions, keys, (a, b) => a < b)
}

// ## Thinning

proof fn splits_run(state: State, name: Name, positions: [Position], parts: [Stretch], at: Int) {
  require state.has_run(name, positions, parts), 0 <= at <= positions.size
  claim state.has_run(name, positions[..at], parts[..at])
  claim state.has_run(name, positions[at..], parts[at..])
  claim every earlier in positions[..at] {
    every later in positions[at..] { earlier < later }
  }
}

proof fn keeps_later_run(
  before: State,
  after: State,
  name: Name,
  replaced: [Position],
  whole: Stretch,
  positions: [Position],
  parts: [Stretch],
) {
  require has_replaced(before, after, name, replaced, whole), has_same_batch(before, after)
  require before.has_run(name, positions, parts)
  require every earlier in replaced {
    every later in positions { earlier < later }
  }

  claim after.has_run(name, positions, parts)
}

proof fn run_misses_none(state: State, name: Name, positions: [Position], parts: [Stretch]) {
  require state.has_run(name, positions, parts), positions.size >= 1
  claim every position: Position {
    if positions[0] <= position <= positions[positions.size - 1]
        and state.stretch_at(name, position) is not none {
      positions.has(position)
    }
  }

  if positions.size > 1 {
    splits_run(state, name, positions, parts, positions.size - 1)
    run_misses_none(state, name, positions[..positions.size - 1], parts[..positions.size - 1])
  }
}

proof fn join_keeps_originals(
  before: State,
  after: State,
  name: Name,
  positions: [Position],
  parts: [Stretch],
  whole: Stretch,
) {
  require before.has_run(name, positions, parts), curve.stands_in_for(whole, parts)
  require has_replaced(before, after, name, positions, whole)
  require before.sensors.row(name) is some(sensor) and whole.error <= sensor.policy.allowed_error
  claim keeps_originals(before, after)

  prove every original: Original {
    every position: Position {
      if before.accounts_at(position, original) and before.is_strict_enough(original) {
        after.accounts_for(original)
      }
    }
  } by {
    if before.accounts_at(position, original) and before.is_strict_enough(original) {
      join_keeps_original(before, after, name, positions, parts, whole, original, position)
    }
  }
}

// If the original's entry was one of the parts, the whole accounts for it now.
proof fn join_keeps_original(
  before: State,
  after: State,
  name: Name,
  positions: [Position],
  parts: [Stretch],
  whole: Stretch,
  original: Original,
  position: Position,
) {
  require before.has_run(name, positions, parts), curve.stands_in_for(whole, parts)
  require has_replaced(before, after, name, positions, whole)
  require before.sensors.row(name) is some(sensor) and whole.error <= sensor.policy.allowed_error
  require before.accounts_at(position, original), before.is_strict_enough(original)
  claim after.accounts_for(original)

  last = positions[positions.size - 1]
  if positions.find(position) is some(i) {
    run_misses_none(before, name, positions, parts)
    prove original.sensor == name
    prove curve.covers(parts[i], original.reading)
    prove curve.covers(whole, original.reading)
    prove whole.removed > 0
    prove after.has_none_in(name, original.position, last)
    prove after.accounts_at(last, original)
  } else {
    prove after.has_none_in(original.sensor, original.position, position)
    prove after.accounts_at(position, original)
  }
}

// ## Counts

proof fn same_counts(before: State, after: State, name: Name, first: Int, end: Int) {
  require 0 <= first <= end
  require every position: Position {
    if first <= position < end {
      after.stretch_at(name, position) == before.stretch_at(name, position)
    }
  }

  claim after.total_before(name, end) - after.total_before(name, first)
    == before.total_before(name, end) - before.total_before(name, first)
  decreases end - first

  if end > first { same_counts(before, after, name, first, end - 1) }
}

proof fn same_backlog_keeps_totals(before: State, after: State) {
  require identical(before.backlog, after.backlog)
  claim keeps_totals(before, after)

  prove every name: Name {
    every position: Position {
      after.total_before(name, position + 1) == before.total_before(name, position + 1)
    }
  } by {
    same_counts(before, after, name, 0, position + 1)
  }
}

proof fn gap_counts_nothing(state: State, name: Name, first: Int, end: Int) {
  require 0 <= first <= end, state.has_none_in(name, first, end)
  claim state.total_before(name, end) == state.total_before(name, first)
  decreases end - first

  if end > first { gap_counts_nothing(state, name, first, end - 1) }
}

proof fn run_total(state: State, name: Name, positions: [Position], parts: [Stretch]) {
  require state.has_run(name, positions, parts), positions.size >= 1
  claim state.total_before(name, positions[positions.size - 1] + 1)
      - state.total_before(name, positions[0])
    == parts.sum(part => part.removed) + parts.size

  last = positions.size - 1
  if last > 0 {
    splits_run(state, name, positions, parts, last)
    run_total(state, name, positions[..last], parts[..last])
    gap_counts_nothing(state, name, positions[last - 1] + 1, positions[last])
  }
}

proof fn join_keeps_totals(
  before: State,
  after: State,
  name: Name,
  positions: [Position],
  parts: [Stretch],
  whole: Stretch,
) {
  require before.has_run(name, positions, parts), curve.stands_in_for(whole, parts)
  require has_replaced(before, after, name, positions, whole)
  claim keeps_totals(before, after)

  (first, last) = (positions[0], positions[positions.size - 1])
  run_misses_none(before, name, positions, parts)
  prove after.has_none_in(name, first, last)
  same_counts(before, after, name, 0, first)
  gap_counts_nothing(after, name, first, last)
  run_total(before, name, positions, parts)
  prove after.total_before(name, last + 1) == before.total_before(name, last + 1)
  prove every sensor: Name {
    every position: Position {
      if after.stretch_at(sensor, position) is not none {
        after.total_before(sensor, position + 1) == before.total_before(sensor, position + 1)
      }
    }
  } by {
    if sensor != name or position < first {
      same_counts(before, after, sensor, 0, position + 1)
    } else if position >= last {
      same_counts(before, after, name, last + 1, position + 1)
    }
  }
}

// ## Marks

proof fn cannot_pair(parts: [Stretch], policy: Policy) {
  claim if parts.size >= 2 {
    can_pair(parts[0], parts[1], policy) == curve.can_join(parts[..2], policy.allowed_error.units)
  }

  if parts.size >= 2 { prove parts[..2] == [parts[0], parts[1]] }
}

proof fn same_curve_keeps_marks(before: State, after: State, name: Name) {
  require before.has_true_marks(name),
    has_same_curve(before, after, name),
    has_same_batch(before, after)
  require after.sensors.row(name) == before.sensors.row(name),
    after.last_position >= before.last_position
  claim after.has_true_marks(name)

  prove every position: Position {
    every next: Position {
      if after.can_remove(name, position, next) { before.can_remove(name, position, next) }
    }
  }
}

proof fn neighbors_are_adjacent(
  state: State,
  name: Name,
  positions: [Position],
  parts: [Stretch],
  i: Int,
  j: Int,
) {
  require state.has_run(name, positions, parts), 0 <= i < positions.size, 0 <= j < positions.size
  require state.are_neighbors(name, positions[i], positions[j])
  claim j == i + 1

  if i + 1 < j {
    prove positions[i] < positions[i + 1] < positions[j]
      and state.stretch_at(name, positions[i + 1]) is not none
  }
}

// A pair of neighbors that the new marks cover is untouched. Either the old marks covered it, or it
// was in the window and couldn't be joined.
proof fn marks_stay_true(
  before: State,
  after: State,
  name: Name,
  positions: [Position],
  parts: [Stretch],
  untouched: Int,
  max_size: WindowSize,
) {
  require before.is_valid(),
    has_same_batch(before, after),
    after.last_position == before.last_position
  require before.has_run(name, positions, parts), 0 <= untouched <= positions.size
  require untouched == positions.size or untouched + 2 <= positions.size
  require keeps_totals(before, after)
  require is_untouched_before(before, after, name, positions, untouched)
  require before.sensors.row(name) is some(was)
    and after.sensors.row(name) is some(now)
    and now.policy == was.policy
    and before.is_window(name, was.settled_through, max_size, positions)
    and every i in 1..parts.size {
      if i <= untouched { not can_pair(parts[i - 1], parts[i], was.policy) }
    }
    and now.settled_through == max(was.settled_through, positions.get(untouched - 1) else 0)
    and now.is_settled == (untouched == parts.size and parts.size < max_size)
  claim after.has_true_marks(name)

  if before.sensors.row(name) is some(was) and after.sensors.row(name) is some(now) {
    prove before.has_true_marks(name)
    prove now.settled_through <= after.last_position
    prove every position: Position {
      every next: Position {
        if now.is_settled or next <= now.settled_through {
          not after.can_remove(name, position, next)
        }
      }
    } by {
      if (now.is_settled or next <= now.settled_through)
          and after.can_remove(name, position, next) {
        prove untouched == positions.size or next < positions[untouched]
        prove before.can_remove(name, position, next)
        prove next > was.settled_through
        prove reaches(positions, max_size, next)
        prove positions.has(position) and positions.has(next)
        if positions.find(position) is some(i) and positions.find(next) is some(j) {
          neighbors_are_adjacent(before, name, positions, parts, i, j)
          prove j < untouched
        }
      }
    }
  }
}
