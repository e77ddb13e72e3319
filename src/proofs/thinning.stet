// The lemmas behind thinning.stet's claims, and the terms that only its helpers use.
part of state

// The stretch is at the last of the positions, the others are empty, and no other row has changed.
spec fn has_replaced(
  before: State,
  after: State,
  name: Name,
  positions: [Position],
  stretch: Stretch,
) -> Bool {
  positions.size >= 1 and every position: Position {
    after.backlog.row(position)
      == if position == positions[positions.size - 1] {
        some(Entry.reading(name, stretch))
      } else if positions.has(position) {
        none
      } else {
        before.backlog.row(position)
      }
  }
}

// The sensor has these stretches at these positions, in order and with no others among them. None
// of them has been handed out.
spec fn State.has_run(self, name: Name, positions: [Position], parts: [Stretch]) -> Bool {
  positions.size == parts.size
    and every i in 0..positions.size {
      @stretch_at(name, positions[i]) == parts[i] and not @is_handed_out(positions[i])
    }
    and every j in 0..positions.size {
      every i in 0..j { positions[i] < positions[j] }
    }
    and every i in 1..positions.size { @has_none_in(name, positions[i - 1] + 1, positions[i]) }
}

// Only the first position can be settled, and no unsettled pair of neighbors is left out, unless
// it's beyond the end of a full window.
spec fn State.is_window(
  self,
  name: Name,
  settled_through: Position,
  max_size: WindowSize,
  positions: [Position],
) -> Bool {
  every i in 1..positions.size { positions[i] > settled_through } and every position: Position {
    every next: Position {
      if @are_neighbors(name, position, next)
          and next > settled_through
          and reaches(positions, max_size, next) {
        positions.has(position) and positions.has(next)
      }
    }
  }
}

// A window that isn't full reaches to the end of its sensor's readings.
spec fn reaches(positions: [Position], max_size: WindowSize, position: Position) -> Bool {
  positions.size < max_size or position <= positions[positions.size - 1]
}

// The first of the window's readings to be removed, if any was, is at this index.
spec fn is_untouched_before(
  before: State,
  after: State,
  name: Name,
  positions: [Position],
  untouched: Int,
) -> Bool {
  removed = positions.get(untouched) else return has_same_curve(before, after, name)
  after.stretch_at(name, removed) is none and every position: Position {
    if position < removed {
      after.stretch_at(name, position) == before.stretch_at(name, position)
    }
  }
}

// ## Joins

// All that `thin_window` needs to know of one join, at the start of what's left of its window.
proof fn join_keeps_promises(
  before: State,
  after: State,
  name: Name,
  positions: [Position],
  parts: [Stretch],
  joined: curve.Joined,
) {
  spec count = joined.count
  spec whole = joined.stretch

  require before.has_run(name, positions, parts),
    count <= parts.size,
    curve.stands_in_for(whole, parts[..count])
  require has_replaced(before, after, name, positions[..count], whole),
    has_same_batch(before, after)
  require before.sensors.row(name) is some(sensor) and whole.error <= sensor.policy.allowed_error

  claim keeps_originals(before, after) and tallies_originals(before, after)
  claim after.has_run(name, positions[count..], parts[count..])

  join_keeps_originals(before, after, name, positions[..count], parts[..count], whole)
  join_tallies_originals(before, after, name, positions[..count], parts[..count], whole)
}

proof fn join_keeps_originals(
  before: State,
  after: State,
  name: Name,
  positions: [Position],
  parts: [Stretch],
  whole: Stretch,
) {
  require before.has_run(name, positions, parts), curve.stands_in_for(whole, parts)
  require has_replaced(before, after, name, positions, whole)
  require before.sensors.row(name) is some(sensor) and whole.error <= sensor.policy.allowed_error
  claim keeps_originals(before, after)

  prove every original: Original {
    every position: Position {
      if before.accounts_at(position, original) and before.is_strict_enough(original) {
        after.accounts_for(original)
      }
    }
  } by {
    if before.accounts_at(position, original) and before.is_strict_enough(original) {
      join_keeps_original(before, after, name, positions, parts, whole, original, position)
    }
  }
}

// If the original's entry was one of the parts, the whole accounts for it now.
proof fn join_keeps_original(
  before: State,
  after: State,
  name: Name,
  positions: [Position],
  parts: [Stretch],
  whole: Stretch,
  original: Original,
  position: Position,
) {
  require before.has_run(name, positions, parts), curve.stands_in_for(whole, parts)
  require has_replaced(before, after, name, positions, whole)
  require before.sensors.row(name) is some(sensor) and whole.error <= sensor.policy.allowed_error
  require before.accounts_at(position, original), before.is_strict_enough(original)
  claim after.accounts_for(original)

  last = positions[positions.size - 1]
  if positions.find(position) is some(i) {
    prove original.sensor == name
    prove curve.covers(whole, original.reading)
    prove after.has_none_in(name, original.position, last)
    prove after.accounts_at(last, original)  // The whole takes the last part's place.
  } else {
    prove after.accounts_at(position, original)  // Its entry is where it was.
  }
}

// ## Tallies

proof fn same_tally(before: State, after: State, name: Name, first: Int, end: Int) {
  require 0 <= first <= end
  require every position: Position {
    if first <= position < end {
      after.stretch_at(name, position) == before.stretch_at(name, position)
    }
  }

  claim after.originals_before(name, end) - after.originals_before(name, first)
    == before.originals_before(name, end) - before.originals_before(name, first)
  decreases end - first

  if end > first { same_tally(before, after, name, first, end - 1) }
}

proof fn gap_has_no_originals(state: State, name: Name, first: Int, end: Int) {
  require 0 <= first <= end, state.has_none_in(name, first, end)
  claim state.originals_before(name, end) == state.originals_before(name, first)
  decreases end - first

  if end > first { gap_has_no_originals(state, name, first, end - 1) }
}

proof fn originals_in_run(state: State, name: Name, positions: [Position], parts: [Stretch]) {
  require state.has_run(name, positions, parts), positions.size >= 1
  claim state.originals_before(name, positions[positions.size - 1] + 1)
      - state.originals_before(name, positions[0])
    == parts.sum(part => part.removed) + parts.size

  last = positions.size - 1
  if last > 0 {
    originals_in_run(state, name, positions[..last], parts[..last])
    gap_has_no_originals(state, name, positions[last - 1] + 1, positions[last])
  }
}

// The tally is the same before the run and after it, and only the run's last entry is left.
proof fn join_tallies_originals(
  before: State,
  after: State,
  name: Name,
  positions: [Position],
  parts: [Stretch],
  whole: Stretch,
) {
  require before.has_run(name, positions, parts), curve.stands_in_for(whole, parts)
  require has_replaced(before, after, name, positions, whole)
  claim tallies_originals(before, after)

  (first, last) = (positions[0], positions[positions.size - 1])
  same_tally(before, after, name, 0, first)
  gap_has_no_originals(after, name, first, last)
  originals_in_run(before, name, positions, parts)
  prove every sensor: Name {
    every position: Position {
      if after.stretch_at(sensor, position) is not none {
        after.originals_before(sensor, position + 1)
          == before.originals_before(sensor, position + 1)
      }
    }
  } by {
    if sensor != name or position < first {
      same_tally(before, after, sensor, 0, position + 1)
    } else if position >= last {
      same_tally(before, after, name, last + 1, position + 1)
    }
  }
}

// ## Links

spec fn keeps_links(before: State, after: State, name: Name, newest: Reading?) -> Bool {
  if before.is_in_range()
      and before.has_unbroken_curve(name)
      and before.is_newest(name, newest)
      and before.starts_afresh(name) {
    after.is_in_range()
      and after.has_unbroken_curve(name)
      and after.is_newest(name, newest)
      and after.starts_afresh(name)
  } else {
    true
  }
}

// The whole carries on from what its first part did, and ends where its last part did.
proof fn join_keeps_links(
  before: State,
  after: State,
  name: Name,
  positions: [Position],
  parts: [Stretch],
  whole: Stretch,
  newest: Reading?,
) {
  require before.has_run(name, positions, parts), curve.stands_in_for(whole, parts)
  require has_replaced(before, after, name, positions, whole)
  require after.last_position == before.last_position, has_same_cuts(before, after)
  claim keeps_links(before, after, name, newest)

  (first, last) = (positions[0], positions[positions.size - 1])
  prove after.has_none_in(name, first, last)
  prove every position: Position {
    if position < first or position > last {
      after.stretch_at(name, position) == before.stretch_at(name, position)
    }
  }

  if before.has_unbroken_curve(name) and before.starts_afresh(name) {
    // No run goes across the cut.
    prove every i in 1..positions.size {
      before.is_cut_off(name, positions[i - 1]) == before.is_cut_off(name, positions[i])
    }

    prove before.is_cut_off(name, first) == before.is_cut_off(name, last)

    prove every position: Position {
      every next: Position {
        if position < next
            and after.stretch_at(name, position) is some(earlier)
            and after.stretch_at(name, next) is some(later)
            and after.has_none_in(name, position + 1, next) {
          carries_on(later, earlier.end)
            or (after.is_cut_off(name, position) and later.start == later.end)
        }
      }
    } by {
      if position < next
          and after.stretch_at(name, position) is not none
          and after.stretch_at(name, next) is not none
          and after.has_none_in(name, position + 1, next) {
        prove before.has_none_in(name, position + 1, if next == last { first } else { next })
      }
    }
  }
}

proof fn others_keep_links(before: State, after: State, name: Name) {
  require before.is_valid(),
    after.last_position == before.last_position,
    has_same_cuts(before, after)
  require every other: Name {
    other == name
      or (has_same_curve(before, after, other)
        and after.sensors.row(other) == before.sensors.row(other))
  }

  claim every other: Name {
    other == name
      or (after.has_unbroken_curve(other)
        and after.knows_newest(other)
        and after.starts_afresh(other))
  }
}

// ## Marks

proof fn others_keep_marks(before: State, after: State, name: Name) {
  require before.is_valid(),
    has_same_batch(before, after),
    after.last_position == before.last_position
  require every other: Name {
    other == name
      or (has_same_curve(before, after, other)
        and after.sensors.row(other) == before.sensors.row(other))
  }

  claim every other: Name { other == name or after.has_true_marks(other) }
}

proof fn neighbors_are_adjacent(
  state: State,
  name: Name,
  positions: [Position],
  parts: [Stretch],
  i: Int,
  j: Int,
) {
  require state.has_run(name, positions, parts), 0 <= i < positions.size, 0 <= j < positions.size
  require state.are_neighbors(name, positions[i], positions[j])
  claim j == i + 1
}

// A pair of neighbors that the new marks cover is untouched. Either the old marks covered it, or it
// was in the window and couldn't be joined.
proof fn marks_stay_true(
  before: State,
  after: State,
  name: Name,
  positions: [Position],
  parts: [Stretch],
  untouched: Int,
  max_size: WindowSize,
) {
  require before.is_valid(),
    has_same_batch(before, after),
    after.last_position == before.last_position
  require before.has_run(name, positions, parts), 0 <= untouched <= positions.size
  require untouched == positions.size or untouched + 2 <= positions.size
  require tallies_originals(before, after)
  require is_untouched_before(before, after, name, positions, untouched)
  require before.sensors.row(name) is some(was)
    and after.sensors.row(name) is some(now)
    and now.policy == was.policy
    and before.is_window(name, was.settled_through, max_size, positions)
    and every i in 1..parts.size {
      if i <= untouched { not can_pair(parts[i - 1], parts[i], was.policy) }
    }
    and now.settled_through == max(was.settled_through, positions.get(untouched - 1) else 0)
    and now.is_settled == (untouched == parts.size and parts.size < max_size)
  claim after.has_true_marks(name)

  if before.sensors.row(name) is some(was) and after.sensors.row(name) is some(now) {
    prove every position: Position {
      every next: Position {
        if now.is_settled or next <= now.settled_through {
          not after.can_remove(name, position, next)
        }
      }
    } by {
      if (now.is_settled or next <= now.settled_through)
          and after.can_remove(name, position, next) {
        prove before.can_remove(name, position, next)
        if positions.find(position) is some(i) and positions.find(next) is some(j) {
          neighbors_are_adjacent(before, name, positions, parts, i, j)
        }
      }
    }
  }
}
