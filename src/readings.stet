// Finds and removes one sensor's readings, among all of the backlog's entries.
part of state

spec fn State.stretch_at(self, name: Name, position: Position) -> Stretch? {
  :reading(sensor, stretch) = try @backlog.row(position) else return none
  if sensor == name { stretch } else { none }
}

// The sensor has no entry from `first` up to, but not including, `end`.
spec fn State.has_none_in(self, name: Name, first: Int, end: Int) -> Bool {
  every position: Position {
    if first <= position < end { @stretch_at(name, position) is none }
  }
}

fn State.readings_from(
  self,
  name: Name,
  first: Position,
) -> store.Iter<Position, Entry, store.InMemory, store.ByIndex<Position>> {
  claim not result.has_started and result.rows_allowed() >= readings_per_round
  claim result.plan.is_exact and not result.plan.is_reversed and not result.plan.is_limited
  claim every position: Position {
    result.plan.rows.get(position)
      == if position >= first and @stretch_at(name, position) is not none {
        @backlog.row(position)
      } else {
        none
      }
  }

  @backlog.all_with_key(it => it.sensor, name).from(first)
}

// The position of a sensor's last reading that isn't after `end`, even if it's in the open batch.
fn State.last_reading(self, name: Name, end: Position) -> Position? {
  claim if result is some(last) { last <= end and @stretch_at(name, last) is not none }
  claim @has_none_in(name, (result else -1) + 1, end + 1)

  @readings_from(name, 0).through(end).reversed().limit(1).keys().first()
}

// The caller has to bring the sensor's counts up to date.
fn State.remove_readings(edit self, name: Name, positions: [Position]) {
  spec are_own = every j in 0..positions.size {
    (old self).stretch_at(name, positions[j]) is not none
      and every i in 0..j { positions[i] != positions[j] }
  }

  claim identical(self, State { ..old self, backlog: @backlog })
  claim if are_own { has_lost(old self, self, name, positions.size) }
  claim every other: Position {
    @backlog.row(other) == if positions.has(other) { none } else { (old @backlog).row(other) }
  }

  for done, position in positions {
    invariant if are_own { has_lost(old self, self, name, done) }
    invariant every other: Position {
      @backlog.row(other)
        == if positions[..done].has(other) { none } else { (old @backlog).row(other) }
    }

    spec earlier = self
    @backlog.remove(position)
    proof held_follows_row(earlier, self, position)
  }
}
