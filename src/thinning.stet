// Makes room in a full backlog, by removing readings that a straight line describes well enough.
part of state

// A sensor is thinned this many readings at a time. Joining takes time in the square of it.
const window_size = 256

// A round looks at about this many readings at most, since other changes wait for it.
const readings_per_round = 4_000

// Tests pass less, to get many windows and rounds from a small backlog.
pub data Effort { window: WindowSize = window_size, round: RoundSize = readings_per_round }
pub type WindowSize = Size where 2 <= it <= window_size
pub type RoundSize = Size where it >= 1

// Does one round of thinning. Once the backlog is full, rounds go on until a tenth of its room
// is free, and messages wait for that. Freeing less would leave each sensor only a few new readings
// to join each time, and errors add up with every join.
pub fn State.make_room(edit self, fits: Capacity = any_number, effort: Effort = Effort {}) {
  claim only_thins(old self, self)
  claim keeps_originals(old self, self)
  claim keeps_totals(old self, self)
  claim if (old self).is_valid() { @is_valid() }
  claim if not ((old self).is_full(fits) or old @is_thinning) { identical(self, old self) }
  claim @needs_thinning(fits) == @is_thinning

  // A sensor is thinned only when the less important ones have nothing left to give.
  claim if (old self).is_valid() {
    every name: Name {
      every lesser: Name {
        if @is_less_important(lesser, name) and @has_spare(lesser) {
          has_same_curve(old self, self, name)
        }
      }
    }
  }

  if not (@is_full(fits) or @is_thinning) { return }

  target = @max_waiting(fits) - @max_waiting(fits).ceil_div(10)
  var examined = 0
  while @waiting() > target and examined < effort.round {
    invariant every thinned: Name {
      every lesser: Name {
        if @is_less_important(lesser, thinned) and @is_unsettled(lesser) {
          has_same_curve(old self, self, thinned)
        }
      }
    }

    name = @next_to_thin() else break
    examined += 1 + @thin_window(name, effort.window)
  }

  @is_thinning = @waiting() > target and @next_to_thin() is not none
}

fn State.needs_thinning(self, fits: Capacity) -> Bool {
  @is_thinning or (@is_full(fits) and @next_to_thin() is not none)
}

// The least important sensor that may have a reading to spare, and of equals, the furthest behind.
fn State.next_to_thin(self) -> Name? {
  claim if result is some(name) { @is_unsettled(name) }
  claim every other: Name {
    if @is_unsettled(other) { result is some(name) and not @is_less_important(other, name) }
  }

  @sensors.all_by(it => it.unsettled).limit(1).keys().first()
}

// Joins what it can of a sensor's next window, and returns how many readings it looked at. Each
// call removes a reading, moves the window on or settles the sensor, so thinning comes to an end.
fn State.thin_window(edit self, name: Name, max_size: WindowSize) -> Size {
  claim only_thins(old self, self)
  claim keeps_originals(old self, self)
  claim keeps_totals(old self, self)
  claim if (old self).is_valid() { @is_valid() }
  claim every other: Name {
    other == name
      or (has_same_curve(old self, self, other)
        and @sensors.row(other) == (old @sensors).row(other))
  }

  var sensor = @sensors.get(name) else panic("the index found this sensor")
  (positions, parts) = @window(name, sensor.settled_through, max_size)
  var untouched = parts.size, at = 0
  while at < parts.size {
    invariant only_thins(old self, self)
    invariant keeps_totals(old self, self)
    invariant keeps_links(old self, self, name, sensor.newest)
    invariant every other: Name { other == name or has_same_curve(old self, self, other) }
    invariant untouched == parts.size or 0 <= untouched <= at - 2
    invariant is_untouched_before(old self, self, name, positions, untouched)
    invariant every i in 1..parts.size {
      if i <= min(untouched, at) { not can_pair(parts[i - 1], parts[i], sensor.policy) }
    }

    invariant @has_run(name, positions[at..], parts[at..])

    joined = curve.join_first(parts[at..], sensor.policy.allowed_error) else {
      at += 1
      continue
    }

    end = at + joined.count
    spec earlier = self
    @replace_run(name, positions[at..end], joined.stretch)
    proof join_keeps_promises(earlier, self, name, positions[at..], parts[at..], joined)
    proof join_keeps_links(
      earlier,
      self,
      name,
      positions[at..end],
      parts[at..end],
      joined.stretch,
      sensor.newest,
    )
    untouched = min(untouched, at)
    at = end
  }

  // A new stretch may join either of its neighbors, so it's left for the next window.
  if untouched > 0 {
    sensor.settled_through = max(sensor.settled_through, positions[untouched - 1])
  }

  sensor.is_settled = untouched == parts.size and parts.size < max_size
  @put_sensor(name, sensor)
  prove if (old self).is_valid() { @is_valid() } by {
    marks_stay_true(old self, self, name, positions, parts, untouched, max_size)
    others_keep_marks(old self, self, name)
    others_keep_links(old self, self, name)
  }

  parts.size
}

// Removes a sensor's readings. The stretch takes the place of the last, which ends it.
fn State.replace_run(edit self, name: Name, positions: [Position], stretch: Stretch) {
  require positions.size >= 1
  claim identical(self, State { ..old self, backlog: @backlog })
  claim has_replaced(old self, self, name, positions, stretch)

  last = positions.size - 1
  for done, position in positions[..last] {
    invariant every other: Position {
      @backlog.row(other)
        == if positions[..done].has(other) { none } else { (old @backlog).row(other) }
    }

    @backlog.remove(position)
  }

  @backlog.put(positions[last], :reading(name, stretch))
}

// Returns the positions and stretches of a sensor's last settled reading and those after it.
fn State.window(
  self,
  name: Name,
  settled_through: Position,
  max_size: WindowSize,
) -> (List<Position>, List<Stretch>) {
  claim @has_run(name, result.0, result.1)
  claim if @backlog.row(0) is none { @is_window(name, settled_through, max_size, result.0) }

  first = max(@last_reading(name, settled_through) else 0, (@batch_end else 0) + 1)
  @first_readings(name, first, max_size)
}

// The position of a sensor's last reading that isn't after `end`.
fn State.last_reading(self, name: Name, end: Position) -> Position? {
  claim if result is some(last) { last <= end and @stretch_at(name, last) is not none }
  claim @has_none_in(name, (result else -1) + 1, end + 1)

  @readings_from(name, 0).through(end).reversed().limit(1).keys().first()
}

// Returns the positions and stretches of a sensor's readings from `first` on, up to a full window.
fn State.first_readings(
  self,
  name: Name,
  first: Position,
  max_size: WindowSize,
) -> (List<Position>, List<Stretch>) {
  claim if not @is_handed_out(first) { @has_run(name, result.0, result.1) }
  claim every position in result.0 { position >= first }
  claim every position: Position {
    if position >= first
        and @stretch_at(name, position) is not none
        and reaches(result.0, max_size, position) {
      result.0.has(position)
    }
  }

  rows = @readings_from(name, first).limit(max_size).to_list()
  positions = rows.map(row => row.0)
  prove every position in positions {
    position >= first and @stretch_at(name, position) is not none
  }

  prove every j in 0..positions.size {
    every i in 0..j { positions[i] < positions[j] }
  }

  prove every position: Position {
    if position >= first
        and @stretch_at(name, position) is not none
        and (positions.size < max_size or position <= positions[positions.size - 1]) {
      positions.has(position)
    }
  }

  var stretches = List<Stretch>()
  for done, row in rows {
    invariant stretches.size == done
    invariant every i in 0..done { @stretch_at(name, positions[i]) == stretches[i] }

    :reading(_, stretch) = row.1 else panic("an event has no sensor")
    stretches.push(stretch)
  }

  (positions, stretches)
}
