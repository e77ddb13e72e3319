// Makes room in a full backlog, by removing readings that a straight line describes well enough.
part of state

// A sensor is thinned this many readings at a time. Joining takes time in the square of it.
const window_size = 256

// A round looks at about this many readings at most, since other changes wait for it.
const readings_per_round = 4_000

// Tests pass less, to get many windows and rounds from a small backlog.
pub data Effort { window: WindowSize = window_size, round: RoundSize = readings_per_round }
pub type WindowSize = Size where it >= 2
pub type RoundSize = Size where it >= 1

// Does one round of thinning. Once the backlog is full, rounds go on until a tenth of its capacity
// is free, and messages wait for that. Freeing less would leave each sensor only a few new readings
// to join each time, and errors add up with every join.
pub fn State.make_room(edit self, effort: Effort = Effort {}) {
  claim only_thins(old self, self)
  claim if not ((old self).is_full() or old @is_thinning) { identical(self, old self) }

  if not (@is_full() or @is_thinning) { return }

  target = @capacity - @capacity.ceil_div(10)
  var examined = 0
  while @waiting() > target and examined < effort.round {
    name = @next_to_thin() else break
    examined += 1 + @thin_window(name, effort.window)
  }

  @is_thinning = @waiting() > target and @next_to_thin() is not none
}

fn State.needs_thinning(self) -> Bool {
  @is_thinning or (@is_full() and @next_to_thin() is not none)
}

// The least important sensor that may have a reading to spare. Equals take turns, oldest first.
fn State.next_to_thin(self) -> Name? { @sensors.all_by(it => it.unsettled).limit(1).keys().first() }

// Joins what it can of a sensor's next window, and returns how many readings it looked at. Each
// call removes a reading, moves the window on or settles the sensor, so thinning comes to an end.
fn State.thin_window(edit self, name: Name, max_size: WindowSize) -> Size {
  claim only_thins(old self, self)

  var sensor = @sensors.get(name) else panic("the index found this sensor")
  (positions, parts) = @window(name, sensor.settled_through, max_size)
  var untouched = parts.size, at = 0
  while at < parts.size {
    invariant only_thins(old self, self)

    joined = curve.join_first(parts[at..], sensor.policy.allowed_error) else {
      at += 1
      continue
    }

    // The stretch takes the place of the reading that ends it.
    last = at + joined.count - 1
    for position in positions[at..last] { @backlog.remove(position) }
    @backlog.put(positions[last], :reading(name, joined.stretch))
    untouched = min(untouched, at)
    at = last + 1
  }

  // A new stretch may join either of its neighbors, so it's left for the next window.
  if untouched > 0 {
    sensor.settled_through = max(sensor.settled_through, positions[untouched - 1])
  }

  sensor.is_settled = untouched == parts.size and parts.size < max_size
  @sensors.put(name, sensor)
  parts.size
}

// Returns the positions and stretches of a sensor's last settled reading and those after it. None
// of them has been handed out.
fn State.window(
  self,
  name: Name,
  settled_through: Position,
  max_size: WindowSize,
) -> (List<Position>, List<Stretch>) {
  claim every position in result.0 { may_thin(self, position) }

  settled = @readings_from(name, 0).through(settled_through).reversed().limit(1).keys()
  first = max(settled.first() else 0, (@batch_end else 0) + 1)
  var positions = List<Position>(), stretches = List<Stretch>()
  for row in @readings_from(name, first) {
    invariant every position in positions { may_thin(self, position) }

    if positions.size == max_size { break }
    :reading(_, stretch) = row.value() else panic("an event has no sensor")
    positions.push(row.key())
    stretches.push(stretch)
  }

  (positions, stretches)
}
