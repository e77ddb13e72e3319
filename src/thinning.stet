// Makes room in a full backlog, by removing readings that a straight line describes well enough.
part of state

// Does one round of thinning. Once a holder has no room, rounds go on until `has_freed_enough` for
// it, and all messages wait for that. So this round may be for an earlier message's holder.
pub fn State.make_room(
  edit self,
  holder: Holder,
  turn: Turn = Turn {},
  effort: Effort = Effort {},
) {
  spec served = (old self).served(holder)

  claim only_thins(old self, self)
  claim keeps_originals(old self, self)
  claim tallies_originals(old self, self)
  claim if (old self).is_valid() { @is_valid() }
  claim if (old self).has_room(holder, turn) and not old @is_thinning { identical(self, old self) }
  claim @needs_thinning(holder, turn) == @is_thinning
  claim if (old self).is_valid() { @committed() <= (old self).committed() }
  claim if (old self).is_valid() and turn.memory is :enough {
    keeps_reserves(old self, self, served)
  }

  // Any further rounds are for the same holder, or for this one because it has no room.
  claim if @is_thinning {
    @thinning_for == served or (@thinning_for == holder and not @has_room(holder, turn))
  }

  // A sensor is thinned only when the less important ones have nothing left to give.
  claim if (old self).is_valid() {
    every name: Name {
      every lesser: Name {
        if @is_less_important(lesser, name) and @can_give(lesser, served, turn.memory) {
          has_same_curve(old self, self, name)
        }
      }
    }
  }

  if not @is_thinning {
    if @has_room(holder, turn) { return }
    @thinning_for = holder
  }

  var examined = 0
  while not @has_freed_enough(@thinning_for, turn) and examined < effort.round {
    invariant @thinning_for == served
    invariant has_same_plant(old self, self)
    invariant if (old self).is_valid() { @is_valid() and @committed() <= (old self).committed() }

    invariant if (old self).is_valid() and turn.memory is :enough {
      keeps_reserves(old self, self, served)
    }

    invariant every thinned: Name {
      every lesser: Name {
        if (old self).is_valid()
            and @is_less_important(lesser, thinned)
            and @is_candidate(lesser, served, turn.memory) {
          has_same_curve(old self, self, thinned)
        }
      }
    }

    name = @next_to_thin(@thinning_for, turn.memory) else break
    spec earlier = self
    examined += 1
    max_removed = @max_to_remove(name, @thinning_for, turn.memory)
    if max_removed > 0 {
      examined += @thin_window(name, effort.window, max_removed)
    } else {
      @recount_sensor(name)  // A confirmation has left it within its reserve.
    }

    prove if (old self).is_valid() and turn.memory is :enough {
      keeps_reserves(earlier, self, served)
    }
  }

  @is_thinning = not @has_freed_enough(@thinning_for, turn)
    and @next_to_thin(@thinning_for, turn.memory) is not none

  // What was freed for another holder may be of no use to this one.
  if not @is_thinning and @needs_thinning(holder, turn) {
    @is_thinning = true
    @thinning_for = holder
  }
}

// Whom the next round is for, if it's this holder's turn.
spec fn State.served(self, holder: Holder) -> Holder {
  if @is_thinning { @thinning_for } else { holder }
}

fn State.needs_thinning(self, holder: Holder, turn: Turn) -> Bool {
  @is_thinning or (not @has_room(holder, turn) and @next_to_thin(holder, turn.memory) is not none)
}

// A tenth of what the holder can use is free. Freeing less would leave each sensor only a few new
// readings to join each time, and errors add up with every join.
fn State.has_freed_enough(self, holder: Holder, turn: Turn) -> Bool {
  most = turn.max_waiting_if_short()
  if turn.memory is :short and most - @waiting() < most.ceil_div(10) { return false }
  @room_for(holder) >= (@reserve(holder) + @shared_size()).ceil_div(10)
}

// The first in rank of the sensors that may be thinned for the holder, and may have a reading to
// spare.
fn State.next_to_thin(self, holder: Holder, memory: Memory) -> Name? {
  claim if result is some(name) { @is_candidate(name, holder, memory) }
  claim every other: Name {
    if @is_candidate(other, holder, memory) {
      result is some(name) and not @is_less_important(other, name)
    }
  }

  var candidates = @sensors.all_by(it => it.unprotected).limit(1).to_list()
  if memory is :short {
    candidates.append(@sensors.all_by(it => it.protected).limit(1).to_list())
  } else if holder is :sensor(name) and @sensors.get(name) is some(own) and not own.is_settled {
    candidates.push((name, own))
  }

  candidates.min_by(((name, sensor)) => (sensor.rank(), name[..]))?.0
}

// A sensor keeps its reserve, unless it's thinned for its own sake or memory is short.
fn State.max_to_remove(self, name: Name, holder: Holder, memory: Memory) -> Int {
  claim if memory is :enough and holder != :sensor(name) and @reserve(:sensor(name)) > 0 {
    result == @held(:sensor(name)) - @reserve(:sensor(name))
  }

  reserve = @reserve(:sensor(name))
  if reserve == 0 or holder == :sensor(name) or memory is :short { return window_size }
  @count_held(:sensor(name)) - reserve
}

// Joins what it can of a sensor's next window, and returns how many readings it looked at. Each
// call removes a reading, moves the window on or settles the sensor, so thinning comes to an end.
fn State.thin_window(edit self, name: Name, max_size: WindowSize, max_removed: Int) -> Size {
  require max_removed >= 1
  claim only_thins(old self, self)
  claim keeps_originals(old self, self)
  claim tallies_originals(old self, self)
  claim if (old self).is_valid() { @is_valid() and @committed() <= (old self).committed() }
  claim 0 <= (old self).waiting() - @waiting() <= max_removed
  claim has_lost(old self, self, name, (old self).waiting() - @waiting())
  claim every other: Name {
    other == name
      or (has_same_curve(old self, self, other)
        and @sensors.row(other) == (old @sensors).row(other))
  }

  var sensor = @sensors.get(name) else panic("the index found this sensor")
  vacancies = @vacancies(:sensor(name))
  (positions, parts) = @window(name, sensor.settled_through, max_size)
  var untouched = parts.size, at = 0, may_remove = max_removed
  while at < parts.size and may_remove > 0 {
    invariant only_thins(old self, self)
    invariant tallies_originals(old self, self)
    invariant keeps_originals(old self, self)
    invariant has_lost(old self, self, name, max_removed - may_remove)
    invariant untouched < parts.size or may_remove == max_removed
    invariant keeps_links(old self, self, name, sensor.newest)
    invariant every other: Name { other == name or has_same_curve(old self, self, other) }
    invariant untouched == parts.size or 0 <= untouched <= at - 2
    invariant is_untouched_before(old self, self, name, positions, untouched)
    invariant every i in 1..parts.size {
      if i <= min(untouched, at) { not can_pair(parts[i - 1], parts[i], sensor.policy) }
    }

    invariant @has_run(name, positions[at..], parts[at..])

    joinable = parts[at..min(at + 1 + may_remove, parts.size)]
    joined = curve.join_first(joinable, sensor.policy.allowed_error) else {
      at += 1
      continue
    }

    end = at + joined.count
    prove joinable[..joined.count] == parts[at..][..joined.count]
    spec earlier = self
    @replace_run(name, positions[at..end], joined.stretch)
    proof join_keeps_promises(earlier, self, name, positions[at..], parts[at..], joined)
    proof join_keeps_links(
      earlier,
      self,
      name,
      positions[at..end],
      parts[at..end],
      joined.stretch,
      sensor.newest,
    )
    untouched = min(untouched, at)
    may_remove -= joined.count - 1
    at = end
  }

  // A new stretch may join either of its neighbors, so it's left for the next window.
  if untouched > 0 {
    sensor.settled_through = max(sensor.settled_through, positions[untouched - 1])
  }

  sensor.is_settled = untouched == parts.size and parts.size < max_size
  @put_sensor(name, sensor, vacancies)
  prove if (old self).is_valid() {
    @has_true_counts() and @committed() <= (old self).committed()
  } by {
    counts_stay_true(old self, self, name, max_removed - may_remove)
  }

  prove if (old self).is_valid() { @is_valid() } by {
    marks_stay_true(old self, self, name, positions, parts, untouched, max_size)
    others_keep_marks(old self, self, name)
    others_keep_links(old self, self, name)
  }

  parts.size
}

// Removes a sensor's readings. The stretch takes the place of the last, which ends it.
fn State.replace_run(edit self, name: Name, positions: [Position], stretch: Stretch) {
  require positions.size >= 1
  claim identical(self, State { ..old self, backlog: @backlog })
  claim has_replaced(old self, self, name, positions, stretch)
  spec is_run = every j in 0..positions.size {
    (old self).stretch_at(name, positions[j]) is not none
      and every i in 0..j { positions[i] < positions[j] }
  }

  claim if is_run { has_lost(old self, self, name, positions.size - 1) }

  last = positions.size - 1
  @remove_readings(name, positions[..last])
  spec shortened = self
  @backlog.put(positions[last], :reading(name, stretch))
  proof held_follows_row(shortened, self, positions[last])
}

// Returns the positions and stretches of a sensor's last settled reading and those after it.
fn State.window(
  self,
  name: Name,
  settled_through: Position,
  max_size: WindowSize,
) -> (List<Position>, List<Stretch>) {
  claim @has_run(name, result.0, result.1)
  claim if @backlog.row(0) is none { @is_window(name, settled_through, max_size, result.0) }

  first = max(@last_reading(name, settled_through) else 0, (@batch_end else 0) + 1)
  @first_readings(name, first, max_size)
}

// Returns the positions and stretches of a sensor's readings from `first` on, up to a full window.
fn State.first_readings(
  self,
  name: Name,
  first: Position,
  max_size: WindowSize,
) -> (List<Position>, List<Stretch>) {
  claim if not @is_handed_out(first) { @has_run(name, result.0, result.1) }
  claim every position in result.0 { position >= first }
  claim every position: Position {
    if position >= first
        and @stretch_at(name, position) is not none
        and reaches(result.0, max_size, position) {
      result.0.has(position)
    }
  }

  rows = @readings_from(name, first).limit(max_size).to_list()
  positions = rows.map(row => row.0)
  prove every position in positions {
    position >= first and @stretch_at(name, position) is not none
  }

  prove every j in 0..positions.size {
    every i in 0..j { positions[i] < positions[j] }
  }

  prove every position: Position {
    if position >= first
        and @stretch_at(name, position) is not none
        and (positions.size < max_size or position <= positions[positions.size - 1]) {
      positions.has(position)
    }
  }

  var stretches = List<Stretch>()
  for done, row in rows {
    invariant stretches.size == done
    invariant every i in 0..done { @stretch_at(name, positions[i]) == stretches[i] }

    :reading(_, stretch) = row.1 else panic("an event has no sensor")
    stretches.push(stretch)
  }

  (positions, stretches)
}
