// Throws away a sensor's waiting readings, a round at a time.
//
// The first round saves a *cut*, which is the position where the sensor's curve now ends. Each
// round then removes the newest readings up to the cut. So if the rounds stop partway, no stretch
// that's left starts at a reading that has gone.
part of state

// Does the first round, and returns how many entries went. Returns none if the sensor isn't in the
// plant's file and has no readings waiting.
pub fn State.discard(edit self, name: Name, max_count: RoundSize) -> Size? {
  claim (result is none)
    == ((old @sensors).row(name) is none and (old self).has_none_in(name, 0, @last_position + 1))
  claim only_discards(old self, self, name) and loses_only_discarded(old self, self)
  claim has_lost(old self, self, name, result else 0)
  claim if (old self).is_valid() { @is_valid() and @committed() <= (old self).committed() }

  // Either the cut is behind all of its readings, or it has none outside the batch and nothing
  // changes.
  claim if (result else 0) > 0 {
    @cuts.row(name) is some(cut) and (old self).has_none_in(name, cut + 1, @last_position + 1)
  } else if (old self).is_valid() {
    identical(self, old self) and @has_none_in(name, (@batch_end else 0) + 1, @last_position + 1)
  }

  last = @last_reading(name, @last_position)
  if last is none and not @sensors.has(name) { return none }
  cut = last else return 0
  if @is_handed_out(cut) { return 0 }

  @cuts.put(name, cut)
  _ = @sensors.update(name, sensor => { sensor.newest = none })
  proof total_stays(old self, self)
  prove if (old self).is_valid() { @is_valid() }
  @discard_more(name, max_count)
}

// Does another round, and returns how many entries went, which is 0 once the job is done. It leaves
// the open batch, and the readings that have come since the cut.
pub fn State.discard_more(edit self, name: Name, max_count: RoundSize) -> Size {
  claim only_discards(old self, self, name) and loses_only_discarded(old self, self)
  claim has_same_cuts(old self, self) and has_lost(old self, self, name, result)
  claim if (old self).is_valid() { @is_valid() and @committed() <= (old self).committed() }
  claim (result == 0)
    == (old self).has_none_in(name, (@batch_end else 0) + 1, (@cuts.row(name) else 0) + 1)
  claim if result == 0 { identical(self, old self) }

  cut = @cuts.get(name) else return 0
  positions = @positions_to_discard(name, cut, max_count)
  if positions.is_empty() { return 0 }

  vacancies = @vacancies(:sensor(name))
  @remove_readings(name, positions)
  if @sensors.get(name) is some(sensor) { @put_sensor(name, sensor, vacancies) }
  proof discarding_keeps_originals(old self, self, name)
  prove if (old self).is_valid() { @is_valid() and @committed() <= (old self).committed() } by {
    counts_stay_true(old self, self, name, positions.size)
    discarding_keeps_validity(old self, self, name)
  }

  positions.size
}

// The positions of a sensor's last readings up to `end` that aren't in the open batch, newest
// first.
fn State.positions_to_discard(
  self,
  name: Name,
  end: Position,
  max_count: RoundSize,
) -> List<Position> {
  claim every position in result {
    (@batch_end else 0) < position <= end and @stretch_at(name, position) is not none
  }

  claim every j in 0..result.size {
    every i in 0..j { result[i] > result[j] }
  }

  claim every position: Position {
    if (result.last() else @batch_end else 0) < position <= end
        and @stretch_at(name, position) is not none {
      result.has(position)
    }
  }

  first = (@batch_end else 0) + 1
  readings = @readings_from(name, first).through(end)
  prove every position: Position {
    readings.plan.rows.get(position)
      == if first <= position <= end and @stretch_at(name, position) is not none {
        @backlog.row(position)
      } else {
        none
      }
  }

  readings.reversed().limit(max_count).keys()
}

// Whether the position is in a curve that a discard has ended.
fn State.is_cut_off(self, name: Name, position: Position) -> Bool {
  @cuts.get(name) is some(cut) and position <= cut
}

// The sensor has no reading left from this position up to its cut.
spec fn State.is_discarded(self, name: Name, position: Position) -> Bool {
  @cuts.row(name) is some(cut) and position <= cut and @has_none_in(name, position, cut + 1)
}

// The sensor's first reading after its cut starts a new curve, and not at one that was discarded.
spec fn State.starts_afresh(self, name: Name) -> Bool {
  cut = @cuts.row(name) else return true
  cut <= @last_position and every position: Position {
    if position > cut
        and @has_none_in(name, cut + 1, position)
        and @stretch_at(name, position) is some(first) {
      first.start == first.end
    }
  }
}

// A sensor's cut is dropped just when one of its later readings has left the backlog.
spec fn drops_only_passed_cuts(before: State, after: State) -> Bool {
  every name: Name {
    is_passed = any position: Position {
      before.stretch_at(name, position) is not none
        and after.backlog.row(position) is none
        and not before.is_cut_off(name, position)
    }

    after.cuts.row(name) == if is_passed { none } else { before.cuts.row(name) }
  }
}
