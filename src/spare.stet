// What it means for a sensor to have a reading to spare, and how the marks that thinning leaves on
// a sensor tell that it has none.
part of state

// The sensor's entries at these positions follow each other, and haven't been handed out.
spec fn State.are_neighbors(self, name: Name, position: Position, next: Position) -> Bool {
  position < next
    and not @is_handed_out(position)
    and @stretch_at(name, position) is not none
    and @stretch_at(name, next) is not none
    and @has_none_in(name, position + 1, next)
}

spec fn can_pair(first: Stretch, second: Stretch, policy: Policy) -> Bool {
  opaque
  curve.can_join([first, second], policy.allowed_error.units)
}

// The reading at the position could go, within its sensor's allowed error.
spec fn State.can_remove(self, name: Name, position: Position, next: Position) -> Bool {
  @are_neighbors(name, position, next)
    and @sensors.row(name) is some(sensor)
    and @stretch_at(name, position) is some(first)
    and @stretch_at(name, next) is some(second)
    and can_pair(first, second, sensor.policy)
}

spec fn State.has_spare(self, name: Name) -> Bool {
  any position: Position {
    any next: Position { @can_remove(name, position, next) }
  }
}

// The sensor has a reading to spare, and may be thinned for the holder's message: it's the holder
// itself, or it holds more than its reserve, or memory is short.
spec fn State.can_give(self, name: Name, holder: Holder, memory: Memory) -> Bool {
  @has_spare(name)
    and (holder == :sensor(name)
      or @held(:sensor(name)) > @reserve(:sensor(name))
      or memory is :short)
}

spec fn State.has_nothing_to_spare(self, holder: Holder, memory: Memory) -> Bool {
  every name: Name { not @can_give(name, holder, memory) }
}

// No sensor but the holder has been thinned to below its reserve, or at all if it was below.
spec fn keeps_reserves(before: State, after: State, holder: Holder) -> Bool {
  every name: Name {
    other = Holder.sensor(name)
    reserve = before.sensors.row(name)?.policy.reserve else 0
    other == holder or after.held(other) >= min(before.held(other), reserve)
  }
}

// The stretch starts at the previous reading, unless the sensor's clock stood still or went back.
spec fn carries_on(stretch: Stretch, previous: Reading) -> Bool {
  stretch.start == previous or (stretch.start == stretch.end and stretch.end.time <= previous.time)
}

// Each of a sensor's waiting stretches carries on from the one before it, unless a discard has
// ended that curve. Without this, a curve that was saved in pieces would count as having nothing to
// spare.
spec fn State.has_unbroken_curve(self, name: Name) -> Bool {
  every position: Position {
    every next: Position {
      if position < next
          and @stretch_at(name, position) is some(first)
          and @stretch_at(name, next) is some(second)
          and @has_none_in(name, position + 1, next) {
        carries_on(second, first.end)
          or (@is_cut_off(name, position) and second.start == second.end)
      }
    }
  }
}

// If any of a sensor's readings are waiting, this is the last of them. But it's none if the sensor
// has sent nothing since its cut.
spec fn State.is_newest(self, name: Name, newest: Reading?) -> Bool {
  if @cuts.row(name) is some(cut) and @has_none_in(name, cut + 1, @last_position + 1) {
    return newest is none
  }

  every position: Position {
    if @stretch_at(name, position) is some(last)
        and @has_none_in(name, position + 1, @last_position + 1) {
      newest == last.end
    }
  }
}

spec fn State.knows_newest(self, name: Name) -> Bool {
  sensor = @sensors.row(name) else return true
  @is_newest(name, sensor.newest)
}

// Nothing can be removed from the part of a sensor's curve that's marked as settled.
spec fn State.has_true_marks(self, name: Name) -> Bool {
  sensor = @sensors.row(name) else return true
  sensor.settled_through <= @last_position and every position: Position {
    every next: Position {
      if @can_remove(name, position, next) {
        not sensor.is_settled and next > sensor.settled_through
      }
    }
  }
}

spec fn State.is_less_important(self, name: Name, other: Name) -> Bool {
  @sensors.row(name) is some(sensor)
    and @sensors.row(other) is some(rival)
    and sensor.policy.importance < rival.policy.importance
}

// By its marks, the sensor may have a reading to give for the holder's message.
spec fn State.is_candidate(self, name: Name, holder: Holder, memory: Memory) -> Bool {
  @sensors.row(name) is some(sensor)
    and not sensor.is_settled
    and (not sensor.is_protected or holder == :sensor(name) or memory is :short)
}

spec fn has_same_curve(before: State, after: State, name: Name) -> Bool {
  every position: Position {
    after.stretch_at(name, position) == before.stretch_at(name, position)
  }
}
