// What the backlog promises about each reading that was accepted, even once that reading is gone.
// `State.rules` has every change prove it, so it holds through any number of them.
part of state

// A reading as it was accepted, and an error in millionths that it has to stay within.
pub spec data Original { position: Position, sensor: Name, reading: Reading, limit: Int }

// The entry at this position is the sensor's first since the original. It's the original itself, or
// it says that readings were removed, so that it's delivered with its error. That error is true of
// the original, and within the limit.
spec fn State.accounts_at(self, position: Position, original: Original) -> Bool {
  original.position <= position
    and @has_none_in(original.sensor, original.position, position)
    and @stretch_at(original.sensor, position) is some(stretch)
    and curve.covers(stretch, original.reading)
    and stretch.error.units <= original.limit
    and if position == original.position {
      stretch.end == original.reading
    } else {
      stretch.removed > 0
    }
}

spec fn State.accounts_for(self, original: Original) -> Bool {
  any position: Position { @accounts_at(position, original) }
}

spec fn State.batch_accounts_for(self, original: Original) -> Bool {
  any position: Position {
    @is_handed_out(position) and @accounts_at(position, original)
  }
}

// The plant's file doesn't allow the original's sensor a larger error than its limit.
spec fn State.is_strict_enough(self, original: Original) -> Bool {
  if @sensors.row(original.sensor) is some(sensor) {
    sensor.policy.allowed_error.units <= original.limit
  } else {
    true
  }
}

// Each original stays accounted for, until a batch that accounts for it is confirmed.
spec fn keeps_originals(before: State, after: State) -> Bool {
  every original: Original {
    if before.accounts_for(original) and before.is_strict_enough(original) {
      after.accounts_for(original)
        or (after.confirmed_batches > before.confirmed_batches
          and before.batch_accounts_for(original))
    }
  }
}

// Each original stays accounted for, unless it has been discarded.
spec fn loses_only_discarded(before: State, after: State) -> Bool {
  every original: Original {
    if before.accounts_for(original) {
      after.accounts_for(original) or after.is_discarded(original.sensor, original.position)
    }
  }
}

// That's where each accepted reading starts (see `offer_all`), whatever its limit.
pub proof fn starts_accounted_for(state: State, original: Original) {
  require state.has_as_sent(original.position, :reading(original.sensor, original.reading))
  require original.limit >= 0
  claim state.accounts_for(original)
}

// ## Tallies
// A stretch stands for the reading that ends it, and for those that it says were removed.

// How many of a sensor's originals its entries before `end` say that they stand for.
spec fn State.originals_before(self, name: Name, end: Int) -> Int {
  decreases max(end, 0)

  if end <= 0 { return 0 }
  @originals_before(name, end - 1) + @originals_at(name, end - 1)
}

spec fn State.originals_at(self, name: Name, position: Int) -> Int {
  at = Position.of(position) else return 0
  stretch = @stretch_at(name, at) else return 0
  stretch.removed + 1
}

// Each stretch that's left ends at the reading that it did, and that reading is as far along its
// sensor's tally as it was. So a stretch counts exactly the readings that it replaces.
spec fn tallies_originals(before: State, after: State) -> Bool {
  every name: Name {
    every position: Position {
      if after.stretch_at(name, position) is some(stretch) {
        before.stretch_at(name, position)?.end == stretch.end
          and after.originals_before(name, position + 1)
            == before.originals_before(name, position + 1)
      }
    }
  }
}
