// The rules that every change has to follow, whichever code made it. They're checked before the
// change is saved, and nothing is saved if one is broken.
part of state

pub State is saved_state.Stored {
  fn rules(before: State, after: State, edit tx: saved_state.Tx) {
    batch_kept = tx.keeps_rule(
      "a batch stays as it is until it's confirmed, and then all goes",
      keeps_batch(before, after),
    )
    proved require batch_kept
    events_kept =
      tx.keeps_rule("an event leaves only in a confirmed batch", keeps_events(before, after))
    proved require events_kept
    order_kept = tx.keeps_rule("a new entry goes behind all the others", keeps_order(before, after))
    proved require order_kept
    numbers_kept =
      tx.keeps_rule("a message's number is used only once", keeps_numbers(before, after))
    proved require numbers_kept
    tx.guard_rule(
      "thinning stays within the stated and allowed errors",
      keeps_curves(before, after),
    )
    tx.guard_rule(
      "a stretch counts the readings that it replaces",
      tallies_removed_readings(before, after),
    )

    // These are proved of every change, and never run. Only the tests that break a rule on purpose
    // skip them.
    if not tx.skips_proof {
      proved require if before.is_valid() { after.is_valid() }
      proved require if before.is_valid() {
        keeps_originals(before, after) or loses_only_discarded(before, after)
      }

      proved require skips_no_number(before, after)
      proved require keeps_cuts(before, after)
    }
  }
}

// What's true of every state that the server can reach.
spec fn State.is_valid(self) -> Bool {
  (@batch_end else 0) <= @last_position
    and @is_in_range()
    and @has_true_counts()
    and every name: Name { @has_true_marks(name) }
    and every name: Name { @has_unbroken_curve(name) and @knows_newest(name) }
    and every name: Name { @starts_afresh(name) }
}

spec fn State.is_in_range(self) -> Bool {
  every position: Position {
    1 <= position <= @last_position or @backlog.row(position) is none
  }
}

pub proof fn new_state_is_valid() { claim State {}.is_valid() }

fn keeps_batch(before: State, after: State) -> Bool {
  end = before.batch_end else return after.confirmed_batches == before.confirmed_batches

  is_confirmed = after.confirmed_batches - 1 == before.confirmed_batches
    and after.batch_end is none
    and after.backlog.all().through(end).limit(1).keys().is_empty()
  is_still_open =
    after.confirmed_batches == before.confirmed_batches and after.batch_end == before.batch_end
  is_confirmed
    or (is_still_open
      and after.backlog.all_changes(
        before.backlog,
        (position, _, _) => not before.is_handed_out(position),
      ))
}

// `keeps_batch` covers the entries that were handed out, here and in `keeps_curves`.
fn keeps_events(before: State, after: State) -> Bool {
  after.backlog.all_changes(before.backlog, (position, was, _) => {
    was is not some(:event(_)) or before.is_handed_out(position)
  })
}

fn keeps_order(before: State, after: State) -> Bool {
  after.last_position >= before.last_position
    and after.backlog.all_changes(before.backlog, (position, was, now) => {
      before.last_position < position <= after.last_position or keeps_place(was, now)
    })
}

// An entry's place is left empty, or goes to a stretch of the same sensor.
fn keeps_place(was: Entry?, now: Entry?) -> Bool {
  now is none
    or (was is some(:reading(name, _)) and now is some(:reading(new_name, _)) and new_name == name)
}

fn keeps_numbers(before: State, after: State) -> Bool {
  after.next_numbers.all_changes(before.next_numbers, (_, was, now) => (now else 1) >= (was else 1))
}

// A producer takes a used number to mean that its message is saved. So none moves on by more than
// the entries that were added.
spec fn skips_no_number(before: State, after: State) -> Bool {
  every producer: Text {
    (after.next_numbers.row(producer) else 1) - (before.next_numbers.row(producer) else 1)
      <= after.last_position - before.last_position
  }
}

// Without its cut, a sensor's next reading could be joined to one that was discarded.
spec fn keeps_cuts(before: State, after: State) -> Bool {
  drops_only_passed_cuts(before, after) or every name: Name {
    before.cuts.row(name) is none or after.cuts.row(name) is not none
  }
}

// A reading counts as discarded if its sensor has none left from there to its cut. Thinning can't
// bring that about, since it keeps a curve's last reading.
fn keeps_curves(before: State, after: State) -> Bool {
  // Finding each of these steps over all of the rows that were removed, so it's done only once.
  var last_left = Map<Name, Int>()
  after.backlog.all_changes(before.backlog, (position, was, _) => {
    some(:reading(name, part)) = was else return true
    if before.is_handed_out(position) { return true }
    if after.cuts.get(name) is some(cut) and position <= cut {
      last = last_left.get_or_insert_by(name, () => after.last_reading(name, cut) else -1)
      if last < position { return true }
    }

    after.next_stretch_covers(position, name, part)
  })
}

// Whether the sensor's next stretch covers all that this one did, within the allowed error.
fn State.next_stretch_covers(self, position: Position, name: Name, part: Stretch) -> Bool {
  sensor = @sensors.get(name) else return false
  [:reading(_, whole)] = @readings_from(name, position).limit(1).values() else return false
  whole.encloses(part) and whole.error <= sensor.policy.allowed_error
}

// A stretch that counts no removed readings is delivered as a plain reading, with no error stated.
fn tallies_removed_readings(before: State, after: State) -> Bool {
  after.backlog.all_changes(before.backlog, (position, was, now) => match (was, now) {
    (none, some(:reading(_, added))) => added.removed == 0 and added.error == 0
    (some(:reading(name, last)), some(:reading(new_name, whole))) => {
      (start, removed) = replaced_at(before, after, position, name, last)
      new_name == name
        and whole.start == start
        and whole.end == last.end
        and whole.removed == removed
    }
    else => true
  })
}

// Takes `last` together with the sensor's stretches just before it that the change removed. Returns
// where they started, and how many readings they stood for between there and the end of `last`.
fn replaced_at(
  before: State,
  after: State,
  position: Position,
  name: Name,
  last: Stretch,
) -> (Reading, Int) {
  var start = last.start, removed: Int = last.removed
  for row in before.readings_from(name, 0).before(position).reversed() {
    if after.backlog.has(row.key()) or before.is_handed_out(row.key()) { break }
    :reading(_, part) = row.value() else panic("an event has no sensor")
    start = part.start
    removed += part.removed + 1
  }

  (start, removed)
}

// ## What each kind of change may do
// The proofs of the rules above go through these, and those in originals.stet and spare.stet.

spec fn has_same_batch(before: State, after: State) -> Bool {
  after.batch_end == before.batch_end and after.confirmed_batches == before.confirmed_batches
}

spec fn has_same_plant(before: State, after: State) -> Bool {
  after.capacity == before.capacity
    and after.event_reserve == before.event_reserve
    and every name: Name {
      after.sensors.row(name)?.policy == before.sensors.row(name)?.policy
    }
}

spec fn has_same_numbers(before: State, after: State) -> Bool {
  every producer: Text {
    after.next_numbers.row(producer) == before.next_numbers.row(producer)
  }
}

spec fn has_same_cuts(before: State, after: State) -> Bool { identical(after.cuts, before.cuts) }

spec fn only_appends(before: State, after: State) -> Bool {
  has_same_batch(before, after)
    and has_same_cuts(before, after)
    and has_same_plant(before, after)
    and after.last_position >= before.last_position
    and every position: Position {
      after.backlog.row(position) == before.backlog.row(position)
        or (before.backlog.row(position) is none
          and before.last_position < position <= after.last_position
          and not before.is_handed_out(position))
    }
}

// The whole of the open batch goes, and nothing else.
spec fn only_confirms(before: State, after: State) -> Bool {
  after.batch_end is none
    and after.confirmed_batches == before.confirmed_batches + 1
    and has_same_plant(before, after)
    and has_same_numbers(before, after)
    and after.last_position == before.last_position
    and every position: Position {
      after.backlog.row(position)
        == if before.is_handed_out(position) { none } else { before.backlog.row(position) }
    }
}

spec fn may_thin(state: State, position: Position) -> Bool {
  state.backlog.row(position) is some(:reading(_, _)) and not state.is_handed_out(position)
}

spec fn only_thins(before: State, after: State) -> Bool {
  has_same_batch(before, after)
    and has_same_cuts(before, after)
    and has_same_plant(before, after)
    and has_same_numbers(before, after)
    and after.last_position == before.last_position
    and every position: Position {
      after.backlog.row(position) == before.backlog.row(position)
        or (may_thin(before, position)
          and keeps_place(before.backlog.row(position), after.backlog.row(position)))
    }
}

// All that has gone is this sensor's, and is outside the open batch. Of its readings up to its cut,
// those are the last, so none that's left starts at one of them.
spec fn only_discards(before: State, after: State, name: Name) -> Bool {
  has_same_batch(before, after)
    and has_same_plant(before, after)
    and has_same_numbers(before, after)
    and after.last_position == before.last_position
    and every other: Name {
      other == name
        or (after.sensors.row(other) == before.sensors.row(other)
          and after.cuts.row(other) == before.cuts.row(other))
    }
    and every position: Position {
      after.backlog.row(position) == before.backlog.row(position)
        or (after.backlog.row(position) is none
          and before.stretch_at(name, position) is not none
          and not before.is_handed_out(position)
          and after.is_discarded(name, position))
    }
}
