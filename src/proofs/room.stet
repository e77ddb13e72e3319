// The lemmas behind room.stet's claims, and the terms that only its helpers use.
part of state

spec fn only_edits_sensor(before: State, after: State, name: Name) -> Bool {
  identical(after, State {
    ..before,
    sensors: after.sensors,
    sensor_reserves: after.sensor_reserves,
    sensor_vacancies: after.sensor_vacancies,
  })
    and every other: Name {
      other == name or after.sensors.row(other) == before.sensors.row(other)
    }
}

spec fn is_same_but_for_counts(was: Sensor, now: Sensor) -> Bool {
  now == Sensor {
    ..was,
    vacancies: now.vacancies,
    is_protected: now.is_protected,
    counted_at: now.counted_at,
  }
}

// Apart from the backlog, only the totals and the cuts have changed.
spec fn only_removes(before: State, after: State) -> Bool {
  identical(after, State {
    ..before,
    backlog: after.backlog,
    cuts: after.cuts,
    event_vacancies: after.event_vacancies,
    sensor_vacancies: after.sensor_vacancies,
  })
}

spec fn State.has_only_stale_counts(self) -> Bool {
  every name: Name {
    if @sensors.row(name) is some(sensor) { sensor.counted_at < @confirmed_batches }
  }
}

// The total counts each holder's vacancies.
proof fn total_includes(state: State, name: Name) {
  require state.has_true_totals()
  claim state.sensor_vacancies >= state.unfilled(:sensor(name))
}

spec fn State.total_unfilled(self) -> Int {
  total_unfilled(@sensors.contents(), @backlog.contents())
}

spec fn unfilled_in(
  sensors: SpecMap<Name, Sensor>,
  entries: SpecMap<Position, Entry>,
  name: Name,
) -> Int {
  max((sensors.get(name)?.policy.reserve else 0) - held_in(entries, :sensor(name)), 0)
}

proof fn total_splits(
  sensors: SpecMap<Name, Sensor>,
  entries: SpecMap<Position, Entry>,
  name: Name,
) {
  claim total_unfilled(sensors, entries)
    == total_unfilled(sensors.without(name), entries) + unfilled_in(sensors, entries, name)
}

proof fn totals_agree(
  sensors: SpecMap<Name, Sensor>,
  entries: SpecMap<Position, Entry>,
  later_sensors: SpecMap<Name, Sensor>,
  later_entries: SpecMap<Position, Entry>,
) {
  require every name: Name {
    unfilled_in(sensors, entries, name) == unfilled_in(later_sensors, later_entries, name)
  }

  claim total_unfilled(sensors, entries) == total_unfilled(later_sensors, later_entries)
  decreases sensors.size() + later_sensors.size()

  if (sensors.keys().first() else later_sensors.keys().first()) is some(name) {
    total_splits(sensors, entries, name)
    totals_agree(sensors.without(name), entries, later_sensors.without(name), later_entries)
  }
}

proof fn total_stays(before: State, after: State) {
  require every name: Name {
    after.unfilled(:sensor(name)) == before.unfilled(:sensor(name))
  }

  claim after.total_unfilled() == before.total_unfilled()

  totals_agree(
    before.sensors.contents(),
    before.backlog.contents(),
    after.sensors.contents(),
    after.backlog.contents(),
  )
}

// If just one sensor's empty places change, the total changes by as many.
proof fn total_follows(before: State, after: State, name: Name) {
  require every other: Name {
    other == name or after.unfilled(:sensor(other)) == before.unfilled(:sensor(other))
  }

  claim after.total_unfilled() - before.total_unfilled()
    == after.unfilled(:sensor(name)) - before.unfilled(:sensor(name))

  (was, now) = (before.sensors.contents(), after.sensors.contents())
  total_splits(was, before.backlog.contents(), name)
  totals_agree(
    was.without(name),
    before.backlog.contents(),
    now.without(name),
    after.backlog.contents(),
  )
}

spec fn places(row: Entry?, holder: Holder) -> Int {
  if row is some(entry) and is_held_by(entry, holder) { 1 } else { 0 }
}

// An edit of one row moves just the counts of the holders that it had and has.
proof fn held_follows_row(before: State, after: State, position: Position) {
  require after.backlog.differs_only_at(before.backlog, position)
  claim every holder: Holder {
    after.held(holder) - before.held(holder)
      == places(after.backlog.row(position), holder) - places(before.backlog.row(position), holder)
  } by {
    one_count_follows_row(before, after, position, holder)
  }
}

proof fn one_count_follows_row(before: State, after: State, position: Position, holder: Holder) {
  require after.backlog.differs_only_at(before.backlog, position)
  claim after.held(holder) - before.held(holder)
    == places(after.backlog.row(position), holder) - places(before.backlog.row(position), holder)

  was = before.backlog.contents().filter((_, entry) => is_held_by(entry, holder))
  now = after.backlog.contents().filter((_, entry) => is_held_by(entry, holder))

  prove was.without(position) == now.without(position)
  prove was.without(position).size() == now.without(position).size()
}

// The sensor holds this many fewer entries, and so does the backlog.
spec fn has_lost(before: State, after: State, name: Name, count: Int) -> Bool {
  after.waiting() == before.waiting() - count and every holder: Holder {
    after.held(holder) == before.held(holder) - if holder == :sensor(name) { count } else { 0 }
  }
}

// What a sensor loses goes to its own reserve or to the shared room.
proof fn counts_stay_true(before: State, after: State, name: Name, count: Int) {
  require before.has_true_counts(), count >= 0, has_lost(before, after, name, count)
  require has_same_plant(before, after), after.event_vacancies == before.event_vacancies
  require after.has_true_count(name), after.has_true_reserves(), has_same_batch(before, after)
  require after.sensor_vacancies - before.sensor_vacancies
    == after.unfilled(:sensor(name)) - before.unfilled(:sensor(name))
  require every other: Name {
    other == name or after.sensors.row(other) == before.sensors.row(other)
  }

  claim after.has_true_counts() and after.committed() <= before.committed()

  total_follows(before, after, name)
}
