// Who holds the backlog's places. A holder's entries fill its reserve first, and the rest of them
// use the shared room.
part of state

pub type Holder = events | sensor(Name)

pub fn holder_of(content: Content) -> Holder {
  match content {
    :event(_) => :events
    :reading(name, _) => :sensor(name)
  }
}

// All of the holder's waiting entries, including those in the open batch.
spec fn State.held(self, holder: Holder) -> Int { held_in(@backlog.contents(), holder) }

spec fn held_in(entries: SpecMap<Position, Entry>, holder: Holder) -> Int {
  opaque

  claim result >= 0

  entries.filter((_, entry) => is_held_by(entry, holder)).size()
}

spec fn is_held_by(entry: Entry, holder: Holder) -> Bool {
  match entry {
    :event(_) => holder is :events
    :reading(name, _) => holder == :sensor(name)
  }
}

spec fn holds_no_less(before: State, after: State) -> Bool {
  every holder: Holder { after.held(holder) >= before.held(holder) }
}

// The store counts exactly up to here, which is far more than any memory holds.
pub type Count = Size where it < 1 << 50

// This takes about as long as accepting a message does, so accepting goes by the saved vacancies.
fn State.count_held(self, holder: Holder) -> Count {
  claim result == @held(holder)

  match holder {
    :events => @backlog.count_by(it => it.event, 0)
    :sensor(name) => @backlog.count_by(it => it.sensor, name)
  }
}

fn State.reserve(self, holder: Holder) -> Size {
  match holder {
    :events => @event_reserve
    :sensor(name) => @sensors.get(name)?.policy.reserve else 0
  }
}

// The empty places in the holder's reserve.
fn State.vacancies(self, holder: Holder) -> Size {
  match holder {
    :events => @event_vacancies
    :sensor(name) => @sensors.get(name)?.vacancies else 0
  }
}

fn State.shared_size(self) -> Int { @capacity - @event_reserve - @sensor_reserves }

// The empty places that aren't in any reserve. It's negative while the shared room is overdrawn.
fn State.shared_free(self) -> Int {
  @capacity - @waiting() - @event_vacancies - @sensor_vacancies
}

// The places that are either filled, or kept empty in a reserve.
spec fn State.committed(self) -> Int { @waiting() + @event_vacancies + @sensor_vacancies }

spec fn State.is_overdrawn(self) -> Bool { @committed() > @capacity }

// How many more of the holder's messages could be accepted, if there's enough memory.
fn State.room_for(self, holder: Holder) -> Int {
  min(@capacity - @waiting(), @vacancies(holder) + max(@shared_free(), 0))
}

fn State.has_room(self, holder: Holder, fits: Fits) -> Bool {
  claim if @has_true_counts() { result == @has_place(holder, fits) }

  @waiting() < min(@capacity, fits else @capacity)
    and (@shared_free() > 0 or @vacancies(holder) > 0)
}

// ## Keeping count
// Where there's no reserve, the counts stay at their defaults. So they're true of data that was
// saved before there were reserves, and nothing has to be written to open it.

spec fn State.has_true_counts(self) -> Bool {
  @event_vacancies == max(@event_reserve - @held(:events), 0)
    and @has_true_totals()
    and every name: Name { @has_true_count(name) }
}

spec fn State.has_true_count(self, name: Name) -> Bool {
  sensor = @sensors.row(name) else return true
  (reserve, held) = (sensor.policy.reserve, @held(:sensor(name)))
  sensor.vacancies == max(reserve - held, 0)
    and sensor.is_protected == (reserve > 0 and held <= reserve)
}

spec fn State.has_true_totals(self) -> Bool {
  @sensor_reserves == @sensors.sum(sensor => sensor.policy.reserve)
    and @sensor_vacancies == @sensors.sum(sensor => sensor.vacancies)
}

fn State.recount_events(edit self) {
  @event_vacancies = max(@event_reserve - @count_held(:events), 0)
}

// Saves a sensor's row, with its counts and the totals brought up to date.
fn State.put_sensor(edit self, name: Name, take sensor: Sensor) {
  claim only_edits_sensor(old self, self, name)
  claim @sensors.row(name) is some(now) and is_same_but_for_counts(old sensor, now)
  claim @has_true_count(name)
  claim @sensor_vacancies - old @sensor_vacancies
    == @vacancies(:sensor(name)) - (old self).vacancies(:sensor(name))
  claim if (old self).has_true_totals() { @has_true_totals() }

  reserve = sensor.policy.reserve
  held = if reserve > 0 { @count_held(:sensor(name)) } else { 0 }
  sensor.vacancies = max(reserve - held, 0)
  sensor.is_protected = reserve > 0 and held <= reserve

  was = @sensors.get(name)
  if was == sensor { return }
  @sensor_reserves += reserve - (was?.policy.reserve else 0)
  @sensor_vacancies += sensor.vacancies - (was?.vacancies else 0)
  @sensors.put(name, sensor)
}

fn State.remove_sensor(edit self, name: Name) {
  claim only_edits_sensor(old self, self, name) and @sensors.row(name) is none
  claim if (old self).has_true_totals() { @has_true_totals() }

  was = @sensors.get(name) else return
  @sensor_reserves -= was.policy.reserve
  @sensor_vacancies -= was.vacancies
  @sensors.remove(name)
}

fn State.remove_entry(edit self, position: Position) {
  claim @backlog.row(position) is none and @backlog.differs_only_at(old @backlog, position)
  claim only_recounts(old self, self)
  claim if (old self).has_true_counts() { @has_true_counts() }
  claim if (old self).has_true_counts() { @committed() <= (old self).committed() }

  entry = @backlog.get(position) else panic("the caller found this entry")
  @backlog.remove(position)
  proof held_follows_row(old self, self, position)
  match entry {
    :event(_) => if @event_reserve > 0 { @recount_events() }
    :reading(name, _) => if @sensors.get(name) is some(sensor) { @put_sensor(name, sensor) }
  }
}

// ## Showing it

pub data Holding { held: Count, reserve: Size }

pub data Room {
  shared_used: Int,
  shared_size: Int,
  events: Holding,
  sensors: List<(Name, Holding)>,  // in byte order of name
}

pub fn State.room(self) -> Room {
  var names = @sensors.all().keys() + @sensors_with_readings()
  names.sort()
  names.dedup()
  Room {
    shared_used: @shared_size() - @shared_free(),
    shared_size: @shared_size(),
    events: @holding(:events),
    sensors: names.map(name => (name, @holding(:sensor(name)))),
  }
}

fn State.holding(self, holder: Holder) -> Holding {
  Holding { held: @count_held(holder), reserve: @reserve(holder) }
}

// This includes those that have left the plant's file. It reads only one entry of each.
fn State.sensors_with_readings(self) -> List<Name> {
  var names = List<Name>(), last: Text = ""
  while @backlog.all_by(it => it.sensor).after(last).limit(1).values() is [:reading(name, _)] {
    last = name
    names.push(name)
  }

  names
}
