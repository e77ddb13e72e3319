// Who holds the backlog's places. A holder's entries fill its reserve first, and the rest of them
// use the shared room.
part of state

pub type Holder = events | sensor(Name)

pub fn holder_of(content: Content) -> Holder {
  match content {
    :event(_) => :events
    :reading(name, _) => :sensor(name)
  }
}

pub type Memory = enough | short

// How things stood as a producer's turn began. While memory is short, that limits the room too.
pub data Turn { memory: Memory = :enough, waiting_at_start: Size = 0 }

// While memory is short, the backlog can't grow. But an empty one takes a message.
fn Turn.max_waiting_if_short(self) -> Capacity { max(@waiting_at_start, 1) }

// All of the holder's waiting entries, including those in the open batch.
spec fn State.held(self, holder: Holder) -> Int { held_in(@backlog.contents(), holder) }

spec fn held_in(entries: SpecMap<Position, Entry>, holder: Holder) -> Int {
  opaque

  claim result >= 0

  entries.filter((_, entry) => is_held_by(entry, holder)).size()
}

spec fn is_held_by(entry: Entry, holder: Holder) -> Bool {
  match entry {
    :event(_) => holder is :events
    :reading(name, _) => holder == :sensor(name)
  }
}

spec fn holds_no_less(before: State, after: State) -> Bool {
  every holder: Holder { after.held(holder) >= before.held(holder) }
}

// The store counts exactly up to here, which is far more than any memory holds.
pub type Count = Size where it < 1 << 50

// This takes about as long as accepting a message does, so accepting goes by the saved vacancies.
fn State.count_held(self, holder: Holder) -> Count {
  claim result == @held(holder)

  match holder {
    :events => @backlog.count_by(it => it.event, 0)
    :sensor(name) => @backlog.count_by(it => it.sensor, name)
  }
}

fn State.reserve(self, holder: Holder) -> Size {
  match holder {
    :events => @event_reserve
    :sensor(name) => @sensors.get(name)?.policy.reserve else 0
  }
}

spec fn State.unfilled(self, holder: Holder) -> Int { max(@reserve(holder) - @held(holder), 0) }

// The empty places in the holder's reserve.
fn State.vacancies(self, holder: Holder) -> Size {
  claim if @has_true_counts() { result == @unfilled(holder) }

  :sensor(name) = holder else return @event_vacancies
  sensor = @sensors.get(name) else return 0
  if @is_stale(sensor) { @recounted(name, sensor).vacancies } else { sensor.vacancies }
}

fn State.shared_size(self) -> Int { @capacity - @event_reserve - @sensor_reserves }

// The empty places that aren't in any reserve. It's negative while the shared room is overdrawn.
fn State.shared_free(self) -> Int {
  @capacity - @waiting() - @event_vacancies - @sensor_vacancies
}

// The places that are either filled, or kept empty in a reserve.
spec fn State.committed(self) -> Int { @waiting() + @event_vacancies + @sensor_vacancies }

spec fn State.is_overdrawn(self) -> Bool { @committed() > @capacity }

// How many more of the holder's messages could be accepted, if there's enough memory.
fn State.room_for(self, holder: Holder) -> Int {
  min(@capacity - @waiting(), @vacancies(holder) + max(@shared_free(), 0))
}

fn State.has_room(self, holder: Holder, turn: Turn) -> Bool {
  claim if @has_true_counts() { result == @has_place(holder, turn) }

  @waiting() < @capacity
    and (turn.memory is :enough or @waiting() < turn.max_waiting_if_short())
    and (@shared_free() > 0 or @vacancies(holder) > 0)
}

// ## Keeping count
// Where there's no reserve, the counts stay at their defaults. So they're true of data that was
// saved before there were reserves, and nothing has to be written to open it.
//
// A confirmation keeps the totals true, but saves no sensor's row, since a full disk has little
// room for those. That leaves the rows' counts stale, and each is counted again when it's next
// used.

fn State.is_stale(self, sensor: Sensor) -> Bool {
  sensor.policy.reserve > 0 and sensor.counted_at != @confirmed_batches
}

spec fn State.has_true_counts(self) -> Bool {
  @event_vacancies == max(@event_reserve - @held(:events), 0)
    and @has_true_totals()
    and every name: Name { @has_true_count(name) }
}

spec fn State.has_true_count(self, name: Name) -> Bool {
  sensor = @sensors.row(name) else return true
  (reserve, held) = (sensor.policy.reserve, @held(:sensor(name)))
  sensor.counted_at <= @confirmed_batches
    and if @is_stale(sensor) {
      not sensor.is_protected or held <= reserve
    } else {
      sensor.vacancies == max(reserve - held, 0)
        and sensor.is_protected == (reserve > 0 and held <= reserve)
    }
}

spec fn State.has_true_totals(self) -> Bool {
  @has_true_reserves()
    and @sensor_vacancies == total_unfilled(@sensors.contents(), @backlog.contents())
}

spec fn State.has_true_reserves(self) -> Bool {
  @sensor_reserves == @sensors.sum(sensor => sensor.policy.reserve)
}

// The empty places in all of the sensors' reserves.
spec fn total_unfilled(sensors: SpecMap<Name, Sensor>, entries: SpecMap<Position, Entry>) -> Int {
  opaque

  claim result >= 0

  sensors.entry_list()
    .sum(it => max(it.value.policy.reserve - held_in(entries, :sensor(it.key)), 0))
}

fn State.recount_events(edit self) {
  @event_vacancies = max(@event_reserve - @count_held(:events), 0)
}

fn State.recounted(self, name: Name, sensor: Sensor) -> Sensor {
  reserve = sensor.policy.reserve
  if reserve == 0 {
    return Sensor { ..sensor, vacancies: 0, is_protected: false, counted_at: 0 }
  }

  held = @count_held(:sensor(name))
  Sensor {
    ..sensor,
    vacancies: max(reserve - held, 0),
    is_protected: held <= reserve,
    counted_at: @confirmed_batches,
  }
}

// Saves a sensor's row, with its counts and the totals brought up to date. `in_total` is how many
// of its vacancies the total has so far.
fn State.put_sensor(edit self, name: Name, sensor: Sensor, in_total: Size) {
  claim only_edits_sensor(old self, self, name)
  claim @sensors.row(name) is some(now) and is_same_but_for_counts(sensor, now)
  claim @has_true_count(name)
  claim @sensor_vacancies == old @sensor_vacancies + @unfilled(:sensor(name)) - in_total
  claim if (old self).has_true_reserves() { @has_true_reserves() }

  (was, now) = (@sensors.get(name), @recounted(name, sensor))
  @sensor_reserves += now.policy.reserve - (was?.policy.reserve else 0)
  @sensor_vacancies += now.vacancies - in_total
  if was != now { @sensors.put(name, now) }
}

fn State.recount_sensor(edit self, name: Name) {
  claim only_edits_sensor(old self, self, name)
  claim (old @sensors).row(name) is some(was)
    and @sensors.row(name) is some(now)
    and is_same_but_for_counts(was, now)
  claim @has_true_count(name)
  claim if (old self).is_valid() { @is_valid() and @committed() == (old self).committed() }

  sensor = @sensors.get(name) else panic("the caller found this sensor")
  @put_sensor(name, sensor, @vacancies(:sensor(name)))
  proof total_follows(old self, self, name)
}

fn State.remove_sensor(edit self, name: Name) {
  claim only_edits_sensor(old self, self, name) and @sensors.row(name) is none
  claim if (old self).has_true_counts() { @has_true_counts() }

  @sensor_reserves -= @reserve(:sensor(name))
  @sensor_vacancies -= @vacancies(:sensor(name))
  @sensors.remove(name)
  proof total_follows(old self, self, name)
}

// Removes an entry of the batch that has just been confirmed.
fn State.remove_entry(edit self, position: Position) {
  claim @backlog.row(position) is none and @backlog.differs_only_at(old @backlog, position)
  claim only_removes(old self, self)
  claim every name: Name {
    is_past_cut = (old self).stretch_at(name, position) is not none
      and not (old self).is_cut_off(name, position)
    @cuts.row(name) == if is_past_cut { none } else { (old @cuts).row(name) }
  }

  claim if (old self).has_true_counts() and (old self).has_only_stale_counts() {
    @has_true_counts() and @committed() <= (old self).committed()
  }

  entry = @backlog.get(position) else panic("the caller found this entry")
  @backlog.remove(position)
  proof held_follows_row(old self, self, position)
  match entry {
    :event(_) => {
      proof total_stays(old self, self)
      if @event_reserve > 0 { @recount_events() }
    }
    :reading(name, _) => {
      proof total_follows(old self, self, name)
      if @vacancies(:sensor(name)) > 0 { @sensor_vacancies += 1 }
      if @cuts.get(name) is some(cut) and cut < position { @cuts.remove(name) }
    }
  }
}

// ## Showing it

pub data Holding { held: Count, reserve: Size }

pub data Room {
  shared_used: Int,
  shared_size: Int,
  events: Holding,
  sensors: List<(Name, Holding)>,  // in byte order of name
}

pub fn State.room(self) -> Room {
  var names = @sensors.all().keys() + @sensors_with_readings()
  names.sort()
  names.dedup()
  Room {
    shared_used: @shared_size() - @shared_free(),
    shared_size: @shared_size(),
    events: @holding(:events),
    sensors: names.map(name => (name, @holding(:sensor(name)))),
  }
}

fn State.holding(self, holder: Holder) -> Holding {
  Holding { held: @count_held(holder), reserve: @reserve(holder) }
}

// This includes those that have left the plant's file. It reads only one entry of each.
fn State.sensors_with_readings(self) -> List<Name> {
  var names = List<Name>(), last: Text = ""
  while @backlog.all_by(it => it.sensor).after(last).limit(1).values() is [:reading(name, _)] {
    last = name
    names.push(name)
  }

  names
}
