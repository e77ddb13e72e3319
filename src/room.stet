// Who holds the backlog's places. A holder's entries fill its reserve first, and the rest of them
// use the shared room.
part of state

pub type Holder = events | sensor(Name)

pub fn holder_of(content: Content) -> Holder {
  match content {
    :event(_) => :events
    :reading(name, _) => :sensor(name)
  }
}

// All of the holder's waiting entries, including those in the open batch.
spec fn State.held(self, holder: Holder) -> Int {
  match holder {
    :events => @backlog.rows_with(it => it.event, 0).size()
    :sensor(name) => @backlog.rows_with(it => it.sensor, name).size()
  }
}

// The store counts exactly up to here, which is far more than any memory holds.
pub type Count = Size where it < 1 << 50

// This takes about as long as accepting a message does, so accepting goes by the saved vacancies.
fn State.count_held(self, holder: Holder) -> Count {
  claim result == @held(holder)

  match holder {
    :events => @backlog.count_by(it => it.event, 0)
    :sensor(name) => @backlog.count_by(it => it.sensor, name)
  }
}

fn State.reserve(self, holder: Holder) -> Size {
  match holder {
    :events => @event_reserve
    :sensor(name) => @sensors.get(name)?.policy.reserve else 0
  }
}

// The empty places in the holder's reserve.
fn State.vacancies(self, holder: Holder) -> Size {
  match holder {
    :events => @event_vacancies
    :sensor(name) => @sensors.get(name)?.vacancies else 0
  }
}

fn State.shared_size(self) -> Int { @capacity - @event_reserve - @sensor_reserves }

// The empty places that aren't in any reserve. It's negative while the shared room is overdrawn.
fn State.shared_free(self) -> Int {
  @capacity - @waiting() - @event_vacancies - @sensor_vacancies
}

// How many more of the holder's messages could be accepted, if there's enough memory.
fn State.room_for(self, holder: Holder) -> Int {
  min(@capacity - @waiting(), @vacancies(holder) + max(@shared_free(), 0))
}

fn State.has_room(self, holder: Holder, fits: Fits) -> Bool {
  @waiting() < min(@capacity, fits else @capacity)
    and (@shared_free() > 0 or @vacancies(holder) > 0)
}

// ## Keeping count
// Where there's no reserve, the counts stay at their defaults. So they're true of data that was
// saved before there were reserves, and nothing has to be written to open it.

fn State.recount_events(edit self) {
  @event_vacancies = max(@event_reserve - @count_held(:events), 0)
}

// Saves a sensor's row, with its counts and the totals brought up to date.
fn State.put_sensor(edit self, name: Name, take sensor: Sensor) {
  reserve = sensor.policy.reserve
  held = if reserve > 0 { @count_held(:sensor(name)) } else { 0 }
  sensor.vacancies = max(reserve - held, 0)
  sensor.is_protected = reserve > 0 and held <= reserve

  was = @sensors.get(name)
  if was == sensor { return }
  @sensor_reserves += reserve - (was?.policy.reserve else 0)
  @sensor_vacancies += sensor.vacancies - (was?.vacancies else 0)
  @sensors.put(name, sensor)
}

fn State.remove_sensor(edit self, name: Name) {
  was = @sensors.get(name) else return
  @sensor_reserves -= was.policy.reserve
  @sensor_vacancies -= was.vacancies
  @sensors.remove(name)
}

fn State.remove_entry(edit self, position: Position) {
  entry = @backlog.get(position) else panic("the caller found this entry")
  @backlog.remove(position)
  match entry {
    :event(_) => if @event_reserve > 0 { @recount_events() }
    :reading(name, _) => if @sensors.get(name) is some(sensor) { @put_sensor(name, sensor) }
  }
}

// ## Showing it

pub data Holding { held: Count, reserve: Size }

pub data Room {
  shared_used: Int,
  shared_size: Int,
  events: Holding,
  sensors: List<(Name, Holding)>,  // in byte order of name
}

pub fn State.room(self) -> Room {
  var names = @sensors.all().keys() + @sensors_with_readings()
  names.sort()
  names.dedup()
  Room {
    shared_used: @shared_size() - @shared_free(),
    shared_size: @shared_size(),
    events: @holding(:events),
    sensors: names.map(name => (name, @holding(:sensor(name)))),
  }
}

fn State.holding(self, holder: Holder) -> Holding {
  Holding { held: @count_held(holder), reserve: @reserve(holder) }
}

// This includes those that have left the plant's file. It reads only one entry of each.
fn State.sensors_with_readings(self) -> List<Name> {
  var names = List<Name>(), last: Text = ""
  while @backlog.all_by(it => it.sensor).after(last).limit(1).values() is [:reading(name, _)] {
    last = name
    names.push(name)
  }

  names
}
