// The saved data. Each kind of change to it has a part of its own.
part batches
part configuring
part discarding
part messages
part originals
part readings
part room
part rounds
part safeguards
part spare
part thinning
part proofs/batches
part proofs/discarding
part proofs/messages
part proofs/room
part proofs/thinning

import server/saved_state
import server/store
import ./curve { Reading, Stretch }
import ./entries { Entry, Event, Name }
import ./plant { Capacity, Plant, Policy }

// An entry's place in the order of arrival. The first is 1, and none is used twice.
pub type Position = Size

// Each producer numbers its messages from 1, and only the next is accepted. So a retry can't add an
// event twice, and a later event can't overtake one that was refused.
pub type MessageNumber = Size where it >= 1

data Sensor {
  policy: Policy,
  newest: Reading? = none,
  // Up to this position, no two of its neighboring stretches can be joined.
  settled_through: Position = 0,
  // That's true of all of its stretches.
  is_settled: Bool = false,
  // The empty places in its reserve.
  vacancies: Size = 0,
  // It has a reserve, and holds no more than that.
  is_protected: Bool = false,
  // If it has a reserve, how many batches had been confirmed when those two were counted.
  counted_at: Size = 0,
}

// Sensors are thinned in this order: the least important, and of equals, the furthest behind.
fn Sensor.rank(self) -> (Size, Position) { (@policy.importance, @settled_through) }

// Each unsettled sensor is in one of these, so that a search can leave out the protected ones.
data SensorIndexes {
  unprotected: store.Index<(Size, Position)>,
  protected: store.Index<(Size, Position)>,
}

SensorIndexes is store.Indexes<Name, Sensor> {
  fn add_keys(edit self, _name: Name, sensor: Sensor) {
    if sensor.is_settled { return }
    if sensor.is_protected {
      @protected.add(sensor.rank())
    } else {
      @unprotected.add(sensor.rank())
    }
  }
}

// Every event has the key 0, so that they can be counted.
data BacklogIndexes { sensor: store.Index<Text>, event: store.Index<Int> }

BacklogIndexes is store.Indexes<Position, Entry> {
  fn add_keys(edit self, _position: Position, entry: Entry) {
    match entry {
      :reading(name, _) => @sensor.add(name)
      :event(_) => @event.add(0)
    }
  }
}

pub type State {
  pub readonly capacity: Capacity = 1,
  event_reserve: Size = 0,
  event_vacancies: Size = 0,  // the empty places in that reserve
  sensors: store.Table<Name, Sensor, store.InMemory, SensorIndexes> = store.Table(),
  // Totals over the sensors, so that no message has to visit them all.
  sensor_reserves: Int = 0,
  sensor_vacancies: Int = 0,
  backlog: store.Table<Position, Entry, store.InMemory, BacklogIndexes> = store.Table(),
  last_position: Position = 0,
  // Where a discard has ended a sensor's curve, until a reading of its next one is confirmed.
  cuts: store.Table<Name, Position> = store.Table(),
  next_numbers: store.Table<Text, MessageNumber> = store.Table(),  // by producer
  confirmed_batches: Size = 0,
  // The batch that has been handed out is the backlog up to and including this position.
  batch_end: Position? = none,
  is_thinning: Bool = false,       // `make_room` has more rounds to do.
  thinning_for: Holder = :events,  // whose message those rounds are for
}

pub State is store.Tables

pub const database = saved_state.Database<State>.new()

pub fn State.new() -> State { State {} }

pub fn State.waiting(self) -> Size { @backlog.size() }

// How many entries have ever left the backlog, in whatever way.
pub fn State.removed(self) -> Int { @last_position - @waiting() }

// How many have ever come, plus how many have gone. disk.stet goes by this to tell when the log is
// worth rewriting again.
pub fn State.come_or_gone(self) -> Int { @last_position + @removed() }
