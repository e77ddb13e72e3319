// Draws a plant's traffic, and judges the replies as the plant would: by the lines that come back,
// set beside all that was sent. The judging here calls nothing of the server's.
import random
import ./curve { Amount }
import ./plant_file { plant_file, SensorLine }

const unit = 1_000_000  // Values and errors here are in millionths.

pub type Sensor = rain | flow | outflow | level
pub type Producer = plc | lab
pub type Holder = events | sensor(Sensor)

pub data Point { time: Int, value: Int }
pub data Line { from: Point, to: Point, removed: Int = 0, error: Int }

// ## The plant's file

pub data Limits { allowed: Int, importance: Int, reserve: Int = 0 }
pub data Setup { capacity: Int, event_reserve: Int = 0, sensors: Map<Sensor, Limits> }

pub fn first_setup(capacity: Int) -> Setup {
  sensors = Map<Sensor, Limits>.of_pairs([
    (:rain, Limits { allowed: 5 * unit, importance: 0 }),
    (:flow, Limits { allowed: 2 * unit, importance: 1 }),
    (:outflow, Limits { allowed: 0, importance: 1 }),
    (:level, Limits { allowed: 3 * unit, importance: 2 }),
  ])
  Setup { capacity, sensors }
}

pub fn Setup.file(self) -> Text {
  sensors = @sensors.map((sensor, limits) => SensorLine {
    name: sensor.name,
    allowed_error: Amount.units(limits.allowed),
    importance: limits.importance,
    reserve: limits.reserve,
  })

  plant_file(@capacity, sensors, @event_reserve)
}

// ## The room

// How many waiting entries each holder has.
pub type Held = Map<Holder, Int>

pub fn Setup.reserve(self, holder: Holder) -> Int {
  match holder {
    :events => @event_reserve
    :sensor(sensor) => @sensors.get(sensor)?.reserve else 0
  }
}

pub fn Setup.shared_size(self) -> Int {
  @capacity - @event_reserve - @sensors.values().sum(limits => limits.reserve)
}

pub fn Setup.shared_used(self, held: Held) -> Int {
  held.map((holder, count) => max(count - @reserve(holder), 0)).sum()
}

// Whether this many more of the holder's messages would each have room.
pub fn Setup.has_room(self, take held: Held, holder: Holder, messages: Int = 1) -> Bool {
  for _ in 0..messages {
    is_under_reserve = (held.get(holder) else 0) < @reserve(holder)
    if held.values().sum() >= @capacity { return false }
    if not is_under_reserve and @shared_used(held) >= @shared_size() { return false }
    held.increment(holder)
  }

  true
}

// A tenth is 0 for a sensor that has left a file with no shared room. A backlog that's over its
// capacity hasn't room even for that.
pub fn Setup.has_room_for_a_tenth(self, held: Held, holder: Holder) -> Bool {
  held.values().sum() <= @capacity
    and @has_room(held, holder, (@reserve(holder) + @shared_size() + 9) / 10)
}

pub fn Setup.may_thin(self, held: Held, sensor: Sensor, holder: Holder) -> Bool {
  holder == :sensor(sensor) or (held.get(:sensor(sensor)) else 0) > @reserve(:sensor(sensor))
}

// The reply to ROOM.
pub fn Setup.room_text(self, held: Held) -> Text {
  var lines: List<Text> = [
    "SHARED {@shared_used(held)} {@shared_size()}",
    "EVENTS {held.get(:events) else 0} {@event_reserve}",
  ]
  for sensor in Sensor.all.sorted_by(it => it.name) {
    count = held.get(:sensor(sensor)) else 0
    if @sensors.has(sensor) or count > 0 {
      lines.push("SENSOR {sensor.name} {count} {@reserve(:sensor(sensor))}")
    }
  }

  "ROOM {lines.size}\n{lines.join("\n")}"
}

// Whose entry a batch's line is.
pub fn holder_of_line(line: Str) -> Holder {
  words = line.words().list()
  if words[0] is "PUMP" | "VALVE" { return :events }
  :sensor(Sensor.from_name(words[1]) else panic("not a sensor"))
}

// ## What's sent

pub type Item = event(verb: Text, rest: Text) | reading(Sensor, Point)
pub data Sent { number: Int, item: Item }

pub fn Sent.line(self) -> Text {
  match @item {
    :event(verb, rest) => "{verb} {@number} {rest}"
    :reading(sensor, point) =>
      "READING {@number} {sensor.name} {point.time} {Amount.units(point.value).text()}"
  }
}

pub fn Sent.holder(self) -> Holder {
  if @item is :reading(sensor, _) { :sensor(sensor) } else { :events }
}

// Values move in multiples of `grain`. Whole ones often land exactly on a limit, and fine ones make
// errors that have to be rounded.
pub type Source {
  rng: random.Rng,
  grain: Int,
  has_reserves: Bool,
  points: List<Point>,
  events: Int = 0,
}

pub fn Source.new(seed: u64, has_reserves: Bool = false) -> Source {
  var rng = random.new(seed)
  grain = [unit, unit / 4, 1][rng.below(3)]
  Source {
    rng,
    grain,
    has_reserves,
    points: List.filled(Sensor.all.size, Point { time: 1_000_000, value: 0 }),
  }
}

pub fn Source.below(edit self, limit: Int) -> Int { @rng.below(limit) }

// Draws all of the reserves afresh, if this source has any. A third of the time, they leave no
// shared room.
pub fn Source.reserved(edit self, take setup: Setup) -> Setup {
  if not @has_reserves { return setup }

  holders = 1 + setup.sensors.size
  takes_all = setup.capacity >= holders and @below(3) == 0
  least = if takes_all { 1 } else { 0 }
  var left = if takes_all { setup.capacity - holders } else { @below(setup.capacity) }
  for sensor in setup.sensors.keys() {
    places = @below(2) * @below(left + 1)
    setup.sensors[sensor].reserve = least + places
    left -= places
  }

  setup.event_reserve = least + if takes_all { left } else { @below(left + 1) }
  setup
}

// The operator changes the capacity, takes a sensor out, or gives one new limits.
pub fn Source.edited(edit self, take setup: Setup) -> Setup {
  sensor = Sensor.all[@below(Sensor.all.size)]
  match @below(6) {
    0 | 1 => setup.capacity = 1 + setup.capacity / 2 + @below(setup.capacity)
    2 => setup.sensors.swap_remove(sensor)
    else => setup.sensors[sensor] = Limits { allowed: @below(20) * unit / 4, importance: @below(3) }
  }

  @reserved(setup)
}

// Each sensor wanders, with uneven gaps and now and then a clock that goes back.
fn Source.reading(edit self, sensor: Sensor) -> Item {
  steps = unit / @grain
  edit point = @points[Int(sensor)]
  point.time += if @rng.below(100) == 0 { -@rng.below(9) } else { 1 + @rng.below(3) }
  point.value += (@rng.below(2 * steps + 1) - steps) * @grain
  :reading(sensor, point)
}

fn Source.event(edit self) -> Item {
  @events += 1
  :event(["PUMP", "VALVE"][@below(2)], "unit-{@events} {@below(9)} on")
}

// Messages that are sent together, numbered from `first`. Now and then one is out of turn. Where
// there are reserves, some share a number, as if the producer had set the one before aside.
pub fn Source.messages(
  edit self,
  first: Int,
  count: Size,
  sensors: [Sensor] = Sensor.all,
  has_events: Bool = true,
) -> List<Sent> {
  var messages = List<Sent>(), next = first
  for _ in 0..count {
    is_event = has_events and @below(20) == 0
    item = if is_event { @event() } else { @reading(sensors[@below(sensors.size)]) }
    number = if @below(30) == 0 { max(1, next + @below(5) - 2) } else { next }
    if number == next and not (@has_reserves and @below(4) == 0) { next += 1 }
    messages.push(Sent { number, item })
  }

  messages
}

// ## What's owed

// Whether the point is no further than `limit` from the straight line between two others.
fn is_near(point: Point, from: Point, to: Point, limit: Int) -> Bool {
  span = to.time - from.time
  on_line = from.value * (to.time - point.time) + to.value * (point.time - from.time)
  (point.value * span - on_line).abs() <= limit * span
}

// Whether the reading between two lines could go, even if what they stand for is as far off as they
// say it may be.
pub fn could_remove(first: Line, second: Line, allowed: Int) -> Bool {
  first.to == second.from
    and first.from.time < first.to.time < second.to.time
    and is_near(first.to, first.from, second.to, allowed - max(first.error, second.error))
}

// `allowed` is the largest error that its sensor has allowed since it was accepted.
data Original { point: Point, allowed: Int, starts_curve: Bool, may_be_discarded: Bool = false }

// What has been accepted and not yet accounted for by a delivery.
pub type Owed {
  pub readonly setup: Setup,
  accepted: Map<Producer, Int> = Map(),
  events: Deque<Text> = Deque(),
  readings: Map<Sensor, Deque<Original>> = Map(),
  has_curve: Set<Sensor> = Set(),
  last_delivered: Map<Sensor, Point> = Map(),
}

pub fn Owed.new(take setup: Setup) -> Owed { Owed { setup } }

pub fn Owed.note_setup(edit self, take setup: Setup) {
  for sensor, limits in setup.sensors {
    edit originals = @readings.get_or_insert(sensor, Deque())

    // A sensor that comes back with nothing waiting is as good as new.
    if not @setup.sensors.has(sensor) and originals.is_empty() { @has_curve.swap_remove(sensor) }
    for i in 0..originals.size {
      originals[i].allowed = max(originals[i].allowed, limits.allowed)
    }
  }

  @setup = setup
}

pub fn Owed.next_number(self, producer: Producer) -> Int { 1 + (@accepted.get(producer) else 0) }

pub fn Owed.is_empty(self) -> Bool {
  @events.is_empty() and @readings.all((_, originals) => originals.is_empty())
}

// Fails the test unless the message can get this reply. The caller has to judge an `ERR full`.
pub fn Owed.note_reply(edit self, producer: Producer, sent: Sent, reply: Str) {
  next = @next_number(producer)
  if sent.number != next {
    expect reply == "ERR expected {next}"
  } else if sent.item is :reading(sensor, _) and not @setup.sensors.has(sensor) {
    expect reply == "ERR sensor"
  } else if reply != "ERR full" {
    expect reply == "OK {next}"
    @accepted.increment(producer)
    match sent.item {
      :event(verb, rest) => @events.push_back("{verb} {rest}")
      :reading(sensor, point) => {
        allowed = @setup.sensors[sensor].allowed
        original = Original { point, allowed, starts_curve: @has_curve.add(sensor) }
        @readings.get_or_insert(sensor, Deque()).push_back(original)
      }
    }
  }
}

// A DISCARD has begun to take the sensor's readings, so the next counts as a new sensor's first.
pub fn Owed.note_discard(edit self, sensor: Sensor) {
  @has_curve.swap_remove(sensor)
  edit originals = @readings[sensor]
  for i in 0..originals.size { originals[i].may_be_discarded = true }
}

// `lines` are the sensor's entries outside the open batch. Of those that were waiting when the
// DISCARD began, this forgets the newest, up to `max_count`. Returns how many that was.
pub fn Owed.discard(edit self, sensor: Sensor, lines: [Line], max_count: Int) -> Int {
  edit originals = @readings.get_or_insert(sensor, Deque())
  var kept = List<Original>(), count = 0
  for line in lines.reversed() {
    goes = count < max_count and originals.last()?.may_be_discarded == true
    if goes { count += 1 }
    for _ in 0..=line.removed {
      original = originals.pop_back() else panic("more are waiting than were sent")
      if not goes { kept.push(original) }
    }
  }

  for original in kept.reversed() { originals.push_back(original) }
  count
}

fn parse_amount(word: Str) -> Int { Amount.read(word)?.units else panic("not an amount") }

fn parse_point(time: Str, value: Str) -> Point {
  Point { time: time.to_int() else panic("not a time"), value: parse_amount(value) }
}

// Fails the test unless this is what should come next. Returns the piece of curve that it adds.
pub fn Owed.receive(edit self, text: Str) -> (Sensor, Line)? {
  words = text.words().list()
  if words[0] is "PUMP" | "VALVE" {
    expect @events.pop_front() == text
    return none
  }

  sensor = Sensor.from_name(words[1]) else panic("not a sensor")
  edit originals = @readings.get_or_insert(sensor, Deque())
  if originals.first()?.starts_curve == true { @last_delivered.swap_remove(sensor) }
  line = match words {
    ["READING", _, time, value] => {
      to = parse_point(time, value)
      Line { from: @last_delivered.get(sensor) else to, to, error: 0 }
    }
    ["STRETCH", _, from_time, from_value, time, value, removed, stated] => {
      (from, to) = (parse_point(from_time, from_value), parse_point(time, value))
      error = parse_amount(stated)
      expect @last_delivered.get(sensor) == from
      count = removed.to_int() else panic("not a count")
      for _ in 0..count {
        original = originals.pop_front() else panic("more were removed than were sent")
        expect from.time < original.point.time < to.time and not original.starts_curve
        expect is_near(original.point, from, to, error) and error <= original.allowed
      }

      Line { from, to, removed: count, error }
    }
    else => panic("not an entry")
  }

  expect originals.pop_front()?.point == line.to
  @last_delivered[sensor] = line.to
  (sensor, line)
}
