// Random traffic, judged as the plant would judge it: by the lines that the records system gets,
// set beside all that was sent. The judging here calls nothing of the server's.
import random
import server/saved_state
import ./curve { Amount }
import ./plant { Plant, Policy }
import ./protocol
import ./state { State }
import ./entries

const unit = 1_000_000  // Values and errors here are in millionths.

table Sensor | allowed: Int | importance: Size {
  rain       | 5 * unit     | 0
  flow       | 2 * unit     | 1
  outflow    | 0            | 1
  level      | 3 * unit     | 2
}

data Point { time: Int, value: Int }
data Line { from: Point, to: Point, error: Int }

// Whether the point is no further than `limit` from the straight line between two others.
fn is_near(point: Point, from: Point, to: Point, limit: Int) -> Bool {
  span = to.time - from.time
  on_line = from.value * (to.time - point.time) + to.value * (point.time - from.time)
  (point.value * span - on_line).abs() <= limit * span
}

// Whether the reading between two lines could go, even if what they stand for is as far off as they
// say it may be.
fn could_remove(first: Line, second: Line, allowed: Int) -> Bool {
  first.from.time < first.to.time < second.to.time
    and is_near(first.to, first.from, second.to, allowed - max(first.error, second.error))
}

// What has been accepted and not yet accounted for by a delivery.
type Owed {
  events: Deque<Text> = Deque(),
  readings: Map<Sensor, Deque<Point>> = Map(),
  last_delivered: Map<Sensor, Point> = Map(),
}

fn parse_amount(word: Str) -> Int { Amount.read(word)?.units else panic("not an amount") }

fn parse_point(time: Str, value: Str) -> Point {
  Point { time: time.to_int() else panic("not a time"), value: parse_amount(value) }
}

// Fails the test unless this is what should come next. Returns the piece of curve that it adds.
fn Owed.receive(edit self, text: Str) -> (Sensor, Line)? {
  words = text.words().list()
  if words[0] is "PUMP" | "VALVE" {
    expect @events.pop_front() == text
    return none
  }

  sensor = Sensor.from_name(words[1]) else panic("not a sensor")
  edit originals = @readings.get_or_insert(sensor, Deque())
  line = match words {
    ["READING", _, time, value] => {
      to = parse_point(time, value)
      Line { from: @last_delivered.get(sensor) else to, to, error: 0 }
    }
    ["STRETCH", _, from_time, from_value, time, value, removed, stated] => {
      (from, to) = (parse_point(from_time, from_value), parse_point(time, value))
      error = parse_amount(stated)
      expect @last_delivered.get(sensor) == from and error <= sensor.allowed
      for _ in 0..(removed.to_int() else panic("not a count")) {
        original = originals.pop_front() else panic("more were removed than were sent")
        expect from.time < original.time < to.time and is_near(original, from, to, error)
      }

      Line { from, to, error }
    }
    else => panic("not an entry")
  }

  expect originals.pop_front() == line.to
  @last_delivered[sensor] = line.to
  (sensor, line)
}

type Run { state: State, owed: Owed = Owed {}, open_batch: Text? = none }

fn Run.new(capacity: plant.Capacity) -> Run {
  sensors = Map<entries.Name, Policy>.of(Sensor.all, sensor => {
    policy = Policy { allowed_error: Amount.units(sensor.allowed), importance: sensor.importance }
    (sensor.name, policy)
  })

  var state = State()
  state.configure(Plant { capacity, sensors })
  Run { state }
}

fn Run.fetch(edit self, size: state.BatchSize) {
  text = @state.hand_out(size).map(batch => protocol.batch_text(batch))
  expect @open_batch is none or text == @open_batch
  @open_batch = text
}

fn Run.confirm(edit self) -> List<(Sensor, Line)> {
  text = @open_batch.take() else return []
  lines = text.lines()
  expect @state.confirm(lines[0].words().list()[1].to_int() else panic("not a number"))
  lines[1..].filter_map(line => @owed.receive(line))
}

// Checks a delivery of everything, on a copy. Returns the curves that hadn't been handed out.
fn Run.waiting_curves(self) -> Map<Sensor, List<Line>> {
  var run = copy self
  var curves = Map<Sensor, List<Line>>.of(Sensor.all, sensor => (sensor, []))
  _ = run.confirm()
  while run.state.waiting() > 0 {
    run.fetch(1_000)
    for (sensor, line) in run.confirm() { curves.get_or_insert(sensor, []).push(line) }
  }

  expect run.owed.events.is_empty() and run.owed.readings.all((_, points) => points.is_empty())
  curves
}

fn has_spare(curves: Map<Sensor, List<Line>>, sensor: Sensor) -> Bool {
  lines = curves.get(sensor) else return false
  any i in 1..lines.size { could_remove(lines[i - 1], lines[i], sensor.allowed) }
}

fn Run.make_room(edit self) {
  expect @state.waiting() == @state.capacity
  before = copy self
  @state.make_room()

  var tx = saved_state.fake_tx("", Moment.epoch())
  saved_state.run_rules(before.state, @state, edit tx)
  expect tx.broken_rule is none

  (earlier, curves) = (before.waiting_curves(), @waiting_curves())
  for thinned in Sensor.all.filter(sensor => curves.get(sensor) != earlier.get(sensor)) {
    expect not Sensor.all.any(
      other => other.importance < thinned.importance and has_spare(curves, other)
    )
  }
}

// Returns whether the message was accepted.
fn Run.send(edit self, verb: Str, rest: Str) -> Bool {
  number = @state.next_number("plc")
  message = protocol.parse_message("{verb} {number} {rest}") catch _ { panic("it's well formed") }
  loop {
    match @state.offer("plc", message) {
      none => @make_room()
      some(:full) => {
        curves = @waiting_curves()
        expect @state.waiting() == @state.capacity
        expect not Sensor.all.any(sensor => has_spare(curves, sensor))
        return false
      }
      some(answer) => {
        expect answer == :accepted(number) and @state.waiting() <= @state.capacity
        return true
      }
    }
  }
}

// Each sensor wanders, with uneven gaps and now and then a clock that goes back. The records system
// calls about once in `calls_every` steps.
fn run_traffic(seed: u64, capacity: plant.Capacity, steps: Size, calls_every: Int) {
  var rng = random.new(seed), run = Run(capacity)
  var points = List.filled(Sensor.all.size, Point { time: 1_000_000, value: 0 })
  for step in 0..steps {
    if rng.below(calls_every) == 0 {
      if rng.below(2) == 0 { run.fetch(1 + rng.below(capacity)) } else { _ = run.confirm() }
    } else if rng.below(20) == 0 {
      (verb, rest) = (["PUMP", "VALVE"][rng.below(2)], "unit-{step} {rng.below(9)} on")
      if run.send(verb, rest) { run.owed.events.push_back("{verb} {rest}") }
    } else {
      sensor = Sensor.all[rng.below(Sensor.all.size)]
      edit point = points[Int(sensor)]
      point.time += if rng.below(100) == 0 { -rng.below(9) } else { 1 + rng.below(3) }
      point.value += (rng.below(3) - 1) * unit
      if run.send("READING", "{sensor.name} {point.time} {point.value / unit}") {
        run.owed.readings.get_or_insert(sensor, Deque()).push_back(point)
      }
    }
  }

  _ = run.waiting_curves()
}

type SmallCapacity = Int where 1 <= it <= 60

test "whatever the traffic, what's delivered accounts for all that was accepted" (
  seed: u64,
  capacity: SmallCapacity,
) {
  run_traffic(seed, capacity, steps: 250, calls_every: 40)
}

test "that holds through a long outage, with many windows of each sensor's readings" {
  run_traffic(1, capacity: 1_000, steps: 3_500, calls_every: 1_000_000)
}
