import ./curve { at, ErrorBound, forged, Time, Value }

fn plant_of(capacity: Capacity, flow_error: ErrorBound = 1) -> Plant {
  sensors = Map<Name, Policy>.of_pairs([
    ("flow", Policy { allowed_error: flow_error, importance: 1 }),
    ("level", Policy { allowed_error: 1, importance: 2 }),
  ])
  Plant { capacity, sensors }
}

fn state_of(plant: Plant) -> State {
  var state = State {}
  state.configure(plant)
  state
}

// Handles a producer's next message as talk.stet does, and returns whether it was accepted.
fn State.send(edit self, content: Content, memory: Memory = :enough) -> Bool {
  loop {
    answers = @take_turn("plc", [Message { number: @next_number("plc"), content }], memory)
    if answers is [answer] { return answer is :accepted(_) }
  }
}

fn State.read(edit self, name: Name, time: Time, value: Value) -> Bool {
  @send(:reading(name, Reading { time, value }))
}

fn State.count(self, name: Name) -> Size { @readings_from(name, 0).count() }

pub fn unfinished_thinning(state: State) -> Holder? {
  if state.is_thinning { state.thinning_for } else { none }
}

fn zigzag(time: Time, height: Value) -> Value {
  if time % 2 == 0 { 0 } else { height }
}

test "the least important sensor is thinned first, and the next only when it has to be" {
  var state = state_of(plant_of(20))
  for time in 0..10 {
    expect state.read("level", time, 0) and state.read("flow", time, 0)
  }

  for time in 10..18 { expect state.read("level", time, 0) }
  expect state.count("flow") == 2 and state.count("level") == 18

  expect state.read("level", 18, 0)
  expect state.count("level") == 3
}

test "readings are refused when none can be removed, until the allowed error is raised" {
  var state = state_of(plant_of(10))
  for time in 0..10 { expect state.read("flow", time, zigzag(time, 2)) }

  expect not state.read("flow", 10, 0)
  expect state.count("flow") == 10

  state.configure(plant_of(10, flow_error: 2))
  expect state.read("flow", 10, 0)
}

test "a reading that can be removed is found behind more than a round of others" {
  size = readings_per_round + 2 * window_size
  var state = state_of(plant_of(size))
  for time in 0..size - 2 { expect state.read("flow", time, zigzag(time, 9)) }

  for time in size - 2..size + 1 { expect state.read("flow", time, 9) }
  expect state.waiting() == size
}

test "thinning goes on for as many rounds as it takes to free a tenth of the capacity" {
  size = 3 * readings_per_round
  var state = state_of(plant_of(size))

  // Only one reading in eight can be removed, so one round isn't enough.
  for time in 0..size {
    expect state.read("flow", time, if time % 8 == 7 { 0 } else { zigzag(time, 9) })
  }

  expect state.read("level", 0, 0)
  expect size * 8 / 10 < state.waiting() <= size * 9 / 10 + 1
}

test "a reading that can be removed is found at either edge of a window" {
  spare = each(window_size - 3..window_size + 3)
  var state = state_of(plant_of(300))
  for time in 0..300 {
    value: Value = if time == spare {
      4.5
    } else {
      zigzag(if time < spare { time } else { time - 1 }, 9)
    }

    expect state.read("flow", time, value)
  }

  expect state.read("level", 0, 0)
  expect not state.read("level", 1, 0)
}

test "a backlog that's over a lowered capacity is thinned to fit" {
  var state = state_of(plant_of(1_000))
  for time in 0..1_000 { expect state.read("flow", time, 0) }

  state.configure(plant_of(5))
  expect state.read("flow", 1_000, 0)
  expect state.waiting() <= 5
}

test "while memory is short, the backlog is thinned below its capacity, and doesn't grow" {
  var state = state_of(plant_of(1_000))
  for time in 0..3 { expect state.read("flow", time, 0) }

  expect state.send(:event(pump_on), :short)
  expect not state.send(:event(pump_on), :short)
  expect state.count("flow") == 2 and state.waiting() == 3
  expect state.send(:event(pump_on), :enough)
}

test "a sensor's curve carries on through a change of its policy" {
  var state = state_of(plant_of(4))
  for time in 0..2 { expect state.read("flow", time, 0) }

  state.configure(plant_of(4, flow_error: 0))
  for time in 2..4 { expect state.read("flow", time, 0) }

  expect state.send(:event(pump_on))
  expect state.count("flow") == 2
}

test "any edit of the plant's file is noticed" {
  var plant = plant_of(5)
  state = state_of(plant)
  expect state.is_configured_as(plant)
  expect not state.is_configured_as(plant_of(6))
  expect not state.is_configured_as(plant_of(5, flow_error: 0.5))

  policy = plant.sensors.swap_remove("flow") else panic("it's there")
  expect not state.is_configured_as(plant)
  plant.sensors["inflow"] = policy
  expect not state.is_configured_as(plant)
}

test "a sensor that has left the plant's file is no longer thinned, but is still delivered" {
  var state = state_of(plant_of(5))
  for time in 0..5 { expect state.read("flow", time, 0) }

  var plant = plant_of(5)
  plant.sensors.swap_remove("flow")
  state.configure(plant)
  expect not state.read("level", 0, 0)
  expect state.hand_out(10)?.entries.size == 5
}

test "a sensor that's put back in the plant's file carries on from its last waiting reading" {
  var state = state_of(plant_of(4))
  for time in 0..2 { expect state.read("flow", time, 0) }

  state.configure(Plant { capacity: 4, sensors: Map() })
  state.configure(plant_of(4))
  for time in 2..4 { expect state.read("flow", time, 0) }

  expect state.send(:event(pump_on))
  expect state.count("flow") == 2
}

// ## Reserves

fn reserved(capacity: Capacity, flow: Size, level: Size, events: Size = 0) -> Plant {
  sensors = Map<Name, Policy>.of_pairs([
    ("flow", Policy { allowed_error: 1, importance: 1, reserve: flow }),
    ("level", Policy { allowed_error: 1, importance: 2, reserve: level }),
  ])
  Plant { capacity, event_reserve: events, sensors }
}

// Rounds that remove one reading at most, so that thinning stops just where it should.
const least_effort = Effort { window: 2, round: 1 }

fn State.finish_thinning(edit self, holder: Holder) {
  @make_room(holder, effort: least_effort)
  while @is_thinning { @make_room(holder, effort: least_effort) }
}

test "thinning frees a tenth of the holder's reserve and the shared room, rounded up" {
  (holder, freed): (Holder, Int) = each((:events, 3), (:sensor("flow"), 5), (:sensor("level"), 7))
  var state = state_of(reserved(81, flow: 20, level: 40))
  for time in 0..41 { expect state.read("flow", time, 0) }
  for time in 0..40 { expect state.read("level", time, 0) }

  state.finish_thinning(holder)
  expect state.count("flow") == 41 - freed and state.count("level") == 40
}

test "thinning is finished for the holder that it began for, and then starts for the next" {
  var state = state_of(reserved(101, flow: 50, level: 50, events: 1))
  for time in 0..50 {
    expect state.read("flow", time, 0) and state.read("level", time, 0)
  }

  state.make_room(:sensor("flow"), effort: least_effort)
  state.finish_thinning(:sensor("level"))
  expect state.count("flow") == 45 and state.count("level") == 45
}

test "thinning for a sensor that has left, with no shared room, stops at the capacity" {
  var state = state_of(reserved(101, flow: 50, level: 50, events: 1))
  for time in 0..50 {
    expect state.read("flow", time, 0) and state.read("level", time, 0)
  }

  state.make_room(:sensor("flow"), effort: least_effort)
  sensors =
    Map<Name, Policy>.of_pairs([("level", Policy { allowed_error: 1, importance: 2, reserve: 10 })])
  state.configure(Plant { capacity: 90, event_reserve: 80, sensors })
  while unfinished_thinning(state) == :sensor("flow") {
    state.make_room(:events, effort: least_effort)
  }

  expect state.waiting() == 90
}

test "a holder with room isn't thinned for taking a turn during another's thinning" {
  var state = state_of(reserved(101, flow: 50, level: 50, events: 1))
  for time in 0..49 { expect state.read("flow", time, 0) }
  for time in 0..50 { expect state.read("level", time, 0) }

  state.make_room(:sensor("level"), effort: least_effort)
  expect state.is_thinning and state.read("flow", 49, 0) and state.count("flow") == 50
}

test "while memory is short, a reserve neither takes a message nor keeps a sensor from thinning" {
  var state = state_of(reserved(1_000, flow: 10, level: 10, events: 10))
  for time in 0..3 {
    expect state.read("flow", time, 0) and state.read("level", time, 0)
  }

  expect state.send(:event(pump_on), :short)
  expect state.count("flow") == 2 and state.count("level") == 3
  expect state.send(:event(pump_on), :short) and not state.send(:event(pump_on), :short)
}

test "a sensor that a confirmation leaves within its reserve is protected, though not saved" {
  var state = state_of(reserved(10, flow: 4, level: 0))
  for time in 0..7 { expect state.read("flow", time, 0) }

  (confirmed, saved) = (each(3, 4), state.sensors.all().to_list())
  _ = state.hand_out(confirmed)
  expect state.confirm(1) and state.sensors.all().to_list() == saved

  for _ in 0..6 { expect state.send(:event(pump_on)) }
  expect not state.send(:event(pump_on)) and state.count("flow") == 7 - confirmed
  expect state.read("flow", 7, 0) and state.count("flow") == if confirmed == 4 { 4 } else { 2 }
}

test "an edit of a reserve alone is noticed" {
  state = state_of(reserved(9, flow: 1, level: 1, events: 1))
  expect state.is_configured_as(reserved(9, flow: 1, level: 1, events: 1))
  expect not state.is_configured_as(each(reserved(9, 2, 1, 1), reserved(9, 1, 1, 2)))
}

// ## Safeguards
// These tests break each rule on purpose, which the server never does.

// Returns whether the rules allow this edit. Positions 1 and 2 have been handed out, 3 is an event,
// and the reading at 4 is 2 away from the line between its neighbors.
fn is_allowed(make_edit: fn(edit State), flow_error: ErrorBound = 2) -> Bool {
  var before = state_of(plant_of(9, flow_error))
  expect before.send(:event(pump_on)) and before.read("flow", 0, 0) and before.send(:event(pump_on))
  expect before.read("flow", 1, 2) and before.read("flow", 2, 0)
  _ = before.hand_out(2)

  var after = copy before, tx = saved_state.fake_tx("", Moment.epoch())
  make_edit(edit after)
  saved_state.run_rules(before, after, edit tx)
  tx.broken_rule is none
}

const pump_on = Event { equipment: :pump, name: "p1", time: 0, state: "on" }

test "a batch can't be changed before it's confirmed" {
  expect is_allowed(state => { _ = state.confirm(1) })
  expect not is_allowed(state => state.backlog.remove(each(1, 2)))
  expect not is_allowed(state => { state.batch_end = each(none, 1, 3) })
  expect not is_allowed(state => { state.confirmed_batches = 2 })
}

test "a confirmation can't leave any of its batch behind" {
  expect not is_allowed(state => {
    _ = state.confirm(1)
    state.backlog.put(each(1, 2), :event(pump_on))
  })

  expect not is_allowed(state => {
    _ = state.confirm(1)
    state.batch_end = 3
  })
}

test "an event can't be dropped, changed or overtaken" {
  expect is_allowed(state => state.append(:event(pump_on)))
  expect not is_allowed(state => state.backlog.remove(3))
  expect not is_allowed(state => state.backlog.put(3, :event(Event { ..pump_on, state: "off" })))
  expect not is_allowed(state => { state.last_position = 2 })
  expect not is_allowed(state => {
    _ = state.confirm(1)
    state.backlog.put(0, :event(pump_on))
  })
}

test "a producer's next number can't go back" {
  expect is_allowed(state => state.next_numbers.put("plc", 7))
  expect not is_allowed(state => state.next_numbers.put("plc", 5))
  expect not is_allowed(state => state.next_numbers.remove("plc"))
}

fn replace_peak(edit state: State, stretch: Stretch) {
  state.backlog.remove(4)
  state.backlog.put(5, :reading("flow", stretch))
}

// Removes the reading at position 4, as if its sensor allowed an error of 2.
fn remove_peak(edit state: State) {
  (_, parts) = state.window("flow", 0, window_size)
  replace_peak(edit state, curve.join(parts, 2) else panic("they join"))
}

test "a new entry can't jump the queue by taking a removed reading's place" {
  intruder: Entry = each(:event(pump_on), :reading("level", curve.stretch_to(at(1, 0), none)))
  expect not is_allowed(state => {
    remove_peak(edit state)
    state.backlog.put(4, intruder)
  })
}

test "a reading can't be removed without stating the error, or beyond the allowed error" {
  expect is_allowed(state => remove_peak(edit state))
  expect not is_allowed(state => remove_peak(edit state), flow_error: 1.999999)
  expect not is_allowed(state => state.backlog.remove(each(4, 5)))
  expect not is_allowed(state => {
    exact = curve.stretch_to(Reading { time: 2, value: 0 }, Reading { time: 0, value: 0 })
    state.backlog.remove(4)
    state.backlog.put(5, :reading("flow", exact))
  })
}

test "a reading can be discarded only with all that follow it up to its own sensor's cut" {
  expect is_allowed(state => { _ = state.discard("flow", each(1, 2, 3)) })
  (name, cut, position): (Name, Position, Position) = each(
    ("flow", 5, 2),  // It has been handed out.
    ("flow", 5, 3),  // It's an event.
    ("flow", 5, 4),  // The next stretch starts at it.
    ("flow", 4, 5),
    ("level", 5, 5),
  )
  expect not is_allowed(state => {
    state.cuts.put(name, cut)
    state.backlog.remove(position)
  })
}

test "a stretch has to count the readings that it replaces, and keep their ends" {
  // Each of these states an error that covers the readings, and that the sensor allows.
  right = forged(at(0, 0), at(2, 0), removed: 1, error: 9)
  wrong = each(
    forged(at(0, 0), at(2, 0), removed: 0, error: 9),
    forged(at(0, 0), at(2, 0), removed: 2, error: 9),
    forged(at(0, 1), at(2, 0), removed: 1, error: 9),
    forged(at(0, 0), at(2, 1), removed: 1, error: 9),
  )
  expect is_allowed(state => replace_peak(edit state, right), flow_error: 9)
  expect not is_allowed(state => replace_peak(edit state, wrong), flow_error: 9)
}

test "a new reading can't claim to stand for others" {
  (removed, error): (Size, ErrorBound) = each((0, 0), (1, 0), (0, 1))
  added = forged(at(2, 0), at(4, 0), removed, error)
  expect is_allowed(state => state.append(:reading("flow", added))) == (removed == 0 and error == 0)
}
