import ./curve { ErrorBound, Time, Value }

fn plant_of(capacity: Capacity, flow_error: ErrorBound = 1) -> Plant {
  sensors = Map<Name, Policy>.of_pairs([
    ("flow", Policy { allowed_error: flow_error, importance: 1 }),
    ("level", Policy { allowed_error: 1, importance: 2 }),
  ])
  Plant { capacity, sensors }
}

fn state_of(plant: Plant) -> State {
  var state = State {}
  state.configure(plant)
  state
}

// Handles a producer's next message as talk.stet does, and returns whether it was accepted.
fn State.send(edit self, content: Content) -> Bool {
  loop {
    answer = @offer("plc", Message { number: @next_number("plc"), content })
    if answer is not none { return answer is some(:accepted(_)) }
    @make_room()
  }
}

fn State.read(edit self, name: Name, time: Time, value: Value) -> Bool {
  @send(:reading(name, Reading { time, value }))
}

fn State.count(self, name: Name) -> Size { @readings_from(name, 0).count() }

fn zigzag(time: Time, height: Value) -> Value {
  if time % 2 == 0 { 0 } else { height }
}

test "the least important sensor is thinned first, and the next only when it has to be" {
  var state = state_of(plant_of(20))
  for time in 0..10 {
    expect state.read("level", time, 0) and state.read("flow", time, 0)
  }

  for time in 10..18 { expect state.read("level", time, 0) }
  expect state.count("flow") == 2 and state.count("level") == 18

  expect state.read("level", 18, 0)
  expect state.count("level") == 3
}

test "readings are refused when none can be removed, until the allowed error is raised" {
  var state = state_of(plant_of(10))
  for time in 0..10 { expect state.read("flow", time, zigzag(time, 2)) }

  expect not state.read("flow", 10, 0)
  expect state.count("flow") == 10

  state.configure(plant_of(10, flow_error: 2))
  expect state.read("flow", 10, 0)
}

test "a reading that can be removed is found behind more than a round of others" {
  size = readings_per_round + 2 * window_size
  var state = state_of(plant_of(size))
  for time in 0..size - 2 { expect state.read("flow", time, zigzag(time, 9)) }

  for time in size - 2..size + 1 { expect state.read("flow", time, 9) }
  expect state.waiting() == size
}

test "a reading that can be removed is found at either edge of a window" {
  spare = each(window_size - 3..window_size + 3)
  var state = state_of(plant_of(300))
  for time in 0..300 {
    value: Value = if time == spare {
      4.5
    } else {
      zigzag(if time < spare { time } else { time - 1 }, 9)
    }

    expect state.read("flow", time, value)
  }

  expect state.read("level", 0, 0)
  expect not state.read("level", 1, 0)
}

test "a backlog that's over a lowered capacity is thinned to fit" {
  var state = state_of(plant_of(1_000))
  for time in 0..1_000 { expect state.read("flow", time, 0) }

  state.configure(plant_of(5))
  expect state.read("flow", 1_000, 0)
  expect state.waiting() <= 5
}

test "a sensor that has left the plant's file is no longer thinned, but is still delivered" {
  var state = state_of(plant_of(5))
  for time in 0..5 { expect state.read("flow", time, 0) }

  var plant = plant_of(5)
  plant.sensors.swap_remove("flow")
  state.configure(plant)
  expect not state.read("level", 0, 0)
  expect state.hand_out(10)?.entries.size == 5
}
