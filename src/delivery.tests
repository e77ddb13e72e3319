// Runs drawn traffic on the state alone, so that every change can be judged as it's made.
import json
import server/saved_state
import ./plant { Plant }
import ./protocol
import ./state { State }
import ./traffic { could_remove, first_setup, Line, Owed, Producer, Sensor, Sent, Setup, Source }

type Run { state: State, owed: Owed, open_batch: Text? = none }

fn Run.new(setup: Setup) -> Run {
  var run = Run { state: State(), owed: Owed(setup) }
  run.restart(setup)
  run
}

// All of the state is saved, so a restart only takes up the plant's file, as main.stet does.
fn Run.restart(edit self, setup: Setup) {
  description = json.try_decode<Plant>(setup.file()) else panic("it's well formed")
  if not @state.is_configured_as(description) {
    change(edit @state, (edit state) => state.configure(description))
  }

  @owed.note_setup(setup)
}

// Makes a change, which the safeguards have to allow.
fn change<R: Owned>(edit state: State, make_change: fn(edit State) -> R) -> R {
  before = copy state
  outcome = make_change(edit state)
  var tx = saved_state.fake_tx("", Moment.epoch())
  saved_state.run_rules(before, state, edit tx)
  expect tx.broken_rule is none
  outcome
}

// ## The records system

fn Run.fetch(edit self, size: state.BatchSize) {
  batch = change(edit @state, (edit state) => state.hand_out(size))
  text = batch.map(it => protocol.batch_text(it))
  expect @open_batch is none or text == @open_batch
  expect @open_batch is not none or (batch?.entries.size else 0) == min(size, @state.waiting())
  @open_batch = text
}

fn Run.confirm(edit self) -> List<(Sensor, Line)> {
  text = @open_batch.take() else return []
  lines = text.lines()
  number = lines[0].words().list()[1].to_int() else panic("not a number")
  expect change(edit @state, (edit state) => state.confirm(number))
  lines[1..].filter_map(line => @owed.receive(line))
}

// Checks a delivery of everything, on a copy. Returns the curves that hadn't been handed out.
fn Run.waiting_curves(self) -> Map<Sensor, List<Line>> {
  var run = copy self
  var curves = Map<Sensor, List<Line>>.of(Sensor.all, sensor => (sensor, []))
  _ = run.confirm()
  while run.state.waiting() > 0 {
    run.fetch(1_000)
    for (sensor, line) in run.confirm() { curves.get_or_insert(sensor, []).push(line) }
  }

  expect run.owed.is_empty()
  curves
}

// ## Thinning

// The importance of each sensor in the plant's file that has a reading to spare.
fn Run.spare_importances(self, curves: Map<Sensor, List<Line>>) -> List<Int> {
  @owed.setup.sensors.filter_map((sensor, limits) => {
    lines = curves[sensor]
    has_spare = any i in 1..lines.size { could_remove(lines[i - 1], lines[i], limits.allowed) }
    if has_spare { limits.importance } else { none }
  })
}

fn Run.make_room(edit self) {
  expect @state.waiting() >= @owed.setup.capacity
  earlier = @waiting_curves()
  change(edit @state, (edit state) => state.make_room())

  curves = @waiting_curves()
  for thinned in Sensor.all.filter(sensor => curves[sensor] != earlier[sensor]) {
    limits = @owed.setup.sensors.get(thinned) else panic("this sensor has left the plant's file")
    expect curves[thinned].all(line => line.error <= limits.allowed or earlier[thinned].has(line))
    expect @spare_importances(curves).all(importance => importance >= limits.importance)
  }
}

// ## Producers

// Offers the messages in one change, and returns how many were answered.
fn Run.offer(edit self, producer: Producer, group: [Sent]) -> Size {
  messages =
    group.map(sent => protocol.parse_message(sent.line()) catch _ { panic("it's well formed") })
  answers = change(edit @state, (edit state) => state.offer_all(producer.name, messages))
  for i, answer in answers {
    @owed.note_reply(producer, group[i], protocol.answer_line(answer))
  }

  if answers.any(answer => answer is :accepted(_)) {
    expect @state.waiting() <= @owed.setup.capacity
  }

  if answers.has(:full) {
    expect @state.waiting() >= @owed.setup.capacity
    expect @spare_importances(@waiting_curves()).is_empty()
  }

  answers.size
}

// Handles a producer's messages as talk.stet does.
fn Run.send(edit self, producer: Producer, group: [Sent]) {
  var answered = @offer(producer, group)
  while answered < group.size {
    @make_room()
    answered += @offer(producer, group[answered..])
  }
}

// The records system calls, or the server restarts with an edited file.
fn Run.interrupt(edit self, edit source: Source) {
  match source.below(3) {
    0 => @fetch(min(1 + source.below(@owed.setup.capacity), 1_000))
    1 => _ = @confirm()
    else => @restart(source.edited(@owed.setup))
  }
}

// About one step in `interrupt_every` is an interruption. Each other step sends 1 to 4 messages.
fn run_traffic(seed: u64, capacity: plant.Capacity, steps: Size, interrupt_every: Int) {
  var source = Source(seed), run = Run(first_setup(capacity))
  for _ in 0..steps {
    if source.below(interrupt_every) == 0 {
      run.interrupt(edit source)
    } else {
      producer = Producer.all[source.below(2)]
      run.send(producer, source.messages(run.owed.next_number(producer), 1 + source.below(4)))
    }
  }

  _ = run.waiting_curves()
}

type SmallCapacity = Int where 1 <= it <= 60

test "whatever the traffic, what's delivered accounts for all that was accepted" (
  seed: u64,
  capacity: SmallCapacity,
) {
  run_traffic(seed, capacity, steps: 120, interrupt_every: 10)
}

test "that holds through a long outage, with many windows of each sensor's readings" {
  run_traffic(1, capacity: 1_000, steps: 1_500, interrupt_every: 1_000_000)
}
