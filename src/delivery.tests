// Runs drawn traffic on the state alone, so that every change can be judged as it's made.
import json
import server/saved_state
import ./entries
import ./plant { Plant }
import ./protocol
import ./state { Effort, holder_of, State, unfinished_thinning }
import ./traffic {
  could_remove, first_setup, Held, Holder, holder_of_line, Line, Owed, Producer, Sensor, Sent,
  Setup, Source,
}

type Run {
  state: State,
  effort: Effort,
  source: Source,
  owed: Owed,
  open_batch: Text? = none,
  held: Held = Map(),
  is_overdrawn: Bool = false,  // An edit overdrew the shared room, and it has been ever since.
  interrupted_rounds: Size = 0,
  has_discards: Bool = false,
  unfinished_discards: List<Sensor> = [],
}

fn Run.new(
  seed: u64,
  capacity: plant.Capacity,
  effort: Effort = Effort {},
  has_reserves: Bool = false,
) -> Run {
  var source = Source(seed, has_reserves)
  setup = source.reserved(first_setup(capacity))
  var run = Run { state: State(), effort, source, owed: Owed(setup) }
  run.restart(setup)
  run
}

// All of the state is saved, so a restart only takes up the plant's file, as commands.stet does.
fn Run.restart(edit self, setup: Setup) {
  description = json.try_decode<Plant>(setup.file()) else panic("it's well formed")
  if not @state.is_configured_as(description) {
    change(edit @state, (edit state) => state.configure(description))
  }

  @owed.note_setup(setup)
  @is_overdrawn = setup.shared_used(@held) > setup.shared_size()
  @check_room()
}

// ROOM shows what each holder has, and only an edit overdraws the shared room.
fn Run.check_room(edit self) {
  expect protocol.room_text(@state.room()) == @owed.setup.room_text(@held)
  if @owed.setup.shared_used(@held) <= @owed.setup.shared_size() {
    @is_overdrawn = false
  } else {
    expect @is_overdrawn
  }
}

// Makes a change, which the safeguards have to allow.
fn change<R: Owned>(edit state: State, make_change: fn(edit State) -> R) -> R {
  before = copy state
  outcome = make_change(edit state)
  var tx = saved_state.fake_tx("", Moment.epoch())
  saved_state.run_rules(before, state, edit tx)
  expect tx.broken_rule is none
  outcome
}

// ## The records system

fn Run.fetch(edit self, size: state.BatchSize) {
  batch = change(edit @state, (edit state) => state.hand_out(size))
  text = batch.map(it => protocol.batch_text(it))
  expect @open_batch is none or text == @open_batch
  expect @open_batch is not none or (batch?.entries.size else 0) == min(size, @state.waiting())
  @open_batch = text
}

fn Run.confirm(edit self) -> List<(Sensor, Line)> {
  text = @open_batch.take() else return []
  lines = text.lines()
  number = lines[0].words().list()[1].to_int() else panic("not a number")
  expect change(edit @state, (edit state) => state.confirm(number))
  for line in lines[1..] { @held[holder_of_line(line)] -= 1 }
  lines[1..].filter_map(line => @owed.receive(line))
}

// Checks a delivery of everything, on a copy. Returns the curves that hadn't been handed out.
fn Run.waiting_curves(self) -> Map<Sensor, List<Line>> {
  var run = copy self
  var curves = Map<Sensor, List<Line>>.of(Sensor.all, sensor => (sensor, []))
  _ = run.confirm()
  while run.state.waiting() > 0 {
    run.fetch(1_000)
    for (sensor, line) in run.confirm() { curves.get_or_insert(sensor, []).push(line) }
  }

  expect run.owed.is_empty()
  curves
}

// Does one round of a DISCARD, which is either a new one or one that's under way.
fn Run.discard(edit self) {
  unfinished = if @source.below(3) > 0 { @unfinished_discards.pop() } else { none }
  sensor = unfinished else Sensor.all[@source.below(Sensor.all.size)]
  (name, max_count): (entries.Name, state.RoundSize) = ("{sensor.name}", @effort.round)
  lines = @waiting_curves()[sensor]
  count = change(edit @state, (edit state) => {
    if unfinished is none {
      state.discard(name, max_count)
    } else {
      state.discard_more(name, max_count)
    }
  })

  edit held = @held.get_or_insert(:sensor(sensor), 0)
  expect (count is none)
    == (unfinished is none and held == 0 and not @owed.setup.sensors.has(sensor))
  if unfinished is none and not lines.is_empty() { @owed.note_discard(sensor) }
  gone = @owed.discard(sensor, lines, max_count)
  expect (count else 0) == gone
  held -= gone
  if gone > 0 { @unfinished_discards.push(sensor) }
  @check_room()
  _ = @waiting_curves()
}

// ## Thinning

// The importance of each sensor that may be thinned for the holder, and has a reading to spare.
fn Run.spare_importances(self, curves: Map<Sensor, List<Line>>, holder: Holder) -> List<Int> {
  @owed.setup.sensors.filter_map((sensor, limits) => {
    lines = curves[sensor]
    has_spare = any i in 1..lines.size { could_remove(lines[i - 1], lines[i], limits.allowed) }
    if has_spare and @owed.setup.may_thin(@held, sensor, holder) { limits.importance } else { none }
  })
}

// Whose message the server has more rounds of thinning to do for.
fn Run.thinning_for(self) -> Holder? {
  match try unfinished_thinning(@state) {
    :events => :events
    :sensor(name) => :sensor(Sensor.from_name(name) else panic("not a sensor"))
  }
}

fn Run.make_room(edit self, sent: Sent) {
  setup = copy @owed.setup
  served = @thinning_for() else sent.holder()
  is_short = @thinning_for() is not none or not setup.has_room(@held, served)
  may_thin = is_short and not setup.has_room_for_a_tenth(@held, served)
  earlier = @waiting_curves()
  holder = holder_of(parsed(sent.line()).content)
  change(edit @state, (edit state) => state.make_room(holder, effort: @effort))

  curves = @waiting_curves()
  for sensor in Sensor.all {
    @held.get_or_insert(:sensor(sensor), 0) -= earlier[sensor].size - curves[sensor].size
  }

  @check_room()
  spare = @spare_importances(curves, served)
  for thinned in Sensor.all.filter(sensor => curves[sensor] != earlier[sensor]) {
    limits = setup.sensors.get(thinned) else panic("this sensor has left the plant's file")
    expect may_thin and spare.all(importance => importance >= limits.importance)
    expect curves[thinned].all(line => line.error <= limits.allowed or earlier[thinned].has(line))
    expect served == :sensor(thinned) or @held[:sensor(thinned)] >= limits.reserve
  }

  if is_short and @thinning_for() != served {
    expect setup.has_room_for_a_tenth(@held, served) or spare.is_empty()
  }

  // Any further rounds are for the same holder, or for this message if it has no room.
  if @thinning_for() is some(next) and not (is_short and next == served) {
    expect next == sent.holder() and not setup.has_room(@held, next)
  }
}

// ## Producers

fn parsed(line: Str) -> state.Message {
  protocol.parse_message(line) catch _ { panic("it's well formed") }
}

// Offers the messages in one change, and returns how many were answered.
fn Run.offer(edit self, producer: Producer, group: [Sent]) -> Size {
  messages = group.map(sent => parsed(sent.line()))
  var changed = copy @state
  answers = change(edit changed, (edit state) => state.offer_all(producer.name, messages))

  // They're offered again one by one, to judge each answer by the backlog that it met.
  for i, answer in answers {
    @judge(group[i].holder(), answer)
    expect @state.offer(producer.name, messages[i]) == answer
    @owed.note_reply(producer, group[i], protocol.answer_line(answer))
    if answer is :accepted(_) { @held.increment(group[i].holder()) }
  }

  @state = changed
  @check_room()
  if group.get(answers.size) is some(kept_waiting) {
    expect @thinning_for() is not none or not @owed.setup.has_room(@held, kept_waiting.holder())
  }

  answers.size
}

fn Run.judge(self, holder: Holder, answer: state.Answer) {
  setup = @owed.setup
  if answer is :accepted(_) { expect setup.has_room(@held, holder) }
  if answer is :full {
    expect not setup.has_room(@held, holder)
    expect @spare_importances(@waiting_curves(), holder).is_empty()
    expect (@held.get(holder) else 0) >= setup.reserve(holder) or @is_overdrawn
  }
}

fn Run.draw_messages(edit self, producer: Producer) -> List<Sent> {
  @source.messages(@owed.next_number(producer), 1 + @source.below(4))
}

// Handles a producer's messages by the steps of `take_turn`. Each is a change of its own here, so
// that it can be judged alone, and others may act between any two.
fn Run.send(edit self, producer: Producer, interrupt_every: Int) {
  group = @draw_messages(producer)
  var answered = @offer(producer, group)
  while answered < group.size {
    if @source.below(interrupt_every) == 0 { @interrupt() }
    @make_room(group[answered])

    // Few rounds leave work for another, so interrupt those more often.
    if @thinning_for() is not none and @source.below(interrupt_every) < 4 {
      @interrupted_rounds += 1
      @interrupt()
    } else if @source.below(interrupt_every) == 0 {
      @interrupt()
    }

    answered += @offer(producer, group[answered..])
  }
}

// ## Traffic

// The records system calls, the server restarts with an edited file, or a producer
// sends messages and then hangs up without waiting for any thinning.
fn Run.interrupt(edit self) {
  match @source.below(if @has_discards { 14 } else { 9 }) {
    0..=2 => @fetch(min(1 + @source.below(@owed.setup.capacity), 1_000))
    3..=5 => {
      _ = @confirm()
      @check_room()
    }
    6 | 7 => @restart(@source.edited(@owed.setup))
    8 => _ = @offer(:lab, @draw_messages(:lab))
    else => @discard()
  }
}

// Each step sends 1 to 4 messages, or about once in `interrupt_every` is an interruption.
fn Run.take_steps(edit self, steps: Size, interrupt_every: Int) {
  for _ in 0..steps {
    if @source.below(interrupt_every) == 0 {
      @interrupt()
    } else {
      @send(Producer.all[@source.below(2)], interrupt_every)
    }
  }

  _ = @waiting_curves()
}

type SmallCapacity = Int where 1 <= it <= 60
type SmallEffort = Int where 2 <= it <= 12

test "whatever the traffic, what's delivered accounts for all that was accepted" (
  seed: u64,
  capacity: SmallCapacity,
) {
  var run = Run(seed, capacity)
  run.take_steps(120, interrupt_every: 10)
}

test "that holds whatever happens between two rounds of thinning" (
  seed: u64,
  capacity: SmallCapacity,
  window: SmallEffort,
  round: SmallEffort,
) {
  var run = Run(seed, capacity, Effort { window, round })
  run.take_steps(80, interrupt_every: 8)
}

test "with reserves, each answer and each round of thinning goes by its holder's room" (
  seed: u64,
  capacity: SmallCapacity,
  window: SmallEffort,
  round: SmallEffort,
) {
  var run = Run(seed, capacity, Effort { window, round }, has_reserves: true)
  run.take_steps(100, interrupt_every: 8)
}

test "whatever happens between two rounds of a discard, just what it counted is missing" (
  seed: u64,
  capacity: SmallCapacity,
  window: SmallEffort,
  round: SmallEffort,
  has_reserves: Bool,
) {
  var run = Run(seed, capacity, Effort { window, round: round / 2 }, has_reserves)
  run.has_discards = true
  run.take_steps(150, interrupt_every: 3)
}

test "most runs of that traffic do interrupt thinning that hasn't finished" {
  has_reserves = each(false, true)
  interrupted = List.filled_by(20, seed => {
    var run = Run(u64(seed), 30, Effort { window: 3, round: 2 }, has_reserves)
    run.take_steps(80, interrupt_every: 8)
    run.interrupted_rounds
  })

  expect interrupted.count(rounds => rounds > 0) >= 10
}

test "a long outage, with many windows of each sensor's readings, is accounted for too" {
  set_time_limit(120s)
  var run = Run(1, capacity: 1_000, has_reserves: each(false, true))
  run.take_steps(1_500, interrupt_every: 1_000_000)
}
