// The saved data.
part discarding
part originals
part room
part safeguards
part spare
part thinning
part proofs/discarding
part proofs/room
part proofs/state
part proofs/thinning

import server/saved_state
import server/store
import ./curve { Reading, Stretch }
import ./entries { Entry, Event, Name }
import ./plant { Capacity, Plant, Policy }

// An entry's place in the order of arrival. The first is 1, and none is used twice.
pub type Position = Size

// Each producer numbers its messages from 1, and only the next is accepted. So a retry can't add an
// event twice, and a later event can't overtake one that was refused.
pub type MessageNumber = Size where it >= 1
pub type Content = event(Event) | reading(sensor: Name, reading: Reading)
pub data Message { number: MessageNumber, content: Content }

pub type Answer =
  | accepted(MessageNumber)
  | expected(MessageNumber)  // The message is out of turn, and this is the one that's next.
  | unknown_sensor
  | full  // There's no room for it, and no reading can safely be removed to make some.

pub type BatchNumber = Size where it >= 1
pub type BatchSize = Int where 1 <= it <= 1_000
pub data Batch { number: BatchNumber, entries: List<Entry> }

data Sensor {
  policy: Policy,
  newest: Reading? = none,
  // Up to this position, no two of its neighboring stretches can be joined.
  settled_through: Position = 0,
  // That's true of all of its stretches.
  is_settled: Bool = false,
  // The empty places in its reserve.
  vacancies: Size = 0,
  // It has a reserve, and holds no more than that.
  is_protected: Bool = false,
  // If it has a reserve, how many batches had been confirmed when those two were counted.
  counted_at: Size = 0,
}

// Sensors are thinned in this order: the least important, and of equals, the furthest behind.
fn Sensor.rank(self) -> (Size, Position) { (@policy.importance, @settled_through) }

// Each unsettled sensor is in one of these, so that a search can leave out the protected ones.
data SensorIndexes {
  unprotected: store.Index<(Size, Position)>,
  protected: store.Index<(Size, Position)>,
}

SensorIndexes is store.Indexes<Name, Sensor> {
  fn add_keys(edit self, _name: Name, sensor: Sensor) {
    if sensor.is_settled { return }
    if sensor.is_protected {
      @protected.add(sensor.rank())
    } else {
      @unprotected.add(sensor.rank())
    }
  }
}

// Every event has the key 0, so that they can be counted.
data BacklogIndexes { sensor: store.Index<Text>, event: store.Index<Int> }

BacklogIndexes is store.Indexes<Position, Entry> {
  fn add_keys(edit self, _position: Position, entry: Entry) {
    match entry {
      :reading(name, _) => @sensor.add(name)
      :event(_) => @event.add(0)
    }
  }
}

pub type State {
  pub readonly capacity: Capacity = 1,
  event_reserve: Size = 0,
  event_vacancies: Size = 0,  // the empty places in that reserve
  sensors: store.Table<Name, Sensor, store.InMemory, SensorIndexes> = store.Table(),
  // Totals over the sensors, so that no message has to visit them all.
  sensor_reserves: Int = 0,
  sensor_vacancies: Int = 0,
  backlog: store.Table<Position, Entry, store.InMemory, BacklogIndexes> = store.Table(),
  last_position: Position = 0,
  // Where a discard has ended a sensor's curve, until a reading of its next one is confirmed.
  cuts: store.Table<Name, Position> = store.Table(),
  next_numbers: store.Table<Text, MessageNumber> = store.Table(),  // by producer
  confirmed_batches: Size = 0,
  // The batch that has been handed out is the backlog up to and including this position.
  batch_end: Position? = none,
  is_thinning: Bool = false,       // `make_room` has more rounds to do.
  thinning_for: Holder = :events,  // whose message those rounds are for
}

pub State is store.Tables

pub const database = saved_state.Database<State>.new()

pub fn State.new() -> State { State {} }

// The capacity, the events' reserve, and the policy of each sensor in the plant's file, are as the
// file has them.
spec fn State.follows(self, plant: Plant) -> Bool {
  @capacity == plant.capacity
    and @event_reserve == plant.event_reserve
    and every name, policy in plant.sensors { @sensors.row(name)?.policy == policy }
}

pub fn State.is_configured_as(self, plant: Plant) -> Bool {
  claim if result { @follows(plant) }

  @capacity == plant.capacity
    and @event_reserve == plant.event_reserve
    and @sensors.size() == plant.sensors.size
    and plant.sensors.all((name, policy) => @sensors.get(name)?.policy == policy)
}

// Takes up the plant's file. The waiting readings of a sensor that it leaves out are still
// delivered, and if the sensor is put back meanwhile, its curve carries on from them.
pub fn State.configure(edit self, plant: Plant) {
  claim @follows(plant) and has_same_cuts(old self, self)
  claim if (old self).is_valid() { @is_valid() }

  @capacity = plant.capacity
  @event_reserve = plant.event_reserve
  @recount_events()
  for name in @sensors.all().keys() {
    invariant if (old self).is_valid() { @is_valid() }

    if not plant.sensors.has(name) { @remove_sensor(name) }
  }

  for name, policy in plant.sensors {
    invariant if (old self).is_valid() { @is_valid() }

    known = @sensors.get(name)
    if known?.policy != policy {
      sensor = Sensor { policy, newest: known?.newest else @newest_waiting(name) }
      spec earlier = self
      @put_sensor(name, sensor, @vacancies(:sensor(name)))
      proof total_follows(earlier, self, name)
    }
  }
}

fn State.newest_waiting(self, name: Name) -> Reading? {
  claim if @is_in_range() { @is_newest(name, result) }

  position = try @last_reading(name, @last_position)
  if @is_cut_off(name, position) { return none }
  some(:reading(_, stretch)) = @backlog.get(position) else panic("the index found this reading")
  stretch.end
}

pub fn State.waiting(self) -> Size { @backlog.size() }

// How many entries have ever left the backlog, in whatever way.
pub fn State.removed(self) -> Int { @last_position - @waiting() }

// How many have come, plus how many have gone.
pub fn State.turnover(self) -> Int { @last_position + @removed() }

pub type Memory = enough | short

// While memory is short, only a small round of thinning or discarding is sure to fit.
pub fn round_size(memory: Memory) -> RoundSize {
  if memory is :short { window_size } else { readings_per_round }
}

// How many entries the memory holds while it's short, or none while there's enough.
pub type Fits = Capacity?

fn State.readings_from(
  self,
  name: Name,
  first: Position,
) -> store.Iter<Position, Entry, store.InMemory, store.ByIndex<Position>> {
  claim not result.has_started and result.rows_allowed() >= readings_per_round
  claim result.plan.is_exact and not result.plan.is_reversed and not result.plan.is_limited
  claim every position: Position {
    result.plan.rows.get(position)
      == if position >= first and @stretch_at(name, position) is not none {
        @backlog.row(position)
      } else {
        none
      }
  }

  @backlog.all_with_key(it => it.sensor, name).from(first)
}

// ## Messages

pub fn State.next_number(self, producer: Str) -> MessageNumber {
  @next_numbers.get(producer) else 1
}

// Whether the message can get this answer, once `earlier` others of its producer's have been
// accepted. `suits_room` chooses between OK and full.
spec fn State.is_answer(
  self,
  producer: Str,
  earlier: Int,
  message: Message,
  answer: Answer,
) -> Bool {
  next = @next_number(producer) + earlier
  if message.number != next {
    answer is :expected(number) and number == next
  } else if message.content is :reading(name, _) and @sensors.row(name) is none {
    answer is :unknown_sensor
  } else {
    answer is :full or answer == :accepted(message.number)
  }
}

// The backlog is below its capacity, and the holder is under its reserve or can use the shared
// room.
spec fn State.has_place(self, holder: Holder, fits: Fits) -> Bool {
  in_reserves = min(@held(:events), @event_reserve) + @sensor_reserves - @sensor_vacancies
  shared = @capacity - @event_reserve - @sensor_reserves
  @waiting() < min(@capacity, fits else @capacity)
    and (@held(holder) < @reserve(holder) or @waiting() - in_reserves < shared)
}

spec fn State.has_filled_reserve(self, holder: Holder) -> Bool { @held(holder) >= @reserve(holder) }

// A message is accepted only if it has room, and refused only if it has none and none can be made.
spec fn State.suits_room(self, holder: Holder, fits: Fits, answer: Answer) -> Bool {
  match answer {
    :accepted(_) => @has_place(holder, fits)
    :full => not @has_place(holder, fits) and @has_nothing_to_spare(holder, fits)
    :expected(_) | :unknown_sensor => true
  }
}

// The answer suited the room as it was before the entries after `last_position` were added.
spec fn State.suited_room(
  self,
  last_position: Int,
  holder: Holder,
  fits: Fits,
  answer: Answer,
) -> Bool {
  any moment: State {
    moment.is_valid()
      and moment.last_position == last_position
      and only_appends(moment, self)
      and moment.suits_room(holder, fits, answer)
  }
}

// Whether the backlog has this at the position, just as it was sent.
spec fn State.has_as_sent(self, position: Int, content: Content) -> Bool {
  at = Position.of(position) else return false
  match content {
    :event(event) => @backlog.row(at) == :event(event)
    :reading(name, reading) => @backlog.row(at) is some(:reading(sensor, stretch))
      and sensor == name
      and stretch.end == reading
      and stretch.removed == 0
      and stretch.error == 0
  }
}

spec fn count_accepted(answers: [Answer]) -> Int { answers.count(answer => answer is :accepted(_)) }

// The backlog has this many more entries, and the producer alone has used as many numbers.
spec fn has_accepted(before: State, after: State, producer: Str, count: Int) -> Bool {
  after.last_position == before.last_position + count
    and after.waiting() == before.waiting() + count
    and after.next_number(producer) == before.next_number(producer) + count
    and every other: Text {
      other == producer or after.next_numbers.row(other) == before.next_numbers.row(other)
    }
}

// Answers what it can of a producer's messages, after a round of thinning if the first needs one.
// Both are one change, or a busier producer could take the freed room every time.
pub fn State.take_turn(
  edit self,
  producer: Str,
  messages: [Message],
  memory: Memory = :enough,
) -> List<Answer> {
  claim if (old self).is_valid() { @is_valid() and keeps_originals(old self, self) }
  claim has_same_cuts(old self, self)
  claim result.size <= messages.size

  // A producer is kept waiting only by thinning that has more rounds to do.
  claim messages.is_empty() or not result.is_empty() or @is_thinning

  // Each answer is true of its own message, and just those that get an OK use up numbers.
  claim @next_number(producer) == (old self).next_number(producer) + count_accepted(result)
  claim @last_position == old @last_position + count_accepted(result)
  claim every i, answer in result {
    earlier = count_accepted(result[..i])
    next = (old self).next_number(producer) + earlier
    match answer {
      :accepted(number) => number == next
        and messages[i].number == next
        and @has_as_sent(old @last_position + earlier + 1, messages[i].content)
      :expected(number) => number == next and messages[i].number != next
      :unknown_sensor =>
        messages[i].content is :reading(name, _) and (old @sensors).row(name) is none
      :full => messages[i].number == next
    }
  }

  claim if (old self).is_valid() {
    every i, answer in result {
      @suited_room(
        old @last_position + count_accepted(result[..i]),
        holder_of(messages[i].content),
        if memory is :short { max((old self).waiting(), 1) } else { none },
        answer,
      )
    }
  }

  // Unless memory is short or an edit has overdrawn the shared room, a holder that's under its
  // reserve isn't refused. No turn overdraws it.
  spec is_sound = (old self).is_valid() and not (old self).is_overdrawn()
  claim if is_sound { not @is_overdrawn() }
  claim if is_sound and memory is :enough {
    every i, answer in result {
      if answer is :full { @has_filled_reserve(holder_of(messages[i].content)) }
    }
  }

  // Unless memory is short, no sensor is thinned below its reserve for another's sake.
  claim if (old self).is_valid() and memory is :enough and messages.first() is some(first) {
    keeps_reserves(old self, self, (old self).served(holder_of(first.content)))
  }

  // While memory is short, the backlog can't grow.
  fits: Fits = if memory is :short { max(@waiting(), 1) } else { none }
  answers = @offer_all(producer, messages, fits)
  if not answers.is_empty() or messages.is_empty() { return answers }
  @make_room(holder_of(messages[0].content), fits, Effort { round: round_size(memory) })
  @offer_all(producer, messages, fits)
}

// Answers the messages in order, as far as the first that has to wait for `make_room`.
pub fn State.offer_all(
  edit self,
  producer: Str,
  messages: [Message],
  fits: Fits = none,
) -> List<Answer> {
  claim only_appends(old self, self)
  claim if (old self).is_valid() { @is_valid() }
  claim result.size <= messages.size
  claim result.size == messages.size
    or @needs_thinning(holder_of(messages[result.size].content), fits)
  claim if result.is_empty() { identical(self, old self) }

  // Each answer is the one for its own message.
  claim every i, answer in result {
    (old self).is_answer(producer, count_accepted(result[..i]), messages[i], answer)
  }

  // The accepted messages go in the backlog in their order, and nothing else does.
  claim has_accepted(old self, self, producer, count_accepted(result))
  claim every i, answer in result {
    if answer is :accepted(_) {
      @has_as_sent(old @last_position + count_accepted(result[..i]) + 1, messages[i].content)
    }
  }

  // Each message is accepted or called full by the room that those before it have left.
  claim if (old self).is_valid() {
    every i, answer in result {
      last = old @last_position + count_accepted(result[..i])
      @suited_room(last, holder_of(messages[i].content), fits, answer)
    }
  }

  // A holder that's under its reserve isn't refused, and no message overdraws the shared room.
  spec is_sound = (old self).is_valid() and not (old self).is_overdrawn()
  claim if is_sound { not @is_overdrawn() }
  claim if is_sound and fits is none {
    every i, answer in result {
      if answer is :full { @has_filled_reserve(holder_of(messages[i].content)) }
    }
  }

  claim holds_no_less(old self, self)

  var answers = List<Answer>()
  for done, message in messages {
    invariant answers.size == done
    invariant if (old self).is_valid() { @is_valid() }
    invariant has_accepted(old self, self, producer, count_accepted(answers))
    invariant if is_sound { not @is_overdrawn() }
    invariant if is_sound and fits is none {
      every i, answer in answers {
        if answer is :full { @has_filled_reserve(holder_of(messages[i].content)) }
      }
    }

    invariant if (old self).is_valid() {
      every i, answer in answers {
        last = old @last_position + count_accepted(answers[..i])
        @suited_room(last, holder_of(messages[i].content), fits, answer)
      }
    }

    spec earlier = self
    answer = @offer(producer, message, fits) else break
    proof if earlier.is_valid() {
      still_suited(earlier, self, holder_of(message.content), fits, answer)
    }

    answers.push(answer)
  }

  answers
}

// Returns none if the message has to wait for `make_room`.
pub fn State.offer(edit self, producer: Str, message: Message, fits: Fits = none) -> Answer? {
  claim only_appends(old self, self)
  claim if (old self).is_valid() { @is_valid() }
  claim result is not none or @needs_thinning(holder_of(message.content), fits)
  claim if result is some(answer) { (old self).is_answer(producer, 0, message, answer) }
  claim if (old self).is_valid() and result is some(answer) {
    (old self).suits_room(holder_of(message.content), fits, answer)
  }

  // A holder that's under its reserve isn't refused, and no message overdraws the shared room.
  spec is_sound = (old self).is_valid() and not (old self).is_overdrawn()
  claim if is_sound { not @is_overdrawn() }
  claim if is_sound and fits is none and result is some(:full) {
    @has_filled_reserve(holder_of(message.content))
  }

  // An accepted message is the newest entry, and a refused one leaves no trace.
  claim if result is some(:accepted(_)) {
    has_accepted(old self, self, producer, 1) and @has_as_sent(@last_position, message.content)
  }

  claim if result is not some(:accepted(_)) { identical(self, old self) }
  claim holds_no_less(old self, self)

  next = @next_number(producer)
  if message.number != next { return :expected(next) }
  if message.content is :reading(name, _) and not @sensors.has(name) { return :unknown_sensor }
  holder = holder_of(message.content)
  if @needs_thinning(holder, fits) { return none }
  proof if @has_true_counts() and holder is :sensor(own) { total_includes(self, own) }
  if not @has_room(holder, fits) { return :full }

  match message.content {
    :event(event) => @append_event(event)
    :reading(name, reading) => @append_reading(name, reading)
  }

  @next_numbers.put(producer, next + 1)
  :accepted(next)
}

fn State.append_event(edit self, take event: Event) {
  claim if (old self).has_true_counts() { @has_true_counts() }

  @append(:event(event))
  proof held_follows_row(old self, self, @last_position)
  proof total_stays(old self, self)
  if @event_vacancies > 0 { @event_vacancies -= 1 }
}

fn State.append_reading(edit self, name: Name, reading: Reading) {
  claim if (old self).has_true_counts() { @has_true_counts() }

  var sensor = @sensors.get(name) else panic("the caller found this sensor")
  if @is_stale(sensor) { sensor = @recounted(name, sensor) }
  @append(:reading(name, curve.stretch_to(reading, sensor.newest)))
  proof held_follows_row(old self, self, @last_position)
  if sensor.vacancies > 0 {
    sensor.vacancies -= 1
    @sensor_vacancies -= 1
  } else {
    sensor.is_protected = false
  }

  @sensors.put(name, Sensor { ..sensor, newest: reading, is_settled: false })
  proof total_follows(old self, self, name)
}

fn State.append(edit self, take entry: Entry) {
  @last_position += 1
  if @is_handed_out(@last_position) { panic("a batch ends at a position that has been used") }
  @backlog.insert(@last_position, entry)
}

// ## Batches

// Every entry that has been handed out, once each and in the order of their arrival.
spec fn State.handed_out(self) -> [(Position, Entry)] {
  @backlog.entries().filter(row => @is_handed_out(row.0))
}

// Returns the batch that has been handed out and not confirmed.
pub fn State.open_batch(self) -> Batch? {
  claim (result is none) == (@batch_end is none)
  claim if result is some(batch) {
    batch.number == @confirmed_batches + 1 and batch.entries == @handed_out().map(row => row.1)
  }

  end = try @batch_end
  rows = @backlog.all().through(end).to_list()
  proof are_all_handed_out(self, rows.map(row => row.0))
  prove rows == @handed_out()
  Batch { number: @confirmed_batches + 1, entries: rows.map(row => row.1) }
}

// Makes a batch of the oldest entries, unless there's one open already or nothing is waiting.
pub fn State.hand_out(edit self, max_size: BatchSize) -> Batch? {
  claim identical(self, State { ..old self, batch_end: @batch_end })
  claim if old @batch_end is not none { @batch_end == old @batch_end }
  claim if (old self).is_valid() { @is_valid() }
  claim (result is none) == (old @batch_end is none and @waiting() == 0)
  claim if result is some(batch) {
    batch.number == @confirmed_batches + 1 and batch.entries == @handed_out().map(row => row.1)
  }

  claim if old @batch_end is none and result is some(batch) {
    batch.entries.size == min(max_size, @waiting())
  }

  if @batch_end is none {
    oldest = @backlog.all().limit(max_size).keys()
    @batch_end = oldest.last()
    proof are_all_handed_out(self, oldest)
  }

  @open_batch()
}

// Returns false if no such batch was handed out. Confirming one again does nothing, so it's safe to
// retry.
pub fn State.confirm(edit self, number: BatchNumber) -> Bool {
  spec is_open = old @batch_end is not none and number == old @confirmed_batches + 1

  claim result == (is_open or number <= old @confirmed_batches)
  claim if not is_open { identical(self, old self) }
  claim identical(@sensors, old @sensors)  // A full disk has little room for their rows.
  claim if is_open {
    only_confirms(old self, self) and drops_only_passed_cuts(old self, self)
  }

  claim if (old self).is_valid() { @is_valid() and @committed() <= (old self).committed() }

  if number <= @confirmed_batches { return true }
  end = @batch_end else return false
  if number != @confirmed_batches + 1 { return false }

  @confirmed_batches = number
  @batch_end = none
  spec closed = self
  positions = @backlog.all().through(end).keys()
  for done, position in positions {
    invariant only_removes(closed, self) and drops_only_passed_cuts(old self, self)
    invariant if (old self).has_true_counts() {
      @has_true_counts() and @committed() <= (old self).committed()
    }

    invariant every i in 0..done { @backlog.row(positions[i]) is none }
    invariant every other: Position {
      @backlog.row(other) == (old @backlog).row(other)
        or (other <= end and @backlog.row(other) is none)
    }

    @remove_entry(position)
  }

  prove if (old self).is_valid() { @is_valid() } by { confirming_keeps_validity(old self, self) }
  true
}
