// Answers a producer's messages, and adds the accepted ones to the backlog.
part of state

pub type Content = event(Event) | reading(sensor: Name, reading: Reading)
pub data Message { number: MessageNumber, content: Content }

pub type Answer =
  | accepted(MessageNumber)
  | expected(MessageNumber)  // The message is out of turn, and this is the one that's next.
  | unknown_sensor
  | full  // There's no room for it, and no reading can safely be removed to make some.

pub fn State.next_number(self, producer: Str) -> MessageNumber {
  @next_numbers.get(producer) else 1
}

// Whether the message can get this answer, once `earlier` others of its producer's have been
// accepted. `suits_room` chooses between OK and full.
spec fn State.is_answer(
  self,
  producer: Str,
  earlier: Int,
  message: Message,
  answer: Answer,
) -> Bool {
  next = @next_number(producer) + earlier
  if message.number != next {
    answer is :expected(number) and number == next
  } else if message.content is :reading(name, _) and @sensors.row(name) is none {
    answer is :unknown_sensor
  } else {
    answer is :full or answer == :accepted(message.number)
  }
}

// The backlog is below its capacity, and the holder is under its reserve or can use the shared
// room. While memory is short, the backlog is also empty, or smaller than when the turn began.
spec fn State.has_place(self, holder: Holder, turn: Turn) -> Bool {
  in_reserves = min(@held(:events), @event_reserve) + @sensor_reserves - @sensor_vacancies
  shared = @capacity - @event_reserve - @sensor_reserves
  @waiting() < @capacity
    and (turn.memory is :enough or @waiting() < max(turn.waiting_at_start, 1))
    and (@held(holder) < @reserve(holder) or @waiting() - in_reserves < shared)
}

spec fn State.has_filled_reserve(self, holder: Holder) -> Bool { @held(holder) >= @reserve(holder) }

// A message is accepted only if it has room, and refused only if it has none and none can be made.
spec fn State.suits_room(self, holder: Holder, turn: Turn, answer: Answer) -> Bool {
  match answer {
    :accepted(_) => @has_place(holder, turn)
    :full => not @has_place(holder, turn) and @has_nothing_to_spare(holder, turn.memory)
    :expected(_) | :unknown_sensor => true
  }
}

// The answer suited the room as it was before the entries after `last_position` were added.
spec fn State.suited_room(
  self,
  last_position: Int,
  holder: Holder,
  turn: Turn,
  answer: Answer,
) -> Bool {
  any moment: State {
    moment.is_valid()
      and moment.last_position == last_position
      and only_appends(moment, self)
      and moment.suits_room(holder, turn, answer)
  }
}

// Whether the backlog has this at the position, just as it was sent.
spec fn State.has_as_sent(self, position: Int, content: Content) -> Bool {
  at = Position.of(position) else return false
  match content {
    :event(event) => @backlog.row(at) == :event(event)
    :reading(name, reading) => @backlog.row(at) is some(:reading(sensor, stretch))
      and sensor == name
      and stretch.end == reading
      and stretch.removed == 0
      and stretch.error == 0
  }
}

spec fn count_accepted(answers: [Answer]) -> Int { answers.count(answer => answer is :accepted(_)) }

// The backlog has this many more entries, and the producer alone has used as many numbers.
spec fn has_accepted(before: State, after: State, producer: Str, count: Int) -> Bool {
  after.last_position == before.last_position + count
    and after.waiting() == before.waiting() + count
    and after.next_number(producer) == before.next_number(producer) + count
    and every other: Text {
      other == producer or after.next_numbers.row(other) == before.next_numbers.row(other)
    }
}

// Answers what it can of a producer's messages, after a round of thinning if the first needs one.
// Both are one change, or a busier producer could take the freed room every time.
pub fn State.take_turn(
  edit self,
  producer: Str,
  messages: [Message],
  memory: Memory = :enough,
) -> List<Answer> {
  claim if (old self).is_valid() { @is_valid() and keeps_originals(old self, self) }
  claim has_same_cuts(old self, self)
  claim result.size <= messages.size

  // A producer is kept waiting only by thinning that has more rounds to do.
  claim messages.is_empty() or not result.is_empty() or @is_thinning

  // Each answer is true of its own message, and just those that get an OK use up numbers.
  claim @next_number(producer) == (old self).next_number(producer) + count_accepted(result)
  claim @last_position == old @last_position + count_accepted(result)
  claim every i, answer in result {
    earlier = count_accepted(result[..i])
    next = (old self).next_number(producer) + earlier
    match answer {
      :accepted(number) => number == next
        and messages[i].number == next
        and @has_as_sent(old @last_position + earlier + 1, messages[i].content)
      :expected(number) => number == next and messages[i].number != next
      :unknown_sensor =>
        messages[i].content is :reading(name, _) and (old @sensors).row(name) is none
      :full => messages[i].number == next
    }
  }

  claim if (old self).is_valid() {
    every i, answer in result {
      @suited_room(
        old @last_position + count_accepted(result[..i]),
        holder_of(messages[i].content),
        Turn { memory, waiting_at_start: (old self).waiting() },
        answer,
      )
    }
  }

  // Unless memory is short or an edit has overdrawn the shared room, a holder that's under its
  // reserve isn't refused. No turn overdraws it.
  spec is_sound = (old self).is_valid() and not (old self).is_overdrawn()
  claim if is_sound { not @is_overdrawn() }
  claim if is_sound and memory is :enough {
    every i, answer in result {
      if answer is :full { @has_filled_reserve(holder_of(messages[i].content)) }
    }
  }

  // Unless memory is short, no sensor is thinned below its reserve for another's sake.
  claim if (old self).is_valid() and memory is :enough and messages.first() is some(first) {
    keeps_reserves(old self, self, (old self).served(holder_of(first.content)))
  }

  turn = Turn { memory, waiting_at_start: @waiting() }
  answers = @offer_all(producer, messages, turn)
  if not answers.is_empty() or messages.is_empty() { return answers }
  @make_room(holder_of(messages[0].content), turn, Effort { round: round_size(memory) })
  @offer_all(producer, messages, turn)
}

// Answers the messages in order, as far as the first that has to wait for `make_room`.
pub fn State.offer_all(
  edit self,
  producer: Str,
  messages: [Message],
  turn: Turn = Turn {},
) -> List<Answer> {
  claim only_appends(old self, self)
  claim if (old self).is_valid() { @is_valid() }
  claim result.size <= messages.size
  claim result.size == messages.size
    or @needs_thinning(holder_of(messages[result.size].content), turn)
  claim if result.is_empty() { identical(self, old self) }

  // Each answer is the one for its own message.
  claim every i, answer in result {
    (old self).is_answer(producer, count_accepted(result[..i]), messages[i], answer)
  }

  // The accepted messages go in the backlog in their order, and nothing else does.
  claim has_accepted(old self, self, producer, count_accepted(result))
  claim every i, answer in result {
    if answer is :accepted(_) {
      @has_as_sent(old @last_position + count_accepted(result[..i]) + 1, messages[i].content)
    }
  }

  // Each message is accepted or called full by the room that those before it have left.
  claim if (old self).is_valid() {
    every i, answer in result {
      last = old @last_position + count_accepted(result[..i])
      @suited_room(last, holder_of(messages[i].content), turn, answer)
    }
  }

  // A holder that's under its reserve isn't refused, and no message overdraws the shared room.
  spec is_sound = (old self).is_valid() and not (old self).is_overdrawn()
  claim if is_sound { not @is_overdrawn() }
  claim if is_sound and turn.memory is :enough {
    every i, answer in result {
      if answer is :full { @has_filled_reserve(holder_of(messages[i].content)) }
    }
  }

  claim holds_no_less(old self, self)

  var answers = List<Answer>()
  for done, message in messages {
    invariant answers.size == done
    invariant if (old self).is_valid() { @is_valid() }
    invariant has_accepted(old self, self, producer, count_accepted(answers))
    invariant if is_sound { not @is_overdrawn() }
    invariant if is_sound and turn.memory is :enough {
      every i, answer in answers {
        if answer is :full { @has_filled_reserve(holder_of(messages[i].content)) }
      }
    }

    invariant if (old self).is_valid() {
      every i, answer in answers {
        last = old @last_position + count_accepted(answers[..i])
        @suited_room(last, holder_of(messages[i].content), turn, answer)
      }
    }

    spec earlier = self
    answer = @offer(producer, message, turn) else break
    proof if earlier.is_valid() {
      still_suited(earlier, self, holder_of(message.content), turn, answer)
    }

    answers.push(answer)
  }

  answers
}

// Returns none if the message has to wait for `make_room`.
pub fn State.offer(edit self, producer: Str, message: Message, turn: Turn = Turn {}) -> Answer? {
  claim only_appends(old self, self)
  claim if (old self).is_valid() { @is_valid() }
  claim result is not none or @needs_thinning(holder_of(message.content), turn)
  claim if result is some(answer) { (old self).is_answer(producer, 0, message, answer) }
  claim if (old self).is_valid() and result is some(answer) {
    (old self).suits_room(holder_of(message.content), turn, answer)
  }

  // A holder that's under its reserve isn't refused, and no message overdraws the shared room.
  spec is_sound = (old self).is_valid() and not (old self).is_overdrawn()
  claim if is_sound { not @is_overdrawn() }
  claim if is_sound and turn.memory is :enough and result is some(:full) {
    @has_filled_reserve(holder_of(message.content))
  }

  // An accepted message is the newest entry, and a refused one leaves no trace.
  claim if result is some(:accepted(_)) {
    has_accepted(old self, self, producer, 1) and @has_as_sent(@last_position, message.content)
  }

  claim if result is not some(:accepted(_)) { identical(self, old self) }
  claim holds_no_less(old self, self)

  next = @next_number(producer)
  if message.number != next { return :expected(next) }
  if message.content is :reading(name, _) and not @sensors.has(name) { return :unknown_sensor }
  holder = holder_of(message.content)
  if @needs_thinning(holder, turn) { return none }
  proof if @has_true_counts() and holder is :sensor(own) { total_includes(self, own) }
  if not @has_room(holder, turn) { return :full }

  match message.content {
    :event(event) => @append_event(event)
    :reading(name, reading) => @append_reading(name, reading)
  }

  @next_numbers.put(producer, next + 1)
  :accepted(next)
}

fn State.append_event(edit self, take event: Event) {
  claim if (old self).has_true_counts() { @has_true_counts() }

  @append(:event(event))
  proof held_follows_row(old self, self, @last_position)
  proof total_stays(old self, self)
  if @event_vacancies > 0 { @event_vacancies -= 1 }
}

fn State.append_reading(edit self, name: Name, reading: Reading) {
  claim if (old self).has_true_counts() { @has_true_counts() }

  var sensor = @sensors.get(name) else panic("the caller found this sensor")
  if @is_stale(sensor) { sensor = @recounted(name, sensor) }
  @append(:reading(name, curve.stretch_to(reading, sensor.newest)))
  proof held_follows_row(old self, self, @last_position)
  if sensor.vacancies > 0 {
    sensor.vacancies -= 1
    @sensor_vacancies -= 1
  } else {
    sensor.is_protected = false
  }

  @sensors.put(name, Sensor { ..sensor, newest: reading, is_settled: false })
  proof total_follows(old self, self, name)
}

fn State.append(edit self, take entry: Entry) {
  @last_position += 1
  if @is_handed_out(@last_position) { panic("a batch ends at a position that has been used") }
  @backlog.insert(@last_position, entry)
}
