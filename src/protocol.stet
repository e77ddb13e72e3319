// Reads and spells every line that clients send and receive. README.md describes them.
import ./curve { Amount, Reading, Time, Value }
import ./entries { Entry, Equipment, Event, Name }
import ./plant { Capacity }
import ./state { Answer, Batch, BatchNumber, BatchSize, Message, MessageNumber, Room }

pub data BadLine {}

pub type SignIn = producer(token: Text) | records(token: Text)
pub type Request = fetch(BatchSize) | confirm(BatchNumber) | discard(Name) | status | room

// Parses a connection's first line.
pub fn parse_sign_in(line: [u8]) -> SignIn {
  match words(line) {
    ["PRODUCER", token] => :producer(token)
    ["RECORDS", token] => :records(token)
    else => fail BadLine {}
  }
}

// Parses a line from a producer.
pub fn parse_message(line: [u8]) -> Message {
  match words(line) {
    ["READING", number, name, time, value] => message(number, parse_reading(name, time, value))
    ["PUMP", number, name, time, state] => message(number, parse_event(:pump, name, time, state))
    ["VALVE", number, name, time, state] => message(number, parse_event(:valve, name, time, state))
    else => fail BadLine {}
  }
}

// Parses a line from the records system.
pub fn parse_request(line: [u8]) -> Request {
  match words(line) {
    ["FETCH", size] => :fetch(BatchSize.of(parse_number(size)) else fail BadLine {})
    ["CONFIRM", number] => :confirm(BatchNumber.of(parse_number(number)) else fail BadLine {})
    ["DISCARD", name] => :discard(parse_name(name))
    ["STATUS"] => :status
    ["ROOM"] => :room
    else => fail BadLine {}
  }
}

fn words(line: [u8]) -> List<Str> {
  text = line.utf8() else fail BadLine {}
  text.words().list()
}

fn message(number: Str, take content: state.Content) -> Message {
  Message { number: MessageNumber.of(parse_number(number)) else fail BadLine {}, content }
}

fn parse_reading(name: Str, time: Str, value: Str) -> state.Content {
  :reading(parse_name(name), Reading { time: parse_time(time), value: parse_value(value) })
}

fn parse_event(equipment: Equipment, name: Str, time: Str, state: Str) -> state.Content {
  :event(Event {
    equipment,
    name: parse_name(name),
    time: parse_time(time),
    state: parse_name(state),
  })
}

fn parse_number(word: Str) -> Int { word.parse_digits(10) else fail BadLine {} }
fn parse_name(word: Str) -> Name { Name.of(word) else fail BadLine {} }
fn parse_time(word: Str) -> Time { Time.of(parse_number(word)) else fail BadLine {} }

fn parse_value(word: Str) -> Value {
  amount = Amount.read(word) else fail BadLine {}
  Value.of(amount) else fail BadLine {}
}

// ## Replies

pub type Reply =
  | ok
  | next_number(MessageNumber)
  | answers(List<Answer>)  // one for each message that a turn got to
  | batch(Batch)
  | empty
  | unknown_batch
  | discarded(count: Size)
  | unknown_sensor
  | status(waiting: Size, capacity: Capacity)
  | room(Room)

// The connection is closed after each of these.
pub table Goodbye | line: Str {
  bad             | "ERR bad\n"
  denied          | "ERR denied\n"
  busy            | "ERR busy\n"
  down            | "ERR down\n"
}

// Returns a text for each request that's answered, without its last line feed.
pub fn Reply.texts(self) -> List<Text> {
  match self {
    :ok => ["OK"]
    :next_number(number) => ["OK {number}"]
    :answers(answers) => answers.map(answer => answer_line(answer))
    :batch(batch) => [batch_text(batch)]
    :empty => ["EMPTY"]
    :unknown_batch => ["ERR batch"]
    :discarded(count) => ["OK {count}"]
    :unknown_sensor => [answer_line(:unknown_sensor)]
    :status(waiting, capacity) => ["OK {waiting} {capacity}"]
    :room(room) => [room_text(room)]
  }
}

pub fn answer_line(answer: Answer) -> Text {
  match answer {
    :accepted(number) => "OK {number}"
    :expected(number) => "ERR expected {number}"
    :unknown_sensor => "ERR sensor"
    :full => "ERR full"
  }
}

pub fn batch_text(batch: Batch) -> Text {
  var text = "BATCH {batch.number} {batch.entries.size}"
  for entry in batch.entries { text.add("\n{entry_line(entry)}") }
  text
}

pub fn room_text(room: Room) -> Text {
  var text = "ROOM {2 + room.sensors.size}"
  text.add("\nSHARED {room.shared_used} {room.shared_size}")
  text.add("\nEVENTS {room.events.held} {room.events.reserve}")
  for (name, holding) in room.sensors {
    text.add("\nSENSOR {name} {holding.held} {holding.reserve}")
  }

  text
}

fn entry_line(entry: Entry) -> Text {
  match entry {
    :event(event) => "{event.equipment.name.upper_ascii()} {event.name} {event.time} {event.state}"
    :reading(sensor, stretch) if stretch.removed == 0 =>
      "READING {sensor} {reading_text(stretch.end)}"
    :reading(sensor, stretch) => {
      ends = "{reading_text(stretch.start)} {reading_text(stretch.end)}"
      "STRETCH {sensor} {ends} {stretch.removed} {amount_text(stretch.error)}"
    }
  }
}

fn reading_text(reading: Reading) -> Text { "{reading.time} {amount_text(reading.value)}" }

fn amount_text(amount: Amount) -> Text { amount.text().without_trailing_zeros() }
