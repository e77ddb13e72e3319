// The lines that clients send and receive. README.md describes them.
import ./entries { Entry, Equipment, Event, Name, Time }
import ./state { Batch, BatchNumber, BatchSize }

pub type Request = event(Event) | fetch(BatchSize) | confirm(BatchNumber)

// Returns none if the line is anything but a well-formed request.
pub fn parse_request(line: [u8]) -> Request? {
  match (try line.utf8()).words().list() {
    ["PUMP", name, time, state] => :event(try parse_event(:pump, name, time, state))
    ["VALVE", name, time, state] => :event(try parse_event(:valve, name, time, state))
    ["FETCH", size] => :fetch(try BatchSize.of(try size.parse_digits(10)))
    ["CONFIRM", number] => :confirm(try BatchNumber.of(try number.parse_digits(10)))
    else => none
  }
}

fn parse_event(equipment: Equipment, name: Str, time: Str, state: Str) -> Event? {
  Event {
    equipment,
    name: try Name.of(name),
    time: try parse_time(time),
    state: try Name.of(state),
  }
}

fn parse_time(word: Str) -> Time? { Time.of(try word.parse_digits(10)) }

pub fn batch_text(batch: Batch) -> Text {
  var text = "BATCH {batch.number} {batch.entries.size}"
  for entry in batch.entries { text.add("\n{entry_line(entry)}") }
  text
}

fn entry_line(entry: Entry) -> Text {
  match entry {
    :event(event) => "{event.equipment.name.upper_ascii()} {event.name} {event.time} {event.state}"
  }
}
