// The lines that clients send and receive. README.md describes them.
import ./entries { Event, Name, Time }

// Returns none if the line is anything but a well-formed event.
pub fn parse_event(line: [u8]) -> Event? {
  [verb, name, time, state] = (try line.utf8()).words().list() else return none
  equipment: entries.Equipment = match verb {
    "PUMP" => :pump
    "VALVE" => :valve
    else => return none
  }

  Event {
    equipment,
    name: try Name.of(name),
    time: try parse_time(time),
    state: try Name.of(state),
  }
}

fn parse_time(word: Str) -> Time? { Time.of(try word.parse_digits(10)) }
