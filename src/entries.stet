// What producers send, and what waits for the records system. Each value's range is part of its
// type, so it's checked once, where it's read from a request or from the disk.
import ./curve { Stretch, Time }

// The name of a sensor, a pump or a valve, or a state such as "open".
pub type Name = Text where is_name(it)

pub type Equipment = pump | valve
pub data Event { equipment: Equipment, name: Name, time: Time, state: Name }

// A reading is kept as the stretch that it ends.
pub type Entry = event(Event) | reading(sensor: Name, stretch: Stretch)

fn is_name(text: Str) -> Bool {
  1 <= text.size <= 64
    and text.bytes.all(c => c is 'a'..='z' | 'A'..='Z' | '0'..='9' | '-' | '_' | '.')
}
