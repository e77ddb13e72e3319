// The operator's description of the plant, which is read from a JSON file at startup.
import json { Json }
import ./curve { ErrorBound }
import ./entries { Name }

// How a sensor's readings may be thinned. Those of the lowest importance go first. `reserve` is
// how many places are kept for the sensor alone.
pub data Policy is Json { allowed_error: ErrorBound, importance: Size, reserve: Size = 0 }

// How many readings and events may wait at once.
pub type Capacity = Size where it >= 1

pub data Plant is Json { capacity: Capacity, event_reserve: Size = 0, sensors: Map<Name, Policy> }
  where shared_room(capacity, event_reserve, sensors) >= 0,
    "the reserves add up to more than the capacity",
    shared_room(capacity, event_reserve, sensors) > 0 or event_reserve > 0,
    "there's no shared room, and the events have no reserve",
    shared_room(capacity, event_reserve, sensors) > 0
      or sensors.all((_, policy) => policy.reserve > 0),
    "there's no shared room, and a sensor has no reserve"

fn shared_room(capacity: Capacity, event_reserve: Size, sensors: Map<Name, Policy>) -> i128 {
  i128(capacity - event_reserve) - sensors.values().sum(policy => i128(policy.reserve))
}
