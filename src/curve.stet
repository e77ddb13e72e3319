// A sensor's curve, as a chain of straight stretches. Each reading that's kept ends one stretch and
// starts the next, so removing a reading means joining two stretches. All arithmetic is exact.
import server/store

// Milliseconds since 1970, up to the end of the year 9999.
pub type Time = Int where 0 <= it <= 253_402_300_799_999

// These are in the sensor's own unit.
pub type Amount = Decimal(6)
pub type Value = Amount where -1_000_000_000 <= it <= 1_000_000_000
pub type ErrorBound = Amount where 0 <= it <= 1_000_000_000

pub data Reading { time: Time, value: Value }

// A straight line that stands in for `removed` readings, none of which was further than `error`
// above or below it. A curve's first reading is a stretch of no length.
pub type Stretch {
  pub readonly start: Reading,
  pub readonly end: Reading,
  pub readonly removed: Size = 0,
  pub readonly error: ErrorBound = 0,
} where start.time < end.time or start == end

pub Stretch is store.Row, Equal

// Returns the stretch that leads to a new reading. If the sensor's clock hasn't moved forward, the
// reading starts a new curve.
pub fn stretch_to(reading: Reading, previous: Reading?) -> Stretch {
  if previous is some(start) and start.time < reading.time {
    Stretch { start, end: reading }
  } else {
    Stretch { start: reading, end: reading }
  }
}

fn Stretch.duration(self) -> Time { @end.time - @start.time }

// How far a reading is above or below this stretch's line, rounded up to whole millionths.
fn Stretch.distance_to(self, reading: Reading) -> i128 {
  require @duration() > 0

  rise = i128(@end.value.units - @start.value.units)
  height = i128(reading.value.units - @start.value.units)
  scaled = (height * @duration() - rise * (reading.time - @start.time)).abs()
  (scaled + @duration() - 1) / @duration()
}

// Whether the stretches follow on from each other, as parts of one curve.
fn is_chain(parts: [Stretch]) -> Bool {
  parts.all(part => part.duration() > 0)
    and every i in 1..parts.size { parts[i - 1].end == parts[i].start }
}

// Returns one stretch that stands in for all of the parts, or none if its error would be more than
// is allowed.
//
// The readings that a part stands in for are gone, so each is assumed to be as far off as the
// part's error permits. A part is furthest from the new line at one of its ends.
pub fn join(parts: [Stretch], allowed: ErrorBound) -> Stretch? {
  require parts.size >= 2

  if not is_chain(parts) { return none }
  line = Stretch { start: parts[0].start, end: parts[parts.size - 1].end }
  var error: i128 = 0
  for part in parts {
    distance = max(line.distance_to(part.start), line.distance_to(part.end))
    error = max(error, distance + part.error.units)
    if error > allowed.units { return none }
  }

  removed = parts.sum(part => part.removed) + parts.size - 1
  Stretch { ..line, removed, error: Amount.units(Int(error)) }
}

// The first `count` of some parts, as one stretch.
pub data Joined { count: Size, stretch: Stretch }

// Joins the first parts, and takes in more until the next would make the error too large. Each try
// starts from the parts themselves, since joining them one by one would add up their errors.
pub fn join_first(parts: [Stretch], allowed: ErrorBound) -> Joined? {
  var longest: Joined? = none
  for count in 2..parts.size + 1 {
    stretch = join(parts[..count], allowed) else break
    longest = Joined { count, stretch }
  }

  longest
}
