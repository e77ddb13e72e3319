// A sensor's curve, as a chain of straight stretches. Each reading that's kept ends one stretch and
// starts the next, so removing a reading means joining two stretches. All arithmetic is exact.
part proofs/curve

import server/store

// Milliseconds since 1970, up to the end of the year 9999.
pub type Time = Int where 0 <= it <= 253_402_300_799_999

// These are in the sensor's own unit.
pub type Amount = Decimal(6)
pub type Value = Amount where -1_000_000_000 <= it <= 1_000_000_000
pub type ErrorBound = Amount where 0 <= it <= 1_000_000_000

pub data Reading { time: Time, value: Value }

// A straight line that stands in for `removed` readings, none of which was further than `error`
// above or below it. A curve's first reading is a stretch of no length.
pub type Stretch {
  pub readonly start: Reading,
  pub readonly end: Reading,
  pub readonly removed: Size = 0,
  pub readonly error: ErrorBound = 0,
} where start.time < end.time or start == end

pub Stretch is store.Row, Equal

// ## What a stretch promises

// The reading's height above the stretch's line, times the stretch's duration to keep it whole.
pub spec fn offset(stretch: Stretch, reading: Reading) -> Int {
  (reading.value.units - stretch.start.value.units) * (stretch.end.time - stretch.start.time)
    - (stretch.end.value.units - stretch.start.value.units) * (reading.time - stretch.start.time)
}

// The reading is in the stretch's time, and no more than `limit` millionths from its line.
pub spec fn is_within(stretch: Stretch, reading: Reading, limit: Int) -> Bool {
  duration = stretch.end.time - stretch.start.time
  stretch.start.time <= reading.time <= stretch.end.time
    and -limit * duration <= offset(stretch, reading) <= limit * duration
    and (duration > 0 or reading == stretch.end)
}

// The stretch's stated error is true of this reading.
pub spec fn covers(stretch: Stretch, reading: Reading) -> Bool {
  is_within(stretch, reading, stretch.error.units)
}

// Whatever the part stands in for is no more than `limit` millionths from the line.
pub spec fn fits(line: Stretch, part: Stretch, limit: Int) -> Bool {
  is_within(line, part.start, limit - part.error.units)
    and is_within(line, part.end, limit - part.error.units)
}

// One stretch could stand in for the parts, with an error of `limit` millionths.
pub spec fn can_join(parts: [Stretch], limit: Int) -> Bool {
  parts.size >= 2
    and every part in parts { part.start.time < part.end.time }
    and every i in 1..parts.size { parts[i - 1].end == parts[i].start }
    and parts[0].start.time < parts[parts.size - 1].end.time
    and every part in parts {
      fits(Stretch { start: parts[0].start, end: parts[parts.size - 1].end }, part, limit)
    }
}

// The whole has the parts' ends, counts their readings, and covers whatever any of them covers. A
// new reading is covered, and each join keeps it so, however many there are. The reading that
// starts a curve is never one of the parts.
pub spec fn stands_in_for(whole: Stretch, parts: [Stretch]) -> Bool {
  parts.size >= 2
    and every part in parts { part.start != part.end }
    and whole.start == parts[0].start
    and whole.end == parts[parts.size - 1].end
    and whole.removed == parts.sum(part => part.removed) + parts.size - 1
    and every part in parts {
      every reading: Reading {
        if covers(part, reading) { covers(whole, reading) }
      }
    }
}

// ## Making and joining stretches

// Returns the stretch that leads to a new reading. If the sensor's clock hasn't moved forward, the
// reading starts a new curve.
pub fn stretch_to(reading: Reading, previous: Reading?) -> Stretch {
  claim result.end == reading and result.error == 0 and result.removed == 0
  claim covers(result, reading)

  if previous is some(start) and start.time < reading.time {
    Stretch { start, end: reading }
  } else {
    Stretch { start: reading, end: reading }
  }
}

fn Stretch.duration(self) -> Time { @end.time - @start.time }

// How far a reading is above or below this stretch's line, rounded up to whole millionths.
fn Stretch.distance_to(self, reading: Reading) -> i128 {
  require @duration() > 0
  claim result >= 0
  claim (result - 1) * @duration() < offset(self, reading).abs() <= result * @duration()

  rise = i128(@end.value.units - @start.value.units)
  height = i128(reading.value.units - @start.value.units)
  scaled = (height * @duration() - rise * (reading.time - @start.time)).abs()
  (scaled + @duration() - 1) / @duration()
}

// Whether this stretch's stated error is true of all that the part stands in for.
pub fn Stretch.encloses(self, part: Stretch) -> Bool {
  claim if result {
    every reading: Reading {
      if covers(part, reading) { covers(self, reading) }
    }
  }

  if not (@start.time <= part.start.time < part.end.time <= @end.time) { return false }
  (first, last) = (@distance_to(part.start), @distance_to(part.end))
  proof fits_exactly(self, part, first, last)
  if max(first, last) + part.error.units > @error.units { return false }
  proof covers_all(self, [part])
  true
}

// Whether the stretches follow on from each other, as parts of one curve.
fn is_chain(parts: [Stretch]) -> Bool {
  parts.all(part => part.duration() > 0)
    and every i in 1..parts.size { parts[i - 1].end == parts[i].start }
}

// Returns one stretch that stands in for all of the parts, or none if its error would be more than
// is allowed.
//
// The readings that a part stands in for are gone, so each is assumed to be as far off as the
// part's error permits. A part is furthest from the new line at one of its ends.
pub fn join(parts: [Stretch], allowed: ErrorBound) -> Stretch? {
  require parts.size >= 2
  claim (result is not none) == can_join(parts, allowed.units)
  claim if result is some(whole) { stands_in_for(whole, parts) and whole.error <= allowed }

  // It states no larger an error than the parts make possible.
  claim if result is some(whole) and whole.error > 0 { not can_join(parts, whole.error.units - 1) }

  if not is_chain(parts) { return none }
  line = Stretch { start: parts[0].start, end: parts[parts.size - 1].end }
  var error: i128 = 0
  proof chain_is_in_order(parts)
  for done, part in parts {
    // The error so far is enough for each of the earlier parts.
    invariant every i in 0..done { fits(line, parts[i], error) }

    distance = max(line.distance_to(part.start), line.distance_to(part.end))
    proof fits_exactly(line, part, line.distance_to(part.start), line.distance_to(part.end))
    proof still_fit(line, parts[..done], error, max(error, distance + part.error.units))
    error = max(error, distance + part.error.units)
    if error > allowed.units { return none }
  }

  removed = parts.sum(part => part.removed) + parts.size - 1
  whole = Stretch { ..line, removed, error: Amount.units(Int(error)) }
  proof still_fit(line, parts, error, allowed.units)
  proof covers_all(whole, parts)
  whole
}

// The first `count` of some parts, as one stretch.
pub data Joined { count: Size, stretch: Stretch }

// Joins the first parts, and takes in more until the next would make the error too large. Each try
// starts from the parts themselves, since joining them one by one would add up their errors.
pub fn join_first(parts: [Stretch], allowed: ErrorBound) -> Joined? {
  claim (result is not none) == (parts.size >= 2 and can_join(parts[..2], allowed.units))
  claim if result is some(joined) {
    joined.count <= parts.size
      and stands_in_for(joined.stretch, parts[..joined.count])
      and joined.stretch.error <= allowed
  }

  var longest: Joined? = none
  for count in 2..parts.size + 1 {
    stretch = join(parts[..count], allowed) else break
    longest = Joined { count, stretch }
  }

  longest
}
