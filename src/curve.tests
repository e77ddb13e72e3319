pub fn at(time: Time, value: Value) -> Reading { Reading { time, value } }

// The stretches between these readings, before any thinning.
fn chain(readings: [Reading]) -> List<Stretch> {
  List.filled_by(readings.size - 1, i => stretch_to(readings[i + 1], readings[i]))
}

fn joined(readings: [Reading], allowed: ErrorBound) -> Stretch {
  join(chain(readings), allowed) else panic("these readings should join")
}

test "readings on a straight line are removed with no error, however they're spaced" {
  stretch = joined([at(0, 10), at(1, 9), at(7, 3), at(20, -10)], 0)
  expect stretch == Stretch { start: at(0, 10), end: at(20, -10), removed: 2, error: 0 }
}

test "a reading may be off by exactly the allowed error, and no more" {
  peak: Value = each(0.5, -0.5)
  parts = chain([at(0, 0), at(10, peak), at(20, 0)])
  expect join(parts, 0.5)?.error == 0.5
  expect join(parts, 0.499999) is none
}

test "an error is rounded up" {
  parts = chain([at(0, 0), at(1, 0), at(3, 0.000001)])
  expect join(parts, 0) is none
  expect join(parts, 1)?.error == 0.000001
}

test "thinning again counts the readings that are already gone" {
  first = joined([at(0, 0), at(10, 1), at(20, 0)], 1)
  second = stretch_to(at(40, -2), at(20, 0))

  // The reading at 20 is only 1 from the new line, but the one at 10 was 1.5 from it.
  expect join([first, second], 1.4) is none
  expect join([first, second], 2)
    == Stretch { start: at(0, 0), end: at(40, -2), removed: 2, error: 2 }
}

test "nothing is joined across a clock that stood still or went back" {
  time: Time = each(10, 5)
  expect join(chain([at(0, 0), at(10, 0), at(time, 0), at(20, 0)]), 9) is none
  expect join([stretch_to(at(10, 0), at(0, 0)), stretch_to(at(30, 0), at(20, 0))], 9) is none
}

test "the largest times and values don't overflow" {
  end_of_time = 253_402_300_799_999
  spike = [at(0, -1_000_000_000), at(1, 1_000_000_000), at(end_of_time, -1_000_000_000)]
  expect join(chain(spike), 1_000_000_000) is none

  ramp = [at(0, -1_000_000_000), at(end_of_time - 1, 0), at(end_of_time, 1_000_000_000)]
  expect joined(ramp, 1_000_000_000).error == 999_999_999.999993
}

test "a noisy level is joined up to a step, without the noise adding up" {
  readings = List.filled_by(100, i => at(i, if i >= 60 { 9 } else if i % 2 == 0 { 0 } else { 0.1 }))
  first = join_first(chain(readings), 0.1) else panic("the level is steady")
  expect first.count == 59 and first.stretch.end == readings[59]
  expect join_first(chain(readings[59..]), 0.1) is none
}

// A stretch that states whatever a test wants it to.
pub fn forged(start: Reading, end: Reading, removed: Size, error: ErrorBound) -> Stretch {
  Stretch { start, end, removed, error }
}
