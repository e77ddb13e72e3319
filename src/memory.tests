test "a reload waits for enough gaps, and for four times as long as the last load took" {
  start = Clock.monotonic()
  var schedule = Schedule()
  schedule.note_load(start, start + 2s)
  schedule.note_gaps(999)
  expect schedule.begin_attempt(start + 1h) is none

  schedule.note_gaps(1)
  expect schedule.begin_attempt(start + 9s) is none
  expect schedule.begin_attempt(start + 10s) == 1_000
}

test "one that never becomes due is tried again, and gaps that are made meanwhile aren't forgotten" {
  start = Clock.monotonic()
  var schedule = Schedule()
  schedule.note_load(start, start)
  schedule.note_gaps(1_000)
  expect schedule.begin_attempt(start) == 1_000
  expect schedule.begin_attempt(start + 59s) is none and not schedule.is_due()
  expect schedule.begin_attempt(start + 1m) == 1_000

  meanwhile = each(0, 1_000)
  schedule.note_gaps(meanwhile)
  schedule.make_due(1_000)
  expect schedule.is_due()
  schedule.note_load(start + 1m, start + 1m)
  expect not schedule.is_due() and (schedule.begin_attempt(start + 1m) is none) == (meanwhile == 0)
}
