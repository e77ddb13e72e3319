// The lemmas behind curve.stet's claims.
part of curve

proof fn chain_is_in_order(parts: [Stretch]) {
  require parts.size >= 1
  require every part in parts { part.start.time < part.end.time }
  require every i in 1..parts.size { parts[i - 1].end == parts[i].start }
  claim every part in parts {
    parts[0].start.time <= part.start.time and part.end.time <= parts[parts.size - 1].end.time
  }

  if parts.size > 1 { chain_is_in_order(parts[..parts.size - 1]) }
}

// Rounding the distances of a part's ends up loses nothing, since a limit is a whole number.
proof fn fits_exactly(line: Stretch, part: Stretch, first: Int, last: Int) {
  spec duration = line.end.time - line.start.time

  require line.start.time <= part.start.time < part.end.time <= line.end.time
  require (first - 1) * duration < offset(line, part.start).abs() <= first * duration
  require (last - 1) * duration < offset(line, part.end).abs() <= last * duration

  claim every limit: Int {
    fits(line, part, limit) == (max(first, last) + part.error.units <= limit)
  }
}

proof fn still_fit(line: Stretch, parts: [Stretch], limit: Int, larger: Int) {
  require every part in parts { fits(line, part, limit) }, limit <= larger
  claim every part in parts { fits(line, part, larger) }
}

proof fn covers_all(whole: Stretch, parts: [Stretch]) {
  require every part in parts {
    part.start.time < part.end.time and fits(whole, part, whole.error.units)
  }

  claim every part in parts {
    every reading: Reading {
      if covers(part, reading) { covers(whole, reading) }
    }
  } by {
    if covers(part, reading) { covers_one(whole, part, reading) }
  }
}

// A reading's offset from the whole is its offset from the part, plus a weighted mean of the
// offsets of the part's two ends.
proof fn covers_one(whole: Stretch, part: Stretch, reading: Reading) {
  require part.start.time < part.end.time, fits(whole, part, whole.error.units)
  require covers(part, reading)
  claim covers(whole, reading)

  duration = whole.end.time - whole.start.time
  (earlier, later) = (reading.time - part.start.time, part.end.time - reading.time)
  (own, first, last) = (offset(part, reading), offset(whole, part.start), offset(whole, part.end))
  total = offset(whole, reading)
  weighted_sum(
    total, own, first, last, earlier, later, duration, part.error.units, whole.error.units,
  )
  weighted_sum(
    -total,
    -own,
    -first,
    -last,
    earlier,
    later,
    duration,
    part.error.units,
    whole.error.units,
  )
}

proof fn weighted_sum(
  total: Int,
  own: Int,
  first: Int,
  last: Int,
  earlier: Int,
  later: Int,
  duration: Int,
  inner: Int,
  outer: Int,
) {
  require earlier >= 0, later >= 0, earlier + later > 0, duration > 0
  require (earlier + later) * total == duration * own + later * first + earlier * last
  require own <= inner * (earlier + later)
  require first <= (outer - inner) * duration, last <= (outer - inner) * duration
  claim total <= outer * duration
}
