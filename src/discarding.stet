// Throws away a sensor's waiting readings, a round at a time.
//
// The first round saves a *cut*, which is the position where the sensor's curve now ends. Each
// round then removes the newest readings up to the cut. So if the rounds stop partway, no stretch
// that's left starts at a reading that has gone.
part of state

// Does the first round, and returns how many entries went. Returns none if the sensor isn't in the
// plant's file and has no readings waiting.
pub fn State.discard(edit self, name: Name, max_count: RoundSize) -> Size? {
  last = @last_reading(name, @last_position)
  if last is none and not @sensors.has(name) { return none }
  cut = last else return 0
  if @is_handed_out(cut) { return 0 }

  @cuts.put(name, cut)
  _ = @sensors.update(name, sensor => { sensor.newest = none })
  @discard_more(name, max_count)
}

// Does another round, and returns how many entries went, which is 0 once the job is done. It leaves
// the open batch, and the readings that have come since the cut.
pub fn State.discard_more(edit self, name: Name, max_count: RoundSize) -> Size {
  cut = @cuts.get(name) else return 0
  first = (@batch_end else 0) + 1
  positions = @readings_from(name, first).through(cut).reversed().limit(max_count).keys()
  if positions.is_empty() { return 0 }

  vacancies = @vacancies(:sensor(name))
  for position in positions { @backlog.remove(position) }
  if @sensors.get(name) is some(sensor) { @put_sensor(name, sensor, vacancies) }
  positions.size
}

// Whether the position is in a curve that a discard has ended.
fn State.is_cut_off(self, name: Name, position: Position) -> Bool {
  @cuts.get(name) is some(cut) and position <= cut
}
