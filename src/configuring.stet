// Takes up the plant's file, which may have been edited since the server last ran.
part of state

// The capacity, the events' reserve, and the policy of each sensor in the plant's file, are as the
// file has them.
spec fn State.follows(self, plant: Plant) -> Bool {
  @capacity == plant.capacity
    and @event_reserve == plant.event_reserve
    and every name, policy in plant.sensors { @sensors.row(name)?.policy == policy }
}

pub fn State.is_configured_as(self, plant: Plant) -> Bool {
  claim if result { @follows(plant) }

  @capacity == plant.capacity
    and @event_reserve == plant.event_reserve
    and @sensors.size() == plant.sensors.size
    and plant.sensors.all((name, policy) => @sensors.get(name)?.policy == policy)
}

// The waiting readings of a sensor that the file leaves out are still delivered, and if the sensor
// is put back meanwhile, its curve carries on from them.
pub fn State.configure(edit self, plant: Plant) {
  claim @follows(plant) and has_same_cuts(old self, self)
  claim if (old self).is_valid() { @is_valid() }

  @capacity = plant.capacity
  @event_reserve = plant.event_reserve
  @recount_events()
  for name in @sensors.all().keys() {
    invariant if (old self).is_valid() { @is_valid() }

    if not plant.sensors.has(name) { @remove_sensor(name) }
  }

  for name, policy in plant.sensors {
    invariant if (old self).is_valid() { @is_valid() }

    known = @sensors.get(name)
    if known?.policy != policy {
      sensor = Sensor { policy, newest: known?.newest else @newest_waiting(name) }
      spec earlier = self
      @put_sensor(name, sensor, @vacancies(:sensor(name)))
      proof total_follows(earlier, self, name)
    }
  }
}

fn State.newest_waiting(self, name: Name) -> Reading? {
  claim if @is_in_range() { @is_newest(name, result) }

  position = try @last_reading(name, @last_position)
  if @is_cut_off(name, position) { return none }
  some(:reading(_, stretch)) = @backlog.get(position) else panic("the index found this reading")
  stretch.end
}
