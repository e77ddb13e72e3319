// Writes the plant's file for the tests, as an operator would.
import ./curve { Amount }

pub data SensorLine { name: Text, allowed_error: Amount = 0.5, importance: Int, reserve: Int = 0 }

// Each sensor has a line of its own, from line 4. A reserve of 0 is left out.
pub fn plant_file(capacity: Int, sensors: [SensorLine], event_reserve: Int = 0) -> Text {
  """
    \{
      "capacity": {capacity}{reserve_field("event_reserve", event_reserve)},
      "sensors": \{
        {sensors.map(sensor => sensor.text()).join(",\n    ")}
      }
    }
    """
}

fn SensorLine.text(self) -> Text {
  policy = "\"allowed_error\": {@allowed_error.text()}, \"importance\": {@importance}"
  "\"{@name}\": \{{policy}{reserve_field("reserve", @reserve)}}"
}

fn reserve_field(name: Str, places: Int) -> Text {
  if places == 0 { "" } else { ", \"{name}\": {places}" }
}

// ## The usual plants

// This is the one in README.md's example.
pub fn flow_and_level() -> Text {
  plant_file(6, [
    SensorLine { name: "flow", importance: 1 },
    SensorLine { name: "level", allowed_error: 0.01, importance: 2 },
  ])
}

pub fn only_flow(capacity: Int) -> Text {
  plant_file(capacity, [SensorLine { name: "flow", importance: 1 }])
}

// Rain is thinned first. The last three arguments are reserves.
pub fn rain_and_flow(capacity: Int, events: Int = 0, rain: Int = 0, flow: Int = 0) -> Text {
  sensors = [
    SensorLine { name: "rain", importance: 1, reserve: rain },
    SensorLine { name: "flow", importance: 2, reserve: flow },
  ]
  plant_file(capacity, sensors, events)
}

// That plant, once rain has been taken out.
pub fn without_rain(capacity: Int, events: Int = 0) -> Text {
  plant_file(capacity, [SensorLine { name: "flow", importance: 2 }], events)
}

// These sensors are allowed no error, and all have the same reserve.
pub fn equal_sensors(capacity: Int, names: [Text], reserve: Int = 1) -> Text {
  sensors = names.map(name => SensorLine { name, allowed_error: 0, importance: 0, reserve })
  plant_file(capacity, sensors)
}
