test "reserves are added up without overflow, however large and many they are" {
  most = Size.largest()
  sensors = List.filled_by(256, i => {
    "\"s{i}\": \{\"allowed_error\": 0, \"importance\": 0, \"reserve\": {most}}"
  })

  expect json.try_decode<Plant>("\{\"capacity\": {most}, \"sensors\": \{{sensors.join(",")}}}")
    is none
}

test "with no shared room, a plant is accepted if every holder has a reserve" {
  expect json.try_decode<Plant>(`{"capacity": 1, "event_reserve": 1, "sensors": {}}`) is not none
}
