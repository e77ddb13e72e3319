test "the ends of each range are accepted" {
  value = each("1000000000", "-1000000000", "0.000001", "0")
  time = each("0", "253402300799999")
  :reading(_, reading) =
    parse_message("READING 1 {"s".repeat(64)} {time} {value}").content else panic("it's a reading")
  expect reading_text(reading) == "{time} {value}"
}

test "a value is never rounded or cut to fit" {
  value = each("0.0000001", "1000000000.000001", "-1000000001", "NaN", "inf", "1,5", "9".repeat(40))
  expect parse_message("READING 1 flow 0 {value}") fails BadLine {}
}

test "a malformed message is refused" {
  line = each(
    "",
    "READING 0 flow 0 1",
    "READING 1 flow -1 1",
    "READING 1 flow 253402300800000 1",
    "READING 1 flow 0",
    "READING 1 flow 0 1 2",
    "PUMP 99999999999999999999 p1 0 on",
    "PUMP 1 {"p".repeat(65)} 0 on",
    "VALVE 1 v1 0 geöffnet",
  )
  expect parse_message(line) fails BadLine {}
}

test "a malformed request is refused" {
  expect parse_request(
    each("FETCH", "FETCH 0", "FETCH 1001", "CONFIRM 0", "CONFIRM x", "ROOM 1")
  ) fails BadLine {}
}
