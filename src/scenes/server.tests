// The steps that this folder's tests share. Each is a *scene*, which runs the real main on a
// simulated network, disk and clock. A helper that only one subject needs is in that subject's
// file.
import server/scenarios {
  checkpoint, close, power_loss, send_sigterm, set_disk_fault, start, write_bytes,
  write_bytes_until, write_file,
}
import ../main
import ../plant_file { flow_and_level }

// ## Starting

pub const arguments: List<Str> = [
  "--listen",
  "127.0.0.1:8090",
  "--data",
  "data",
  "--plant",
  "plant.json",
  "PRODUCER_TOKENS=plc:plc-0123456789abcdef,lab:lab-0123456789abcdef",
  "RECORDS_TOKENS=records:records-0123456789abcdef",
]

// Starts the server, and signs in the connections "plc" and "records".
pub fn with_server(scenario: fn()) { with_plant(flow_and_level(), () => scenario()) }

pub fn with_plant(file: Str, scenario: fn()) {
  scenarios.run(main.main, settings: arguments, files: [("plant.json", file)], () => {
    expect sign_in_producer("plc") == "OK 1"
    sign_in_records("records")
    scenario()
  })
}

// Cuts the power, starts the server on a sound disk with this plant's file, and signs in "plc" and
// "records" again.
pub fn restart_with(file: Str) {
  power_loss()
  set_disk_fault(:ok)
  write_file("plant.json", file)
  start([])
  for connection in ["plc", "records"] { close(connection) }
  expect sign_in_producer("plc").starts_with("OK")
  sign_in_records("records")
}

// Stops the server, and starts it with this list of producers.
pub fn restart_with_producers(list: Str) -> scenarios.Checkpoint {
  send_sigterm()
  since = checkpoint()
  start(["PRODUCER_TOKENS={list}"])
  since
}

// ## Sending

// Sends lines on the named connection, which stays open. Returns the reply, which is empty if there
// wasn't one.
pub fn send(connection: Str, lines: Str) -> Text {
  write_bytes(connection, "{lines}\n", 10s).bytes().utf8_lossy().trim_end()
}

// Sends lines without waiting, and returns one reply for each.
pub fn send_all(connection: Str, lines: [Text]) -> List<Text> {
  replies = send_until_closed(connection, lines)
  expect replies.size == lines.size
  replies
}

// This returns fewer if the server closes the connection.
pub fn send_until_closed(connection: Str, lines: [Text]) -> List<Text> {
  reply = write_bytes_until(connection, "{lines.join("\n")}\n", 60s, so_far => {
    so_far.bytes().count(byte => byte == '\n') >= lines.size
  })

  reply.bytes().utf8_lossy().lines().map(line => "{line}")
}

pub fn sign_in_producer(connection: Str, producer: Str = "plc") -> Text {
  send(connection, "PRODUCER {producer}-0123456789abcdef")
}

pub fn sign_in_records(connection: Str) {
  expect send(connection, "RECORDS records-0123456789abcdef") == "OK"
}

// Sends a sensor's readings a millisecond apart, and expects each to be accepted.
pub fn send_readings(first_number: Int, sensor: Str, values: [Int], first_time: Int = 1) {
  for i, value in values {
    number = first_number + i
    expect send("plc", "READING {number} {sensor} {first_time + i} {value}") == "OK {number}"
  }
}

pub fn send_events(first_number: Int, count: Int) {
  for n in first_number..first_number + count {
    expect send("plc", "PUMP {n} p1 {n} on") == "OK {n}"
  }
}

pub fn fetch_ten() -> List<Text> { send("records", "FETCH 10").lines().map(line => "{line}") }

pub fn room() -> List<Text> { send("records", "ROOM").lines().map(line => "{line}") }

// ## The disk

pub fn set_free_bytes(bytes: Int) {
  scenarios.main_host().edit_disk(disk => { disk.free_bytes = bytes })
}

pub fn free_bytes() -> Int { scenarios.main_host().edit_disk(disk => disk.free_bytes) }

pub fn count_disk_changes() -> Int { scenarios.main_host().edit_disk(disk => disk.changes_tried) }
