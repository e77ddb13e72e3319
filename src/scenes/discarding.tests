// DISCARD, alone and beside other clients, edits of the plant's file and power losses.
import tasks
import server/scenarios { power_loss, set_disk_fault, start, write_bytes }
import ../plant_file { rain_and_flow, without_rain }
import ./server {
  fetch_ten, restart_with, room, send, send_all, send_events, send_readings, sign_in_records,
  with_plant,
}

with scenarios

test "discarding a sensor's readings frees their places, and leaves the rest in order" {
  with_plant(rain_and_flow(6), () => {
    send_readings(1, "rain", [0, 9, 0, 9])
    expect send("plc", "READING 5 flow 1 5\nPUMP 6 p1 5 on\nREADING 7 flow 2 6")
      == "OK 5\nOK 6\nERR full"
    expect send("records", "DISCARD rain\nSTATUS") == "OK 4\nOK 2 6"
    expect send("plc", "READING 7 flow 2 6") == "OK 7"
    expect fetch_ten() == ["BATCH 1 3", "READING flow 1 5", "PUMP p1 5 on", "READING flow 2 6"]
  })
}

test "a discard survives a crash, the sensor keeps its reserve, and the numbers stay used" {
  file = rain_and_flow(8, events: 2, rain: 2)
  with_plant(file, () => {
    send_readings(1, "rain", [0, 9, 0, 9, 0, 9])
    expect send("records", "DISCARD rain") == "OK 6"
    restart_with(file)
    expect fetch_ten() == ["EMPTY"]
    expect room() == ["ROOM 4", "SHARED 0 4", "EVENTS 0 2", "SENSOR flow 0 0", "SENSOR rain 0 2"]
    expect send("plc", "READING 6 rain 6 9") == "ERR expected 7"
    send_readings(7, "flow", [0, 9, 0, 9])
    expect send("plc", "READING 11 flow 5 0") == "ERR full"
    send_readings(11, "rain", [0, 9], first_time: 7)
  })
}

test "a stretch counts as one, and an event with the sensor's name stays" {
  with_plant(rain_and_flow(3), () => {
    send_readings(1, "rain", [1, 1, 1])
    expect send("plc", "PUMP 4 rain 4 on") == "OK 4"
    expect send("records", "DISCARD rain\nDISCARD rain") == "OK 2\nOK 0"
    expect fetch_ten() == ["BATCH 1 1", "PUMP rain 4 on"]
  })
}

test "after a discard, the sensor's next reading starts a new curve" {
  with_plant(rain_and_flow(3), () => {
    send_readings(1, "rain", [1, 1])
    expect send("records", "DISCARD rain") == "OK 2"
    send_readings(3, "rain", [1, 1, 1], first_time: 3)
    send_events(6, 1)
    expect fetch_ten()
      == ["BATCH 1 3", "READING rain 3 1", "STRETCH rain 3 1 5 1 1 0", "PUMP p1 6 on"]
  })
}

test "if nothing goes, the curve carries on from what was delivered or handed out" {
  with_plant(rain_and_flow(2), () => {
    send_readings(1, "rain", [1])
    expect fetch_ten() == ["BATCH 1 1", "READING rain 1 1"]
    (lines, replies) =
      each(("CONFIRM 1\nDISCARD rain", "OK\nOK 0"), ("DISCARD rain\nCONFIRM 1", "OK 0\nOK"))
    expect send("records", lines) == replies
    send_readings(2, "rain", [1, 1], first_time: 2)
    send_events(4, 1)
    expect fetch_ten() == ["BATCH 2 2", "STRETCH rain 1 1 3 1 1 0", "PUMP p1 4 on"]
  })
}

test "a sensor that has left the file can be discarded while it has readings waiting" {
  with_plant(rain_and_flow(6), () => {
    send_readings(1, "rain", [0, 9, 0])
    send_events(4, 1)
    restart_with(without_rain(6))
    expect send("records", "DISCARD p1\nDISCARD rain\nDISCARD rain")
      == "ERR sensor\nOK 3\nERR sensor"
    expect room() == ["ROOM 3", "SHARED 1 6", "EVENTS 1 0", "SENSOR flow 0 0"]
  })
}

test "a malformed DISCARD, or one from a producer, closes the connection and discards nothing" {
  with_plant(rain_and_flow(6), () => {
    send_readings(1, "rain", [0, 9])
    (connection, line) = each(
      ("records", "DISCARD"),
      ("records", "DISCARD rain flow"),
      ("records", "DISCARD ra/in"),
      ("plc", "DISCARD rain"),
      ("stranger", "DISCARD rain"),
    )
    reply = write_bytes(connection, "{line}\n", 1s)
    expect reply.bytes() == "ERR bad\n" and reply.is_closed()
    sign_in_records("again")
    expect send("again", "STATUS") == "OK 2 6"
  })
}

test "the open batch stays as it is, and no edit of the file joins a new curve to it" {
  with_plant(rain_and_flow(6), () => {
    send_readings(1, "rain", [1, 1, 1])
    batch = send("records", "FETCH 1")
    expect send("records", "DISCARD rain") == "OK 2"
    if each(false, true) {
      restart_with(without_rain(6))
      expect send("records", "DISCARD rain") == "OK 0"
    }

    restart_with(rain_and_flow(each(4, 6), rain: each(0, 1)))
    expect send("records", "FETCH 10\nCONFIRM 1") == "{batch}\nOK"
    send_readings(4, "rain", [1, 1, 1], first_time: 4)
    restart_with(rain_and_flow(3))
    send_events(7, 1)
    expect fetch_ten()
      == ["BATCH 2 3", "READING rain 4 1", "STRETCH rain 4 1 6 1 1 0", "PUMP p1 7 on"]
  })
}

// Sends steady readings of rain from time 1, which take three rounds to discard.
const long_rain = 9_000

fn send_long_rain() {
  readings = List.filled_by(long_rain, i => "READING {i + 1} rain {i + 1} 1")
  for group in readings.chunks(500) { _ = send_all("plc", group) }
}

test "a power loss between two rounds leaves a curve's start, and a new curve isn't joined to it" {
  set_time_limit(120s)
  with_plant(rain_and_flow(long_rain), () => {
    send_long_rain()
    set_disk_fault(:slow(2s))
    expect write_bytes("records", "DISCARD rain\n", 3s).bytes().is_empty()
    power_loss()
    set_disk_fault(:ok)
    start([])
    restart_with(rain_and_flow(5))
    expect send("records", "STATUS") == "OK 5000 5"

    send_readings(9_001, "rain", [1, 1, 1], first_time: 9_001)
    send_events(9_004, 1)
    if each(false, true) {
      expect send("records", "DISCARD rain") == "OK 4"
      expect fetch_ten() == ["BATCH 1 1", "PUMP p1 9004 on"]
    } else {
      expect fetch_ten()[1..] == [
        "READING rain 1 1",
        "STRETCH rain 1 1 5000 1 4998 0",
        "READING rain 9001 1",
        "STRETCH rain 9001 1 9003 1 1 0",
        "PUMP p1 9004 on",
      ]
    }
  })
}

test "two discards at once count each entry once, and leave what's fetched or sent meanwhile" {
  set_time_limit(120s)
  with_plant(rain_and_flow(long_rain), () => {
    send_long_rain()
    for connection in ["first", "second"] { sign_in_records(connection) }
    set_disk_fault(:slow(1s))
    (counts, (batch, answer)) = tasks.all(
      () => tasks.map(["first", "second"], connection => send(connection, "DISCARD rain")),
      () => {
        _ = tasks.sleep(500ms)
        tasks.all(() => send("records", "FETCH 2"), () => send("plc", "READING 9001 rain 9001 1"))
      },
    )

    expect counts.sum(reply => reply.trim_prefix("OK ").to_int() else panic("not OK"))
      == long_rain - 2
    expect batch == "BATCH 1 2\nREADING rain 1 1\nREADING rain 2 1" and answer == "OK 9001"
    set_disk_fault(:ok)
    expect send("records", "FETCH 10\nCONFIRM 1") == "{batch}\nOK"
    expect fetch_ten() == ["BATCH 2 1", "READING rain 9001 1"]
  })
}
