// The reserves and the shared room, and what ROOM shows of them.
import tasks
import server/scenarios { checkpoint, start }
import ../main
import ../plant_file { equal_sensors, rain_and_flow, without_rain }
import ./server {
  arguments, restart_with, room, send, send_events, send_readings, sign_in_producer, with_plant,
}

with scenarios

test "a file whose reserves don't fit, or leave a holder no room, is refused with the reason" {
  fraction = rain_and_flow(5, events: 2, flow: 1).replace(`"reserve": 1`, `"reserve": 1.5`)
  (file, reason) = each(
    (rain_and_flow(5, events: 2, flow: 4), "the reserves add up to more than the capacity"),
    (rain_and_flow(5, events: 2, flow: -1), ":5: reserve must be at least 0"),
    (fraction, ":5: reserve must be a whole number"),
    (rain_and_flow(5, events: -1), ":2: event_reserve must be at least 0"),
    (rain_and_flow(5, events: 2, flow: 3), "no shared room, and a sensor has no reserve"),
    (rain_and_flow(5, rain: 2, flow: 3), "no shared room, and the events have no reserve"),
  )
  scenarios.run(
    main.main,
    autostart: false,
    settings: arguments,
    files: [("plant.json", file)],
    () => {
      since = checkpoint()
      start([])
      expect since.exit_codes() == [2] and since.was_logged(reason)
    },
  )
}

test "the reserves may take up the whole capacity" {
  with_plant(rain_and_flow(5, events: 2, rain: 1, flow: 2), () => {
    expect room() == ["ROOM 4", "SHARED 0 0", "EVENTS 0 2", "SENSOR flow 0 2", "SENSOR rain 0 1"]
  })
}

test "entries fill their holder's reserve first, and are held until they're confirmed" {
  with_plant(rain_and_flow(20, events: 2, flow: 3), () => {
    send_readings(1, "flow", [0, 9, 0, 9])
    send_events(5, 1)
    send_readings(6, "rain", [0, 9])
    held: List<Text> = ["ROOM 4", "SHARED 3 15", "EVENTS 1 2", "SENSOR flow 4 3", "SENSOR rain 2 0"]
    expect room() == held
    expect send("records", "FETCH 2").starts_with("BATCH 1 2") and room() == held

    expect send("records", "CONFIRM 1") == "OK"
    expect room() == ["ROOM 4", "SHARED 2 15", "EVENTS 1 2", "SENSOR flow 2 3", "SENSOR rain 2 0"]
    restart_with(rain_and_flow(20, rain: 1, flow: 1))
    expect room() == ["ROOM 4", "SHARED 3 18", "EVENTS 1 0", "SENSOR flow 2 1", "SENSOR rain 2 1"]
  })
}

test "a noisy sensor fills the shared room, and the others still have their reserves" {
  file = rain_and_flow(8, events: 2, flow: 3)
  with_plant(file, () => {
    send_readings(1, "rain", [0, 9, 0])
    expect send("plc", "READING 4 rain 4 9") == "ERR full"
    expect send("plc", "PUMP 4 p1 4 on") == "OK 4"
    send_readings(5, "flow", [0, 9, 0])
    expect send("plc", "READING 8 flow 4 9\nVALVE 8 v1 5 open\nPUMP 9 p1 6 off")
      == "ERR full\nOK 8\nERR full"
    expect send("records", "STATUS") == "OK 8 8"
    full: List<Text> = ["ROOM 4", "SHARED 3 3", "EVENTS 2 2", "SENSOR flow 3 3", "SENSOR rain 3 0"]
    expect room() == full

    expect send("records", "FETCH 4")
      == "BATCH 1 4\nREADING rain 1 0\nREADING rain 2 9\nREADING rain 3 0\nPUMP p1 4 on"
    expect room() == full and send("plc", "PUMP 9 p1 6 off") == "ERR full"
    expect send("records", "CONFIRM 1") == "OK"
    restart_with(file)
    expect room() == ["ROOM 4", "SHARED 0 3", "EVENTS 1 2", "SENSOR flow 3 3", "SENSOR rain 0 0"]
    send_events(9, 4)
    expect send("plc", "PUMP 13 p1 13 on") == "ERR full"
    expect room() == ["ROOM 4", "SHARED 3 3", "EVENTS 5 2", "SENSOR flow 3 3", "SENSOR rain 0 0"]
  })
}

test "a sensor within its reserve is thinned for its own reading, but not for another's" {
  with_plant(rain_and_flow(6, rain: 4), () => {
    send_readings(1, "rain", [1, 1, 1, 1])
    send_readings(5, "flow", [0, 9])
    expect send("plc", "READING 7 flow 3 0") == "ERR full" and room().has("SENSOR rain 4 4")
    expect send("plc", "READING 7 rain 5 1") == "OK 7"
    expect send("records", "FETCH 10").contains("STRETCH rain 1 1 4 1 2 0")
  })
}

test "for another's sake, a sensor is thinned as far as its reserve and no further" {
  with_plant(rain_and_flow(8, rain: 4), () => {
    send_readings(1, "rain", [1; 8])
    send_events(9, 4)
    expect send("plc", "PUMP 13 p1 13 on") == "ERR full"
    expect room() == ["ROOM 4", "SHARED 4 4", "EVENTS 4 0", "SENSOR flow 0 0", "SENSOR rain 4 4"]
  })
}

test "a less important sensor in the shared room is thinned before the message's own" {
  with_plant(rain_and_flow(8, flow: 4), () => {
    send_readings(1, "rain", [1; 4])
    send_readings(5, "flow", [1; 4])
    expect send("plc", "READING 9 flow 5 1") == "OK 9"
    expect send("records", "FETCH 10").lines()[1..] == [
      "READING rain 1 1",
      "STRETCH rain 1 1 4 1 2 0",
      "READING flow 1 1",
      "READING flow 2 1",
      "READING flow 3 1",
      "READING flow 4 1",
      "READING flow 5 1",
    ]
  })
}

test "an edit that overdraws the shared room drops nothing, and the capacity still binds" {
  with_plant(rain_and_flow(6), () => {
    send_readings(1, "rain", [0, 9, 0, 9, 0])
    restart_with(without_rain(6, events: 3))
    expect room() == ["ROOM 4", "SHARED 5 3", "EVENTS 0 3", "SENSOR flow 0 0", "SENSOR rain 5 0"]
    expect send("plc", "READING 6 flow 1 0") == "ERR full"
    expect send("plc", "PUMP 6 p1 6 on\nPUMP 7 p1 7 off") == "OK 6\nERR full"

    expect send("records", "FETCH 10").starts_with("BATCH 1 6")
    expect send("records", "CONFIRM 1") == "OK"
    expect room() == ["ROOM 3", "SHARED 0 3", "EVENTS 0 3", "SENSOR flow 0 0"]
  })
}

test "when two producers want the last shared place, one gets it, and no reserve is touched" {
  with_plant(rain_and_flow(3, events: 2), () => {
    expect sign_in_producer("lab", "lab") == "OK 1"
    replies = simulate(only: [], () => {
      tasks.all(() => send("plc", "READING 1 rain 1 0"), () => send("lab", "READING 1 flow 1 0"))
    })

    expect replies is ("OK 1", "ERR full") | ("ERR full", "OK 1")
    expect room()[1..3] == ["SHARED 1 1", "EVENTS 0 2"]
  })
}

test "sensors are listed in byte order, and one that has left the file only while it holds any" {
  with_plant(equal_sensors(9, ["a1", "a", "_", "B", "a-", "gone"]), () => {
    for i, name in ["a1", "a", "B", "a-"] { send_readings(i + 1, name, [0]) }
    restart_with(equal_sensors(9, ["a-", "_", "9"]))
    expect room() == [
      "ROOM 8",
      "SHARED 3 6",
      "EVENTS 0 0",
      "SENSOR 9 0 1",
      "SENSOR B 1 0",
      "SENSOR _ 0 1",
      "SENSOR a 1 0",
      "SENSOR a- 1 1",
      "SENSOR a1 1 0",
    ]
  })
}
