// Producers take turns, so that a busy one can't keep another waiting.
import tasks
import server/scenarios { set_disk_fault }
import ../plant_file { rain_and_flow }
import ../traffic { first_setup }
import ./server {
  send, send_all, send_events, send_readings, sign_in_producer, with_plant, with_server,
}

with scenarios

// Sends a line from "plc" partway through 400 steady readings from "lab". Returns its reply, and
// how long that took.
fn send_during_stream(line: Str, delay: Duration) -> (Text, Duration) {
  readings = List.filled_by(400, i => "READING {i + 1} flow {i} 1")
  (_, reply) = tasks.all(
    () => send_all("lab", readings),
    () => {
      _ = tasks.sleep(delay)
      since = Clock.monotonic()
      (send("plc", line), Clock.monotonic() - since)
    },
  )

  reply
}

test "a busy producer doesn't keep taking the place that thinning frees for an event" {
  with_server(() => {
    expect sign_in_producer("lab", "lab") == "OK 1"
    send_events(1, 3)
    set_disk_fault(:slow(10ms))
    (reply, wait_time) = send_during_stream("PUMP 4 p1 4 off", each(100ms, 105ms, 110ms, 115ms))
    expect reply == "OK 4" and wait_time < 200ms
  })
}

type EventCount = Int where 0 <= it <= 30
type FreePlaces = Int where 1 <= it <= 8
type DelayMs = Int where 0 <= it <= 400

test "however little room there is, a busy producer delays another by only a few saves" (
  events: EventCount,
  free: FreePlaces,
  delay: DelayMs,
  is_event: Bool,
) {
  with_plant(first_setup(events + 2 + free).file(), () => {
    expect sign_in_producer("lab", "lab") == "OK 1"
    send_events(1, events)

    save_time = 50ms
    set_disk_fault(:slow(save_time))
    next = events + 1
    line = if is_event { "VALVE {next} v1 0 open" } else { "READING {next} level 0 1" }
    (reply, wait_time) = send_during_stream(line, Duration.from_ms(delay))

    // `send` listens for another 100 ms after the reply.
    expect reply == "OK {next}" and wait_time - 100ms < save_time * 4
  })
}

test "a busy producer that's thinned for its own sake delays another by only a few saves" {
  with_plant(rain_and_flow(9, events: 1, rain: 4, flow: 4), () => {
    expect sign_in_producer("lab", "lab") == "OK 1"
    send_readings(1, "rain", [1; 4])
    set_disk_fault(:slow(10ms))
    line = each("PUMP 5 p1 5 on", "READING 5 rain 5 1")
    (reply, wait_time) = send_during_stream(line, each(100ms, 105ms, 110ms, 115ms))
    expect reply == "OK 5" and wait_time < 200ms
  })
}
