// These show that a reload changes nothing. test/reuse.py shows the memory that it gets back.
import settings
import tasks
import server/scenarios { checkpoint, close, send_sigterm, set_disk_fault, start, wait }
import ../main
import ../memory { Gauge }
import ../plant_file { rain_and_flow }
import ../state { Memory }
import ./server {
  arguments, fetch_ten, restart_with, send, send_all, sign_in_producer, sign_in_records,
}

with scenarios

type FixedGauge { memory: Memory }

FixedGauge is Gauge {
  fn read(self) -> Memory { @memory }
}

fn main_with_fixed_memory() -> u8 {
  with Gauge = FixedGauge { memory: if settings.has("SHORT") { :short } else { :enough } } {
    main.main()
  }
}

const first_batch = "BATCH 1 1\nPUMP p1 1 on"

// Runs a server that's short of memory, with an open batch, and then this many of rain's readings
// between two of flow's.
fn with_short_memory(rain: Size, scenario: fn()) {
  scenarios.run(
    main_with_fixed_memory,
    settings: arguments,
    files: [("plant.json", rain_and_flow(10_000))],
    () => {
      expect sign_in_producer("plc") == "OK 1" and sign_in_producer("lab", "lab") == "OK 1"
      expect send("plc", "PUMP 1 p1 1 on\nREADING 2 flow 1 0") == "OK 1\nOK 2"
      readings = List.filled_by(rain, i => "READING {i + 1} rain {i} {i % 2 * 9}")
      expect send_all("lab", readings).last() == "OK {rain}"
      expect send("plc", "READING 3 flow 2 9") == "OK 3"

      start(["SHORT=1"])
      close("plc")
      expect sign_in_producer("plc") == "OK 4"
      sign_in_records("records")
      expect send("records", "FETCH 1") == first_batch
      scenario()
    },
  )
}

fn count_reloads(since: scenarios.Checkpoint) -> Int {
  since.log_lines().count(line => line.contains("being reloaded"))
}

test "a large discard sets off one reload, and the clients that call meanwhile are answered" {
  (rain, delay) = (each(999, 1_000), each(0ms, 25ms, 50ms, 75ms))
  with_short_memory(rain, () => {
    sign_in_records("other")
    set_disk_fault(:slow(20ms))
    since = checkpoint()
    _ = tasks.all(
      () => { expect send("records", "DISCARD rain") == "OK {rain}" },
      () => {
        _ = tasks.sleep(delay)
        for _ in 0..10 { expect send("other", "FETCH 5") == first_batch }
      },
      () => {
        for _ in 0..10 { expect send("plc", "PUMP 4 p1 2 off") == "ERR full" }
      },
    )

    wait(2m)
    expect send("plc", "PUMP 4 p1 2 off") == "ERR full" and send("records", "CONFIRM 1") == "OK"
    expect fetch_ten() == ["BATCH 2 2", "READING flow 1 0", "READING flow 2 9"]
    expect count_reloads(since) == rain / 1_000 and since.exit_codes().is_empty()
    send_sigterm()
    expect since.exit_codes() == [0]
  })
}

test "whatever fails during a reload, all that's waiting stays as it was" {
  set_time_limit(120s)
  with_short_memory(1_000, () => {
    reply = simulate(() => send("records", "DISCARD rain\nSTATUS"))

    wait(10s)
    restart_with(rain_and_flow(10_000))
    expect send("records", "DISCARD rain") == "OK 0" or not reply.starts_with("OK 1000")
    expect send("records", "FETCH 5\nCONFIRM 1") == "{first_batch}\nOK"
    expect fetch_ten() == ["BATCH 2 2", "READING flow 1 0", "READING flow 2 9"]
  })
}
