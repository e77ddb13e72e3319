// Running out of disk space. test/disk.py does that to the built server.
import tasks
import server/scenarios { close, power_loss, send_sigterm, set_disk_fault, start, wait }
import ../plant_file { equal_sensors, rain_and_flow }
import ../traffic { Source }
import ./server {
  count_disk_changes, free_bytes, restart_with_producers, send, send_all, send_readings,
  send_until_closed, set_free_bytes, sign_in_producer, sign_in_records, with_plant, with_server,
}

with scenarios

// ## Producers leave the space that delivery needs

// Each producer sends events until it gets ERR down. Returns how many were accepted in all.
fn fill_disk(producers: [Text], name: Str, group_size: Size) -> Int {
  counts = tasks.map(producers, producer => {
    close(producer)
    reply = sign_in_producer(producer, producer)
    first = reply.trim_prefix("OK ").to_int() else panic("not OK")
    var next = first
    loop {
      events = List.filled_by(group_size, i => "PUMP {next + i} {name} {next + i} {name}")
      for line in send_until_closed(producer, events) {
        if line == "ERR down" { return next - first }
        expect line == "OK {next}"
        next += 1
      }
    }
  })

  counts.sum()
}

// Fetches and confirms all that's waiting, and returns how many entries that was.
fn collect_all(batch_size: Int) -> Int {
  close("records")
  sign_in_records("records")
  var count = 0
  loop {
    lines = send("records", "FETCH {batch_size}").lines()
    if lines == ["EMPTY"] { return count }
    header = lines[0].words().list()
    expect header[0] == "BATCH" and send("records", "CONFIRM {header[1]}") == "OK"
    count += lines.size - 1
  }
}

test "however producers fill the disk, and whatever restarts follow, all of it is delivered" {
  set_time_limit(120s)
  var source = Source(u64(each(0..6)))
  with_plant(rain_and_flow(1_000_000), () => {
    expect sign_in_producer("lab", "lab") == "OK 1"
    set_free_bytes(3_000_000 + source.below(1_000_000))
    for _ in 0..2 {
      name = "p".repeat(32 + source.below(33))
      accepted = fill_disk(["plc", "lab"], name, 50 + source.below(451))
      expect accepted > 1_000
      match source.below(3) {
        0 => power_loss()
        1 => scenarios.kill()
        else => send_sigterm()
      }

      start([])
      expect collect_all(100 + source.below(901)) == accepted
    }
  })
}

test "many producers whose turns come together don't each count on the same space" {
  set_time_limit(120s)
  with_plant(rain_and_flow(1_000_000), () => {
    producers = List.filled_by(60, i => "plc{i}")
    _ = restart_with_producers(producers.map(name => "{name}:{name}-0123456789abcdef").join(","))
    for producer in producers { expect sign_in_producer(producer, producer) == "OK 1" }

    set_free_bytes(2_500_000)
    set_disk_fault(:slow(5ms))
    accepted = fill_disk(producers, "p".repeat(64), 300)
    expect free_bytes() > 2_000_000
    expect accepted > 0 and collect_all(100) == accepted
  })
}

test "a disk that's short starts no thinning, and retries write nothing until there's space" {
  with_server(() => {
    send_readings(1, "flow", [1; 6])
    set_free_bytes(1_000_000)
    expect send("plc", "PUMP 7 p1 7 on") == "ERR down"
    wait(10s)
    changes = count_disk_changes()
    for retry in 0..3 {
      expect sign_in_producer("{retry}") == "OK 7"
        and send("{retry}", "PUMP 7 p1 7 on") == "ERR down"
    }

    expect count_disk_changes() == changes and send("records", "STATUS") == "OK 6 6"
    set_free_bytes(3_000_000)
    expect sign_in_producer("last") == "OK 7" and send("last", "PUMP 7 p1 7 on") == "OK 7"
  })
}

// ## Something else has filled the disk

test "readings can be discarded on a full disk" {
  with_server(() => {
    send_readings(1, "flow", [0, 9])
    set_free_bytes(0)
    expect send("records", "DISCARD flow\nSTATUS") == "OK 2\nOK 0 6"
  })
}

test "the server starts on a full disk, and hands out its open batch" {
  with_server(() => {
    expect send("plc", "PUMP 1 p1 1 on") == "OK 1"
    batch = send("records", "FETCH 10")
    set_disk_fault(:full)
    expect send("records", "FETCH 10") == batch

    send_sigterm()
    start([])
    sign_in_records("again")
    expect send("again", "FETCH 10") == batch
  })
}

// If this gets ERR down after a saved type has changed, see the next test.
test "after a stop or a kill with no free space on the disk, batches can be fetched and confirmed" {
  with_server(() => {
    pump = "p".repeat(64)
    expect send("plc", "PUMP 1 {pump} 1 on\nPUMP 2 {pump} 2 off") == "OK 1\nOK 2"
    if each(true, false) { send_sigterm() } else { scenarios.kill() }
    set_free_bytes(0)
    start([])
    sign_in_records("again")
    expect send("again", "FETCH 1\nCONFIRM 1") == "BATCH 1 1\nPUMP {pump} 1 on\nOK"
    expect send("again", "FETCH 1\nCONFIRM 2") == "BATCH 2 1\nPUMP {pump} 2 off\nOK"
  })
}

// The store has to copy its log as it starts, if that ends in some 20 bytes of each 512.
test "at a few lengths of the log, a restart on a full disk saves nothing until space is freed" {
  var stuck = 0
  for padding in 0..504 by 16 {
    with_plant(rain_and_flow(8), () => {
      names = List.filled_by(8, i => "p".repeat(1 + (padding - 63 * i).clamp(0, 63)))
      _ = send_all("plc", List.filled_by(8, i => "PUMP {i + 1} {names[i]} 1 on"))
      scenarios.kill()
      set_free_bytes(0)
      start([])
      sign_in_records("full")
      if send("full", "FETCH 1") == "ERR down" {
        stuck += 1
        set_free_bytes(1 << 30)
        wait(1m)
      }

      sign_in_records("again")
      expect send("again", "FETCH 1\nCONFIRM 1\nSTATUS")
        == "BATCH 1 1\nPUMP {names[0]} 1 on\nOK\nOK 7 8"
    })
  }

  expect stuck <= 2
}

test "on a full disk, a batch that frees places in a thousand reserves can be confirmed" {
  names = List.filled_by(1_000, i => "{i}".pad_end(64, 'x'))
  with_plant(equal_sensors(1_001, names), () => {
    readings = List.filled_by(1_000, i => "READING {i + 1} {names[i]} 1 0")
    for group in readings.chunks(500) { _ = send_all("plc", group) }

    send_sigterm()
    set_free_bytes(0)
    start([])
    sign_in_records("again")
    expect send("again", "FETCH 1000").starts_with("BATCH 1 1000")
    expect send("again", "CONFIRM 1\nSTATUS") == "OK\nOK 0 1001"
  })
}

// The store has only a megabyte set aside, which wouldn't last if each confirmation saved the rows
// of its sensors.
test "on a full disk, 25 batches that each free places in a thousand reserves can be confirmed" {
  set_time_limit(120s)
  (names, batches) = (List.filled_by(1_000, i => "{i}".pad_end(64, 'x')), 25)
  with_plant(equal_sensors(1_000 * batches + 1, names, reserve: batches), () => {
    readings = List.filled_by(1_000 * batches, i => "READING {i + 1} {names[i % 1_000]} {i} 0")
    for group in readings.chunks(500) { _ = send_all("plc", group) }

    wait(1m)
    set_free_bytes(0)
    for number in 1..=batches {
      expect send("records", "FETCH 1000").starts_with("BATCH {number} 1000")
      expect send("records", "CONFIRM {number}") == "OK"
    }

    expect send("records", "STATUS").starts_with("OK 0 ")
  })
}

test "after a power loss with no free space, nothing is saved until some is freed" {
  with_server(() => {
    expect send("plc", "PUMP 1 p1 1 on") == "OK 1"
    power_loss()
    set_free_bytes(0)
    start([])
    sign_in_records("full")
    expect send("full", "FETCH 1") == "ERR down"

    set_free_bytes(1 << 30)
    wait(1m)
    sign_in_records("freed")
    expect send("freed", "FETCH 1\nCONFIRM 1") == "BATCH 1 1\nPUMP p1 1 on\nOK"
  })
}
