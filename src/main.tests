// These tests run the real main on a simulated network, disk and clock.
import settings
import tasks
import server/scenarios {
  checkpoint, close, power_loss, send_sigterm, set_disk_fault, start, wait, write_bytes,
}
import ./memory { Gauge }
import ./plant_file { equal_sensors, flow_and_level, rain_and_flow, without_rain }
import ./state { Memory }
import ./traffic { first_setup, Owed, Point, Producer, Sent, Source }
import ./scenes/server {
  arguments, count_disk_changes, fetch_ten, free_bytes, restart_with, restart_with_producers, room,
  send, send_all, send_events, send_readings, send_until_closed, set_free_bytes, sign_in_producer,
  sign_in_records, with_plant, with_server,
}

with scenarios

// ## Discarding

test "discarding a sensor's readings frees their places, and leaves the rest in order" {
  with_plant(rain_and_flow(6), () => {
    send_readings(1, "rain", [0, 9, 0, 9])
    expect send("plc", "READING 5 flow 1 5\nPUMP 6 p1 5 on\nREADING 7 flow 2 6")
      == "OK 5\nOK 6\nERR full"
    expect send("records", "DISCARD rain\nSTATUS") == "OK 4\nOK 2 6"
    expect send("plc", "READING 7 flow 2 6") == "OK 7"
    expect fetch_ten() == ["BATCH 1 3", "READING flow 1 5", "PUMP p1 5 on", "READING flow 2 6"]
  })
}

test "a discard survives a crash, the sensor keeps its reserve, and the numbers stay used" {
  file = rain_and_flow(8, events: 2, rain: 2)
  with_plant(file, () => {
    send_readings(1, "rain", [0, 9, 0, 9, 0, 9])
    expect send("records", "DISCARD rain") == "OK 6"
    restart_with(file)
    expect fetch_ten() == ["EMPTY"]
    expect room() == ["ROOM 4", "SHARED 0 4", "EVENTS 0 2", "SENSOR flow 0 0", "SENSOR rain 0 2"]
    expect send("plc", "READING 6 rain 6 9") == "ERR expected 7"
    send_readings(7, "flow", [0, 9, 0, 9])
    expect send("plc", "READING 11 flow 5 0") == "ERR full"
    send_readings(11, "rain", [0, 9], first_time: 7)
  })
}

test "a stretch counts as one, and an event with the sensor's name stays" {
  with_plant(rain_and_flow(3), () => {
    send_readings(1, "rain", [1, 1, 1])
    expect send("plc", "PUMP 4 rain 4 on") == "OK 4"
    expect send("records", "DISCARD rain\nDISCARD rain") == "OK 2\nOK 0"
    expect fetch_ten() == ["BATCH 1 1", "PUMP rain 4 on"]
  })
}

test "after a discard, the sensor's next reading starts a new curve" {
  with_plant(rain_and_flow(3), () => {
    send_readings(1, "rain", [1, 1])
    expect send("records", "DISCARD rain") == "OK 2"
    send_readings(3, "rain", [1, 1, 1], first_time: 3)
    send_events(6, 1)
    expect fetch_ten()
      == ["BATCH 1 3", "READING rain 3 1", "STRETCH rain 3 1 5 1 1 0", "PUMP p1 6 on"]
  })
}

test "if nothing goes, the curve carries on from what was delivered or handed out" {
  with_plant(rain_and_flow(2), () => {
    send_readings(1, "rain", [1])
    expect fetch_ten() == ["BATCH 1 1", "READING rain 1 1"]
    (lines, replies) =
      each(("CONFIRM 1\nDISCARD rain", "OK\nOK 0"), ("DISCARD rain\nCONFIRM 1", "OK 0\nOK"))
    expect send("records", lines) == replies
    send_readings(2, "rain", [1, 1], first_time: 2)
    send_events(4, 1)
    expect fetch_ten() == ["BATCH 2 2", "STRETCH rain 1 1 3 1 1 0", "PUMP p1 4 on"]
  })
}

test "a sensor that has left the file can be discarded while it has readings waiting" {
  with_plant(rain_and_flow(6), () => {
    send_readings(1, "rain", [0, 9, 0])
    send_events(4, 1)
    restart_with(without_rain(6))
    expect send("records", "DISCARD p1\nDISCARD rain\nDISCARD rain")
      == "ERR sensor\nOK 3\nERR sensor"
    expect room() == ["ROOM 3", "SHARED 1 6", "EVENTS 1 0", "SENSOR flow 0 0"]
  })
}

test "a malformed DISCARD, or one from a producer, closes the connection and discards nothing" {
  with_plant(rain_and_flow(6), () => {
    send_readings(1, "rain", [0, 9])
    (connection, line) = each(
      ("records", "DISCARD"),
      ("records", "DISCARD rain flow"),
      ("records", "DISCARD ra/in"),
      ("plc", "DISCARD rain"),
      ("stranger", "DISCARD rain"),
    )
    reply = write_bytes(connection, "{line}\n", 1s)
    expect reply.bytes() == "ERR bad\n" and reply.is_closed()
    sign_in_records("again")
    expect send("again", "STATUS") == "OK 2 6"
  })
}

test "the open batch stays as it is, and no edit of the file joins a new curve to it" {
  with_plant(rain_and_flow(6), () => {
    send_readings(1, "rain", [1, 1, 1])
    batch = send("records", "FETCH 1")
    expect send("records", "DISCARD rain") == "OK 2"
    if each(false, true) {
      restart_with(without_rain(6))
      expect send("records", "DISCARD rain") == "OK 0"
    }

    restart_with(rain_and_flow(each(4, 6), rain: each(0, 1)))
    expect send("records", "FETCH 10\nCONFIRM 1") == "{batch}\nOK"
    send_readings(4, "rain", [1, 1, 1], first_time: 4)
    restart_with(rain_and_flow(3))
    send_events(7, 1)
    expect fetch_ten()
      == ["BATCH 2 3", "READING rain 4 1", "STRETCH rain 4 1 6 1 1 0", "PUMP p1 7 on"]
  })
}

// Sends steady readings of rain from time 1, which take three rounds to discard.
const long_rain = 9_000

fn send_long_rain() {
  readings = List.filled_by(long_rain, i => "READING {i + 1} rain {i + 1} 1")
  for group in readings.chunks(500) { _ = send_all("plc", group) }
}

test "a power loss between two rounds leaves a curve's start, and a new curve isn't joined to it" {
  set_time_limit(120s)
  with_plant(rain_and_flow(long_rain), () => {
    send_long_rain()
    set_disk_fault(:slow(2s))
    expect write_bytes("records", "DISCARD rain\n", 3s).bytes().is_empty()
    power_loss()
    set_disk_fault(:ok)
    start([])
    restart_with(rain_and_flow(5))
    expect send("records", "STATUS") == "OK 5000 5"

    send_readings(9_001, "rain", [1, 1, 1], first_time: 9_001)
    send_events(9_004, 1)
    if each(false, true) {
      expect send("records", "DISCARD rain") == "OK 4"
      expect fetch_ten() == ["BATCH 1 1", "PUMP p1 9004 on"]
    } else {
      expect fetch_ten()[1..] == [
        "READING rain 1 1",
        "STRETCH rain 1 1 5000 1 4998 0",
        "READING rain 9001 1",
        "STRETCH rain 9001 1 9003 1 1 0",
        "PUMP p1 9004 on",
      ]
    }
  })
}

test "two discards at once count each entry once, and leave what's fetched or sent meanwhile" {
  set_time_limit(120s)
  with_plant(rain_and_flow(long_rain), () => {
    send_long_rain()
    for connection in ["first", "second"] { sign_in_records(connection) }
    set_disk_fault(:slow(1s))
    (counts, (batch, answer)) = tasks.all(
      () => tasks.map(["first", "second"], connection => send(connection, "DISCARD rain")),
      () => {
        _ = tasks.sleep(500ms)
        tasks.all(() => send("records", "FETCH 2"), () => send("plc", "READING 9001 rain 9001 1"))
      },
    )

    expect counts.sum(reply => reply.trim_prefix("OK ").to_int() else panic("not OK"))
      == long_rain - 2
    expect batch == "BATCH 1 2\nREADING rain 1 1\nREADING rain 2 1" and answer == "OK 9001"
    set_disk_fault(:ok)
    expect send("records", "FETCH 10\nCONFIRM 1") == "{batch}\nOK"
    expect fetch_ten() == ["BATCH 2 1", "READING rain 9001 1"]
  })
}

// ## Drawn traffic
// delivery.tests judges each change of the state. These judge the whole server, by its replies.

fn note_replies(edit owed: Owed, producer: Producer, group: [Sent], replies: [Text]) {
  for i, sent in group { owed.note_reply(producer, sent, replies[i]) }
}

// Confirms what a FETCH returned, and judges its lines.
fn confirm_batch(edit owed: Owed, batch: Str) {
  if batch == "EMPTY" { return }
  lines = batch.lines()
  header = lines[0].words().list()
  expect header[0] == "BATCH" and header[2] == "{lines.size - 1}"
  expect send("records", "CONFIRM {header[1]}") == "OK"
  for line in lines[1..] { _ = owed.receive(line) }
}

fn receive_the_rest(edit owed: Owed) {
  loop {
    batch = send("records", "FETCH 1000")
    if batch == "EMPTY" { break }
    confirm_batch(edit owed, batch)
  }

  expect owed.is_empty()
}

// The plant's file may have been edited, but each producer has to find its number as it left it.
fn restart_and_check_numbers(owed: Owed) {
  restart_with(owed.setup.file())
  for producer in Producer.all {
    close(producer.name)
    expect sign_in_producer(producer.name, producer.name) == "OK {owed.next_number(producer)}"
  }
}

test "two producers and the records system at once lose nothing, through restarts" (seed: u64) {
  run_clients_at_once(Source(seed))
}

test "with reserves too, they lose nothing" (seed: u64) {
  run_clients_at_once(Source(seed, has_reserves: true))
}

fn run_clients_at_once(take source: Source) {
  var owed = Owed(source.reserved(first_setup(20)))
  with_plant(owed.setup.file(), () => {
    expect sign_in_producer("lab", "lab") == "OK 1"
    var open_batch = "EMPTY"
    for _ in 0..8 {
      // Each sensor, and the events, come from one producer, so that their order is known.
      plc = source.messages(owed.next_number(:plc), 1 + source.below(30), [:flow, :outflow])
      lab = source.messages(
        owed.next_number(:lab),
        1 + source.below(30),
        [:rain, :level],
        has_events: false,
      )
      size = 1 + source.below(10)
      (plc_replies, lab_replies, batch) = simulate(
        only: [],
        () => tasks.all(
          () => send_all("plc", plc.map(sent => sent.line())),
          () => send_all("lab", lab.map(sent => sent.line())),
          () => send("records", "FETCH {size}"),
        ),
      )

      note_replies(edit owed, :plc, plc, plc_replies)
      note_replies(edit owed, :lab, lab, lab_replies)
      expect open_batch == "EMPTY" or batch == open_batch
      open_batch = batch
      if source.below(2) == 0 { confirm_batch(edit owed, replace(edit open_batch, "EMPTY")) }
      if source.below(3) == 0 {
        owed.note_setup(source.edited(owed.setup))
        restart_and_check_numbers(owed)
      }
    }

    receive_the_rest(edit owed)
  })
}

test "a fetch and a power loss between two rounds of thinning lose nothing" {
  set_time_limit(120s)
  capacity = 9_000
  var owed = Owed(first_setup(capacity))
  with_plant(owed.setup.file(), () => {
    expect sign_in_producer("lab", "lab") == "OK 1"

    // Only one reading in eight can be removed, so freeing a tenth takes more than one round.
    readings = List.filled_by(capacity + 1, time => {
      value = if time % 2 == 0 or time % 8 == 7 { 0 } else { 9_000_000 }
      Sent { number: time + 1, item: :reading(:flow, Point { time, value }) }
    })

    for group in readings[..capacity].chunks(500) {
      note_replies(edit owed, :plc, group, send_all("plc", group.map(sent => sent.line())))
    }

    // The fetch arrives while the first round is being saved.
    set_disk_fault(:slow(2s))
    last = readings[capacity]
    expect write_bytes("plc", "{last.line()}\n", 1s).bytes().is_empty()
    batch = send("records", "FETCH 1000")
    restart_and_check_numbers(owed)

    waiting = send("records", "STATUS").words().list()[1].to_int() else panic("not a number")
    expect capacity * 9 / 10 < waiting < capacity
    owed.note_reply(:plc, last, send("plc", last.line()))
    expect owed.next_number(:plc) == capacity + 2
    expect send("records", "STATUS") != "OK {waiting + 1} {capacity}"
    expect batch.contains("STRETCH") and send("records", "FETCH 1") == batch
    receive_the_rest(edit owed)
  })
}

// ## Failures
// Each of these runs many times, with a different fault inside `simulate`: a crash, a power loss, a
// full disk or a failed sync, at each write and sync in turn.

test "whatever fails while thinning, an acknowledged event is kept, and a retry adds it once" {
  with_server(() => {
    readings = List.filled_by(6, i => "READING {i + 1} flow {i} {i}")
    expect send("plc", readings.join("\n")).ends_with("OK 6")
    reply = simulate(() => send("plc", "PUMP 7 p1 6 on"))

    wait(10s)  // The next test covers a retry while the message is still being saved.
    next = sign_in_producer("retry")
    if next != "OK 8" {
      expect next == "OK 7" and reply != "OK 7"
      expect send("retry", "PUMP 7 p1 6 on") == "OK 7"
    }

    power_loss()
    start([])
    sign_in_records("again")
    expect send("again", "FETCH 10")
      == "BATCH 1 3\nREADING flow 0 0\nSTRETCH flow 0 0 5 5 4 0\nPUMP p1 6 on"
  })
}

test "a retry that overtakes the saving of its message is told that the number is used" {
  with_server(() => {
    set_disk_fault(:slow(2s))
    expect write_bytes("plc", "PUMP 1 p1 1 on\n", 100ms).bytes().is_empty()
    close("plc")

    expect sign_in_producer("retry") == "OK 1"
    expect send("retry", "PUMP 1 p1 1 on") == "ERR expected 2"
    set_disk_fault(:ok)
    expect send("records", "FETCH 10") == "BATCH 1 1\nPUMP p1 1 on"
  })
}

test "whatever fails, a batch that was received comes again unchanged" {
  with_server(() => {
    expect send("plc", "PUMP 1 p1 1 on") == "OK 1"
    reply = simulate(() => send("records", "FETCH 10"))

    expect sign_in_producer("later") == "OK 2"
    expect send("later", "PUMP 2 p1 2 off") == "OK 2"
    sign_in_records("again")
    if reply.starts_with("BATCH") { expect send("again", "FETCH 10") == reply }
  })
}

test "whatever fails, a confirmation removes its whole batch or none of it" {
  with_server(() => {
    expect send("plc", "PUMP 1 p1 1 on\nPUMP 2 p1 2 off\nPUMP 3 p1 3 on").ends_with("OK 3")
    batch = send("records", "FETCH 2")
    reply = simulate(() => send("records", "CONFIRM 1"))

    sign_in_records("again")
    next = send("again", "FETCH 10")
    expect next == "BATCH 2 1\nPUMP p1 3 on" or (next == batch and reply != "OK")
  })
}

test "whatever fails, an acknowledged discard stays done, and sending it again finishes the job" {
  with_server(() => {
    expect send("plc", "READING 1 flow 1 1\nPUMP 2 p1 1 on\nREADING 3 flow 2 1").ends_with("OK 3")
    reply = simulate(() => send("records", "DISCARD flow"))

    wait(10s)
    restart_with(flow_and_level())
    again = send("records", "DISCARD flow")
    expect again == "OK 0" or (again == "OK 2" and reply != "OK 2")
    expect fetch_ten() == ["BATCH 1 1", "PUMP p1 1 on"]
  })
}

test "readings can be discarded on a full disk" {
  with_server(() => {
    send_readings(1, "flow", [0, 9])
    set_free_bytes(0)
    expect send("records", "DISCARD flow\nSTATUS") == "OK 2\nOK 0 6"
  })
}

test "the server starts on a full disk, and hands out its open batch" {
  with_server(() => {
    expect send("plc", "PUMP 1 p1 1 on") == "OK 1"
    batch = send("records", "FETCH 10")
    set_disk_fault(:full)
    expect send("records", "FETCH 10") == batch

    send_sigterm()
    start([])
    sign_in_records("again")
    expect send("again", "FETCH 10") == batch
  })
}

// If this gets ERR down after a saved type has changed, see the next test.
test "after a stop or a kill with no free space on the disk, batches can be fetched and confirmed" {
  with_server(() => {
    pump = "p".repeat(64)
    expect send("plc", "PUMP 1 {pump} 1 on\nPUMP 2 {pump} 2 off") == "OK 1\nOK 2"
    if each(true, false) { send_sigterm() } else { scenarios.kill() }
    set_free_bytes(0)
    start([])
    sign_in_records("again")
    expect send("again", "FETCH 1\nCONFIRM 1") == "BATCH 1 1\nPUMP {pump} 1 on\nOK"
    expect send("again", "FETCH 1\nCONFIRM 2") == "BATCH 2 1\nPUMP {pump} 2 off\nOK"
  })
}

// The store has to copy its log as it starts, if that ends in some 20 bytes of each 512.
test "at a few lengths of the log, such a restart saves nothing until some space is freed" {
  var stuck = 0
  for padding in 0..504 by 16 {
    with_plant(rain_and_flow(8), () => {
      names = List.filled_by(8, i => "p".repeat(1 + (padding - 63 * i).clamp(0, 63)))
      _ = send_all("plc", List.filled_by(8, i => "PUMP {i + 1} {names[i]} 1 on"))
      scenarios.kill()
      set_free_bytes(0)
      start([])
      sign_in_records("full")
      if send("full", "FETCH 1") == "ERR down" {
        stuck += 1
        set_free_bytes(1 << 30)
        wait(1m)
      }

      sign_in_records("again")
      expect send("again", "FETCH 1\nCONFIRM 1\nSTATUS")
        == "BATCH 1 1\nPUMP {names[0]} 1 on\nOK\nOK 7 8"
    })
  }

  expect stuck <= 2
}

test "on a full disk, a batch that frees places in a thousand reserves can be confirmed" {
  names = List.filled_by(1_000, i => "{i}".pad_end(64, 'x'))
  with_plant(equal_sensors(1_001, names), () => {
    readings = List.filled_by(1_000, i => "READING {i + 1} {names[i]} 1 0")
    for group in readings.chunks(500) { _ = send_all("plc", group) }

    send_sigterm()
    set_free_bytes(0)
    start([])
    sign_in_records("again")
    expect send("again", "FETCH 1000").starts_with("BATCH 1 1000")
    expect send("again", "CONFIRM 1\nSTATUS") == "OK\nOK 0 1001"
  })
}

test "on a full disk, far more than 17 such batches can be confirmed" {
  set_time_limit(120s)
  (names, batches) = (List.filled_by(1_000, i => "{i}".pad_end(64, 'x')), 25)
  with_plant(equal_sensors(1_000 * batches + 1, names, reserve: batches), () => {
    readings = List.filled_by(1_000 * batches, i => "READING {i + 1} {names[i % 1_000]} {i} 0")
    for group in readings.chunks(500) { _ = send_all("plc", group) }

    wait(1m)
    set_free_bytes(0)
    for number in 1..=batches {
      expect send("records", "FETCH 1000").starts_with("BATCH {number} 1000")
      expect send("records", "CONFIRM {number}") == "OK"
    }

    expect send("records", "STATUS").starts_with("OK 0 ")
  })
}

test "after a power loss with no free space, nothing is saved until some is freed" {
  with_server(() => {
    expect send("plc", "PUMP 1 p1 1 on") == "OK 1"
    power_loss()
    set_free_bytes(0)
    start([])
    sign_in_records("full")
    expect send("full", "FETCH 1") == "ERR down"

    set_free_bytes(1 << 30)
    wait(1m)
    sign_in_records("freed")
    expect send("freed", "FETCH 1\nCONFIRM 1") == "BATCH 1 1\nPUMP p1 1 on\nOK"
  })
}

// ## A disk that's short

// Each producer sends events until it gets ERR down. Returns how many were accepted in all.
fn fill_disk(producers: [Text], name: Str, group_size: Size) -> Int {
  counts = tasks.map(producers, producer => {
    close(producer)
    reply = sign_in_producer(producer, producer)
    first = reply.trim_prefix("OK ").to_int() else panic("not OK")
    var next = first
    loop {
      events = List.filled_by(group_size, i => "PUMP {next + i} {name} {next + i} {name}")
      for line in send_until_closed(producer, events) {
        if line == "ERR down" { return next - first }
        expect line == "OK {next}"
        next += 1
      }
    }
  })

  counts.sum()
}

// Fetches and confirms all that's waiting, and returns how many entries that was.
fn collect_all(batch_size: Int) -> Int {
  close("records")
  sign_in_records("records")
  var count = 0
  loop {
    lines = send("records", "FETCH {batch_size}").lines()
    if lines == ["EMPTY"] { return count }
    header = lines[0].words().list()
    expect header[0] == "BATCH" and send("records", "CONFIRM {header[1]}") == "OK"
    count += lines.size - 1
  }
}

test "however producers fill the disk, and whatever restarts follow, all of it is delivered" {
  set_time_limit(120s)
  var source = Source(u64(each(0..6)))
  with_plant(rain_and_flow(1_000_000), () => {
    expect sign_in_producer("lab", "lab") == "OK 1"
    set_free_bytes(3_000_000 + source.below(1_000_000))
    for _ in 0..2 {
      name = "p".repeat(32 + source.below(33))
      accepted = fill_disk(["plc", "lab"], name, 50 + source.below(451))
      expect accepted > 1_000
      match source.below(3) {
        0 => power_loss()
        1 => scenarios.kill()
        else => send_sigterm()
      }

      start([])
      expect collect_all(100 + source.below(901)) == accepted
    }
  })
}

test "many producers whose turns come together don't each count on the same space" {
  set_time_limit(120s)
  with_plant(rain_and_flow(1_000_000), () => {
    producers = List.filled_by(60, i => "plc{i}")
    _ = restart_with_producers(producers.map(name => "{name}:{name}-0123456789abcdef").join(","))
    for producer in producers { expect sign_in_producer(producer, producer) == "OK 1" }

    set_free_bytes(2_500_000)
    set_disk_fault(:slow(5ms))
    accepted = fill_disk(producers, "p".repeat(64), 300)
    expect free_bytes() > 2_000_000
    expect accepted > 0 and collect_all(100) == accepted
  })
}

test "a disk that's short starts no thinning, and retries write nothing until there's space" {
  with_server(() => {
    send_readings(1, "flow", [1; 6])
    set_free_bytes(1_000_000)
    expect send("plc", "PUMP 7 p1 7 on") == "ERR down"
    wait(10s)
    changes = count_disk_changes()
    for retry in 0..3 {
      expect sign_in_producer("{retry}") == "OK 7"
        and send("{retry}", "PUMP 7 p1 7 on") == "ERR down"
    }

    expect count_disk_changes() == changes and send("records", "STATUS") == "OK 6 6"
    set_free_bytes(3_000_000)
    expect sign_in_producer("last") == "OK 7" and send("last", "PUMP 7 p1 7 on") == "OK 7"
  })
}

// ## Reloads
// These show that a reload changes nothing. test/reuse.py shows the memory that it gets back.

type FixedGauge { memory: Memory }

FixedGauge is Gauge {
  fn read(self) -> Memory { @memory }
}

fn main_with_fixed_memory() -> u8 {
  with Gauge = FixedGauge { memory: if settings.has("SHORT") { :short } else { :enough } } {
    main()
  }
}

const first_batch = "BATCH 1 1\nPUMP p1 1 on"

// Runs a server that's short of memory, with an open batch, and then this many of rain's readings
// between two of flow's.
fn with_short_memory(rain: Size, scenario: fn()) {
  scenarios.run(
    main_with_fixed_memory,
    settings: arguments,
    files: [("plant.json", rain_and_flow(10_000))],
    () => {
      expect sign_in_producer("plc") == "OK 1" and sign_in_producer("lab", "lab") == "OK 1"
      expect send("plc", "PUMP 1 p1 1 on\nREADING 2 flow 1 0") == "OK 1\nOK 2"
      readings = List.filled_by(rain, i => "READING {i + 1} rain {i} {i % 2 * 9}")
      expect send_all("lab", readings).last() == "OK {rain}"
      expect send("plc", "READING 3 flow 2 9") == "OK 3"

      start(["SHORT=1"])
      close("plc")
      expect sign_in_producer("plc") == "OK 4"
      sign_in_records("records")
      expect send("records", "FETCH 1") == first_batch
      scenario()
    },
  )
}

fn count_reloads(since: scenarios.Checkpoint) -> Int {
  since.log_lines().count(line => line.contains("being reloaded"))
}

test "a large discard sets off one reload, and the clients that call meanwhile are answered" {
  (rain, delay) = (each(999, 1_000), each(0ms, 25ms, 50ms, 75ms))
  with_short_memory(rain, () => {
    sign_in_records("other")
    set_disk_fault(:slow(20ms))
    since = checkpoint()
    _ = tasks.all(
      () => { expect send("records", "DISCARD rain") == "OK {rain}" },
      () => {
        _ = tasks.sleep(delay)
        for _ in 0..10 { expect send("other", "FETCH 5") == first_batch }
      },
      () => {
        for _ in 0..10 { expect send("plc", "PUMP 4 p1 2 off") == "ERR full" }
      },
    )

    wait(2m)
    expect send("plc", "PUMP 4 p1 2 off") == "ERR full" and send("records", "CONFIRM 1") == "OK"
    expect fetch_ten() == ["BATCH 2 2", "READING flow 1 0", "READING flow 2 9"]
    expect count_reloads(since) == rain / 1_000 and since.exit_codes().is_empty()
    send_sigterm()
    expect since.exit_codes() == [0]
  })
}

test "whatever fails during a reload, all that's waiting stays as it was" {
  set_time_limit(120s)
  with_short_memory(1_000, () => {
    reply = simulate(() => send("records", "DISCARD rain\nSTATUS"))

    wait(10s)
    restart_with(rain_and_flow(10_000))
    expect send("records", "DISCARD rain") == "OK 0" or not reply.starts_with("OK 1000")
    expect send("records", "FETCH 5\nCONFIRM 1") == "{first_batch}\nOK"
    expect fetch_ten() == ["BATCH 2 2", "READING flow 1 0", "READING flow 2 9"]
  })
}
