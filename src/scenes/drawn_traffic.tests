// Judges the whole server by its replies to drawn traffic. delivery.tests judges each change of the
// state.
import tasks
import server/scenarios { close, set_disk_fault, write_bytes }
import ../traffic { first_setup, Owed, Point, Producer, Sent, Source }
import ./server { restart_with, send, send_all, sign_in_producer, with_plant }

with scenarios

fn note_replies(edit owed: Owed, producer: Producer, group: [Sent], replies: [Text]) {
  for i, sent in group { owed.note_reply(producer, sent, replies[i]) }
}

// Confirms what a FETCH returned, and judges its lines.
fn confirm_batch(edit owed: Owed, batch: Str) {
  if batch == "EMPTY" { return }
  lines = batch.lines()
  header = lines[0].words().list()
  expect header[0] == "BATCH" and header[2] == "{lines.size - 1}"
  expect send("records", "CONFIRM {header[1]}") == "OK"
  for line in lines[1..] { _ = owed.receive(line) }
}

fn receive_the_rest(edit owed: Owed) {
  loop {
    batch = send("records", "FETCH 1000")
    if batch == "EMPTY" { break }
    confirm_batch(edit owed, batch)
  }

  expect owed.is_empty()
}

// The plant's file may have been edited, but each producer has to find its number as it left it.
fn restart_and_check_numbers(owed: Owed) {
  restart_with(owed.setup.file())
  for producer in Producer.all {
    close(producer.name)
    expect sign_in_producer(producer.name, producer.name) == "OK {owed.next_number(producer)}"
  }
}

test "two producers and the records system at once lose nothing, through restarts" (seed: u64) {
  run_clients_at_once(Source(seed))
}

test "with reserves too, they lose nothing" (seed: u64) {
  run_clients_at_once(Source(seed, has_reserves: true))
}

fn run_clients_at_once(take source: Source) {
  var owed = Owed(source.reserved(first_setup(20)))
  with_plant(owed.setup.file(), () => {
    expect sign_in_producer("lab", "lab") == "OK 1"
    var open_batch = "EMPTY"
    for _ in 0..8 {
      // Each sensor, and the events, come from one producer, so that their order is known.
      plc = source.messages(owed.next_number(:plc), 1 + source.below(30), [:flow, :outflow])
      lab = source.messages(
        owed.next_number(:lab),
        1 + source.below(30),
        [:rain, :level],
        has_events: false,
      )
      size = 1 + source.below(10)
      (plc_replies, lab_replies, batch) = simulate(
        only: [],
        () => tasks.all(
          () => send_all("plc", plc.map(sent => sent.line())),
          () => send_all("lab", lab.map(sent => sent.line())),
          () => send("records", "FETCH {size}"),
        ),
      )

      note_replies(edit owed, :plc, plc, plc_replies)
      note_replies(edit owed, :lab, lab, lab_replies)
      expect open_batch == "EMPTY" or batch == open_batch
      open_batch = batch
      if source.below(2) == 0 { confirm_batch(edit owed, replace(edit open_batch, "EMPTY")) }
      if source.below(3) == 0 {
        owed.note_setup(source.edited(owed.setup))
        restart_and_check_numbers(owed)
      }
    }

    receive_the_rest(edit owed)
  })
}

test "a fetch and a power loss between two rounds of thinning lose nothing" {
  set_time_limit(120s)
  capacity = 9_000
  var owed = Owed(first_setup(capacity))
  with_plant(owed.setup.file(), () => {
    expect sign_in_producer("lab", "lab") == "OK 1"

    // Only one reading in eight can be removed, so freeing a tenth takes more than one round.
    readings = List.filled_by(capacity + 1, time => {
      value = if time % 2 == 0 or time % 8 == 7 { 0 } else { 9_000_000 }
      Sent { number: time + 1, item: :reading(:flow, Point { time, value }) }
    })

    for group in readings[..capacity].chunks(500) {
      note_replies(edit owed, :plc, group, send_all("plc", group.map(sent => sent.line())))
    }

    // The fetch arrives while the first round is being saved.
    set_disk_fault(:slow(2s))
    last = readings[capacity]
    expect write_bytes("plc", "{last.line()}\n", 1s).bytes().is_empty()
    batch = send("records", "FETCH 1000")
    restart_and_check_numbers(owed)

    waiting = send("records", "STATUS").words().list()[1].to_int() else panic("not a number")
    expect capacity * 9 / 10 < waiting < capacity
    owed.note_reply(:plc, last, send("plc", last.line()))
    expect owed.next_number(:plc) == capacity + 2
    expect send("records", "STATUS") != "OK {waiting + 1} {capacity}"
    expect batch.contains("STRETCH") and send("records", "FETCH 1") == batch
    receive_the_rest(edit owed)
  })
}
