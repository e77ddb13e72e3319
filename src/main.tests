// These tests run the real main on a simulated network, disk and clock.
import server/scenarios { checkpoint, power_loss, send_sigterm, set_disk_fault, start, write_bytes }

with scenarios

fn with_server(scenario: fn()) {
  scenarios.run(main, settings: ["--listen", "127.0.0.1:8090", "--data", "data"], scenario)
}

// Sends lines on the named connection, which stays open. Returns the reply, which is empty if there
// wasn't one.
fn send(connection: Str, lines: Str) -> Text {
  write_bytes(connection, "{lines}\n", 10s).bytes().utf8_lossy().trim_end()
}

test "a bad line closes the connection, and the lines after it aren't run" {
  with_server(() => {
    reply = write_bytes("plc", "PUMP p1 1000 on\nPUMP p1\nPUMP p1 2000 off\n", 1s)
    expect reply.bytes() == "OK\nERR bad\n"
    expect reply.is_closed()
  })
}

test "an event that can't be saved isn't acknowledged" {
  with_server(() => {
    set_disk_fault(:full)
    expect send("plc", "VALVE v1 1000 open") == "ERR down"
  })
}

test "a shutdown doesn't wait for an idle client" {
  with_server(() => {
    expect send("plc", "PUMP p1 1000 on") == "OK"
    since = checkpoint()
    send_sigterm()
    expect since.exit_codes() == [0]
    expect checkpoint().at - since.at < 1000
  })
}

test "events are handed out oldest first, and a batch is repeated until it's confirmed" {
  with_server(() => {
    expect send("records", "FETCH 10") == "EMPTY"
    expect send("plc", "PUMP p1 2000 on\nVALVE v1 1000 open") == "OK\nOK"
    batch = "BATCH 1 2\nPUMP p1 2000 on\nVALVE v1 1000 open"
    expect send("records", "FETCH 10") == batch

    expect send("plc", "PUMP p1 3000 off") == "OK"
    expect send("records", "FETCH 10") == batch
    expect send("records", "FETCH 1") == batch
    power_loss()
    start([])
    expect send("again", "FETCH 10") == batch

    expect send("again", "CONFIRM 1") == "OK"
    expect send("again", "FETCH 10") == "BATCH 2 1\nPUMP p1 3000 off"
  })
}

test "a confirmation removes only the batch that it names" {
  with_server(() => {
    expect send("plc", "PUMP p1 1000 on\nPUMP p1 2000 off") == "OK\nOK"
    expect send("records", "CONFIRM 1") == "ERR batch"
    expect send("records", "FETCH 1") == "BATCH 1 1\nPUMP p1 1000 on"
    expect send("records", "CONFIRM 2") == "ERR batch"
    expect send("records", "CONFIRM 1") == "OK"
    expect send("records", "FETCH 1") == "BATCH 2 1\nPUMP p1 2000 off"
    expect send("records", "CONFIRM 1") == "OK"
    expect send("records", "FETCH 1") == "BATCH 2 1\nPUMP p1 2000 off"
  })
}
