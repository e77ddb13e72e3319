// A test that calls `simulate` runs many times, with a different fault inside that call: a crash, a
// power loss, a full disk or a failed sync, at each write and sync in turn.
import server/scenarios { close, power_loss, set_disk_fault, start, wait, write_bytes }
import ../plant_file { flow_and_level }
import ./server { fetch_ten, restart_with, send, sign_in_producer, sign_in_records, with_server }

with scenarios

test "whatever fails while thinning, an acknowledged event is kept, and a retry adds it once" {
  with_server(() => {
    readings = List.filled_by(6, i => "READING {i + 1} flow {i} {i}")
    expect send("plc", readings.join("\n")).ends_with("OK 6")
    reply = simulate(() => send("plc", "PUMP 7 p1 6 on"))

    wait(10s)  // The next test covers a retry while the message is still being saved.
    next = sign_in_producer("retry")
    if next != "OK 8" {
      expect next == "OK 7" and reply != "OK 7"
      expect send("retry", "PUMP 7 p1 6 on") == "OK 7"
    }

    power_loss()
    start([])
    sign_in_records("again")
    expect send("again", "FETCH 10")
      == "BATCH 1 3\nREADING flow 0 0\nSTRETCH flow 0 0 5 5 4 0\nPUMP p1 6 on"
  })
}

test "a retry that overtakes the saving of its message is told that the number is used" {
  with_server(() => {
    set_disk_fault(:slow(2s))
    expect write_bytes("plc", "PUMP 1 p1 1 on\n", 100ms).bytes().is_empty()
    close("plc")

    expect sign_in_producer("retry") == "OK 1"
    expect send("retry", "PUMP 1 p1 1 on") == "ERR expected 2"
    set_disk_fault(:ok)
    expect send("records", "FETCH 10") == "BATCH 1 1\nPUMP p1 1 on"
  })
}

test "whatever fails, a batch that was received comes again unchanged" {
  with_server(() => {
    expect send("plc", "PUMP 1 p1 1 on") == "OK 1"
    reply = simulate(() => send("records", "FETCH 10"))

    expect sign_in_producer("later") == "OK 2"
    expect send("later", "PUMP 2 p1 2 off") == "OK 2"
    sign_in_records("again")
    if reply.starts_with("BATCH") { expect send("again", "FETCH 10") == reply }
  })
}

test "whatever fails, a confirmation removes its whole batch or none of it" {
  with_server(() => {
    expect send("plc", "PUMP 1 p1 1 on\nPUMP 2 p1 2 off\nPUMP 3 p1 3 on").ends_with("OK 3")
    batch = send("records", "FETCH 2")
    reply = simulate(() => send("records", "CONFIRM 1"))

    sign_in_records("again")
    next = send("again", "FETCH 10")
    expect next == "BATCH 2 1\nPUMP p1 3 on" or (next == batch and reply != "OK")
  })
}

test "whatever fails, an acknowledged discard stays done, and sending it again finishes the job" {
  with_server(() => {
    expect send("plc", "READING 1 flow 1 1\nPUMP 2 p1 1 on\nREADING 3 flow 2 1").ends_with("OK 3")
    reply = simulate(() => send("records", "DISCARD flow"))

    wait(10s)
    restart_with(flow_and_level())
    again = send("records", "DISCARD flow")
    expect again == "OK 0" or (again == "OK 2" and reply != "OK 2")
    expect fetch_ten() == ["BATCH 1 1", "PUMP p1 1 on"]
  })
}
