// Fetching and confirming.
import server/scenarios { power_loss, start }
import ./server { send, sign_in_records, with_server }

with scenarios

test "events are handed out oldest first, and a batch is repeated until it's confirmed" {
  with_server(() => {
    expect send("records", "FETCH 10") == "EMPTY"
    expect send("plc", "PUMP 1 p1 2000 on\nVALVE 2 v1 1000 open") == "OK 1\nOK 2"
    batch = "BATCH 1 2\nPUMP p1 2000 on\nVALVE v1 1000 open"
    expect send("records", "FETCH 10") == batch

    expect send("plc", "PUMP 3 p1 3000 off") == "OK 3"
    expect send("records", "FETCH 10") == batch
    expect send("records", "FETCH 1") == batch
    power_loss()
    start([])
    sign_in_records("again")
    expect send("again", "FETCH 10") == batch

    expect send("again", "CONFIRM 1") == "OK"
    expect send("again", "FETCH 10") == "BATCH 2 1\nPUMP p1 3000 off"
  })
}

test "a confirmation removes only the batch that it names" {
  with_server(() => {
    expect send("plc", "PUMP 1 p1 1000 on\nPUMP 2 p1 2000 off") == "OK 1\nOK 2"
    expect send("records", "CONFIRM 1") == "ERR batch"
    expect send("records", "FETCH 1") == "BATCH 1 1\nPUMP p1 1000 on"
    expect send("records", "CONFIRM 2") == "ERR batch"
    expect send("records", "CONFIRM 1") == "OK"
    expect send("records", "FETCH 1") == "BATCH 2 1\nPUMP p1 2000 off"
    expect send("records", "CONFIRM 1") == "OK"
    expect send("records", "FETCH 1") == "BATCH 2 1\nPUMP p1 2000 off"
  })
}
