// What a connection may say, and how it ends. test/connections.py tests how many there may be.
import server/scenarios { checkpoint, send_sigterm, write_bytes }
import ../plant_file { only_flow }
import ./server { send, sign_in_producer, with_plant, with_server }

with scenarios

test "a bad line closes the connection, and the lines after it aren't run" {
  with_server(() => {
    bad_line = each("PUMP 2 p1", "x".repeat(513))
    reply = write_bytes("plc", "PUMP 1 p1 1000 on\n{bad_line}\nPUMP 2 p1 2000 off\n", 1s)
    expect reply.bytes() == "OK 1\nERR bad\n"
    expect reply.is_closed()
    expect sign_in_producer("again") == "OK 2"
  })
}

test "a line may have 512 bytes before its line feed, and no more" {
  with_plant(only_flow(6), () => {
    expect send("plc", "PUMP 1 p1 1 on".pad_end(512)) == "OK 1"
    expect send("plc", "PUMP 2 p1 2 off".pad_end(513)) == "ERR bad"
    expect sign_in_producer("again") == "OK 2"
  })
}

test "a token lets a client do only its own job" {
  with_server(() => {
    expect send("a", "FETCH 1") == "ERR bad"
    expect send("b", "RECORDS plc-0123456789abcdef\nFETCH 1") == "ERR denied"
    expect send("c", "PRODUCER records-0123456789abcdef\nPUMP 1 p1 1000 on") == "ERR denied"
    expect send("plc", "CONFIRM 1") == "ERR bad"
    expect send("records", "PUMP 1 p1 1000 on") == "ERR bad"
    expect sign_in_producer("lab", "lab") == "OK 1" and send("lab", "ROOM") == "ERR bad"
  })
}

test "a shutdown doesn't wait for an idle client" {
  with_server(() => {
    expect send("plc", "PUMP 1 p1 1000 on") == "OK 1"
    since = checkpoint()
    send_sigterm()
    expect since.exit_codes() == [0]
    expect checkpoint().at - since.at < 1000
  })
}
