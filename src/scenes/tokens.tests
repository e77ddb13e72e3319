// The lists of tokens, and whose message numbers each token uses.
import server/scenarios { checkpoint, send_sigterm, start }
import ../plant_file { only_flow }
import ../traffic { Source }
import ./server {
  count_disk_changes, restart_with_producers, send, send_events, sign_in_producer, sign_in_records,
  with_plant, with_server,
}

with scenarios

test "the server refuses to start if two producer tokens have the same name" {
  with_server(() => {
    send_events(1, 1)
    send_sigterm()
    changes = count_disk_changes()
    since = checkpoint()
    list = each("plc:secret-a,plc:secret-b", "plc:secret-a,rtu:secret-b,plc:secret-c")
    start(["PRODUCER_TOKENS={list}"])
    expect since.exit_codes() == [2] and since.was_logged("plc") and not since.was_logged("rtu")
    expect not since.was_logged("secret") and since.output().is_empty()
    expect count_disk_changes() == changes
  })
}

test "producers whose names differ only in case have their own numbers" {
  with_server(() => {
    _ = restart_with_producers("plc:A,PLC:B")
    expect send("a", "PRODUCER A") == "OK 1" and send("b", "PRODUCER B") == "OK 1"
    expect send("a", "READING 1 flow 1 5") == "OK 1" and send("b", "PUMP 1 p1 2 on") == "OK 1"
    sign_in_records("again")
    expect send("again", "FETCH 10") == "BATCH 1 2\nREADING flow 1 5\nPUMP p1 2 on"
  })
}

test "a replaced token carries on with its name's numbers, and a renamed producer starts at 1" {
  with_server(() => {
    send_events(1, 2)
    _ = restart_with_producers("plc:B")
    expect send("replaced", "PRODUCER B") == "OK 3"
    _ = restart_with_producers("new:plc-0123456789abcdef")
    expect sign_in_producer("renamed") == "OK 1"
  })
}

// The list may be pairs or a JSON object, where a name can be spelled in more than one way.
test "whatever the list, each token's event is delivered, or the server doesn't start" (seed: u64) {
  var source = Source(seed)
  pool: List<Text> = ["plc", "PLC", "plc2", "p l c", "rtu", "é"]
  names = List.filled_by(1 + source.below(4), _ => pool[source.below(pool.size)])
  is_json = source.below(2) == 0
  tail = if is_json { ",rtu:x" } else { ":rtu" }
  tokens = List.filled_by(names.size, i => "secret-{i}{tail.repeat(source.below(2))}")
  items = List.filled_by(names.size, i => {
    if not is_json { return "{names[i]}:{tokens[i]}" }
    "\"{tokens[i]}\": \"{names[i].replace("c", if source.below(2) == 0 { "c" } else { `\u0063` })}\""
  })

  with_server(() => {
    list = items.join(",")
    since = restart_with_producers(if is_json { " \{{list}}" } else { list })
    expect not since.was_logged("secret")
    if since.exit_codes() == [2] {
      expect names.any(name => names.count(other => other == name) > 1 and since.was_logged(name))
      return
    }

    for i, token in tokens {
      expect send("{i}", "PRODUCER {token}\nPUMP 1 p{i} 1 on") == "OK 1\nOK 1"
    }

    sign_in_records("again")
    events = List.filled_by(tokens.size, i => "\nPUMP p{i} 1 on")
    expect send("again", "FETCH 10") == "BATCH 1 {tokens.size}{events.join("")}"
  })
}

test "records tokens may share a name" {
  with_server(() => {
    send_sigterm()
    start(["RECORDS_TOKENS=records:A,records:B"])
    expect send("a", "RECORDS A") == "OK" and send("b", "RECORDS B") == "OK"
  })
}

test "all records tokens share one backlog, so what one confirms, another never gets" {
  with_plant(only_flow(6), () => {
    start(["RECORDS_TOKENS=main:A,trial:B"])
    expect sign_in_producer("again") == "OK 1" and send("again", "PUMP 1 p1 1 on") == "OK 1"
    expect send("a", "RECORDS A") == "OK" and send("b", "RECORDS B") == "OK"
    for connection in ["a", "b"] {
      expect send(connection, "FETCH 10") == "BATCH 1 1\nPUMP p1 1 on"
    }

    expect send("b", "CONFIRM 1") == "OK" and send("a", "FETCH 10") == "EMPTY"
  })
}

test "a token may be in both lists, and each connection has just the job that it signed in for" {
  with_plant(only_flow(6), () => {
    start(["PRODUCER_TOKENS=plc:A", "RECORDS_TOKENS=records:A"])
    expect send("first", "PRODUCER A") == "OK 1" and send("second", "RECORDS A") == "OK"
    expect send("second", "STATUS") == "OK 0 6" and send("first", "STATUS") == "ERR bad"
  })
}
