// A full backlog, which is thinned or refuses a message.
import tasks
import server/scenarios
import ../plant_file { only_flow }
import ./server { fetch_ten, send, send_events, sign_in_producer, with_plant, with_server }

with scenarios

test "a full backlog refuses an event, and no later one overtakes it" {
  with_server(() => {
    send_events(1, 6)
    expect send("plc", "PUMP 7 p1 7 off") == "ERR full"
    expect send("records", "STATUS") == "OK 6 6"
    expect send("records", "FETCH 2").starts_with("BATCH 1 2")
    expect send("plc", "PUMP 7 p1 7 off") == "ERR full"

    expect send("records", "CONFIRM 1\nSTATUS") == "OK\nOK 4 6"
    expect send("plc", "PUMP 8 p1 8 on") == "ERR expected 7"
    expect send("plc", "PUMP 7 p1 7 off") == "OK 7"
  })
}

test "when two producers want the last place, only one gets it" {
  with_server(() => {
    send_events(1, 5)
    expect sign_in_producer("lab", "lab") == "OK 1"
    replies = simulate(only: [], () => {
      tasks.all(() => send("plc", "PUMP 6 p1 6 off"), () => send("lab", "VALVE 1 v1 6 open"))
    })

    expect replies is ("OK 6", "ERR full") | ("ERR full", "OK 1")
  })
}

test "a full backlog is thinned, and the stretch states its error" {
  with_server(() => {
    for n, value in ["10", "11", "12.25", "13", "20", "20"] {
      expect send("plc", "READING {n + 1} flow {n * 1000} {value}") == "OK {n + 1}"
    }

    expect send("plc", "PUMP 7 p1 5500 on") == "OK 7"
    expect send("records", "FETCH 10").lines() == [
      "BATCH 1 5",
      "READING flow 0 10",
      "STRETCH flow 0 10 3000 13 2 0.25",
      "READING flow 4000 20",
      "READING flow 5000 20",
      "PUMP p1 5500 on",
    ]
  })
}

test "a run of readings doesn't go when no single one can" {
  with_plant(only_flow(4), () => {
    for i, value in ["0", "0.4", "-0.4", "0"] {
      expect send("plc", "READING {i + 1} flow {i + 1} {value}") == "OK {i + 1}"
    }

    expect send("plc", "READING 5 flow 5 0") == "ERR full"
  })
}

test "a clock that goes back starts a new curve, which is thinned by itself" {
  with_plant(only_flow(6), () => {
    readings = ["1000 0", "2000 50", "3000 0", "0 0", "4000 0", "5000 0", "6000 0"]
    for i, reading in readings {
      expect send("plc", "READING {i + 1} flow {reading}") == "OK {i + 1}"
    }

    expect fetch_ten() == [
      "BATCH 1 6",
      "READING flow 1000 0",
      "READING flow 2000 50",
      "READING flow 3000 0",
      "READING flow 0 0",
      "STRETCH flow 0 0 5000 0 1 0",
      "READING flow 6000 0",
    ]
  })
}

test "a batch isn't thinned once it's handed out, but what follows it is" {
  with_server(() => {
    for n in 1..=4 { expect send("plc", "READING {n} flow {n} 1") == "OK {n}" }

    batch = send("records", "FETCH 3")
    expect batch == "BATCH 1 3\nREADING flow 1 1\nREADING flow 2 1\nREADING flow 3 1"
    for n in 5..=11 { expect send("plc", "READING {n} flow {n} 1") == "OK {n}" }

    expect send("records", "FETCH 10") == batch
    expect send("records", "CONFIRM 1\nFETCH 10")
      == "OK\nBATCH 2 2\nSTRETCH flow 3 1 10 1 6 0\nREADING flow 11 1"
  })
}

test "messages that are sent without waiting are answered in order, through thinning and refusal" {
  with_server(() => {
    readings = List.filled_by(600, i => "READING {i + 1} flow {i} 1")
    events = List.filled_by(6, i => "PUMP {i + 601} p1 {i} on")
    accepted = List.filled_by(604, i => "OK {i + 1}")
    expect send("plc", (readings + events).join("\r\n"))
      == "{accepted.join("\n")}\nERR full\nERR expected 605"
    expect send("records", "FETCH 2") == "BATCH 1 2\nREADING flow 0 1\nSTRETCH flow 0 1 599 1 598 0"
  })
}

test "a fetch that races with thinning gets a batch that then stays as it is" {
  with_server(() => {
    for n in 1..=6 { expect send("plc", "READING {n} flow {n} 1") == "OK {n}" }

    (batch, answer) = simulate(only: [], () => {
      tasks.all(() => send("records", "FETCH 3"), () => send("plc", "READING 7 flow 7 1"))
    })

    expect answer == "OK 7"
    expect send("records", "FETCH 10") == batch
  })
}
