// What producers send, and how its numbers keep it in order.
import tasks
import server/scenarios { set_disk_fault, wait }
import ../plant_file { only_flow, rain_and_flow, without_rain }
import ./server { fetch_ten, send, send_readings, sign_in_producer, with_plant, with_server }

with scenarios

test "a message is accepted only in its turn, and each producer has its own numbers" {
  with_server(() => {
    expect send("plc", "PUMP 2 p1 2000 off") == "ERR expected 1"
    expect send("plc", "PUMP 1 p1 1000 on") == "OK 1"
    expect send("plc", "PUMP 1 p1 1000 on") == "ERR expected 2"
    expect sign_in_producer("lab", "lab") == "OK 1"
    expect send("lab", "VALVE 1 v1 500 open") == "OK 1"
    expect send("records", "FETCH 10") == "BATCH 1 2\nPUMP p1 1000 on\nVALVE v1 500 open"
  })
}

test "an event that's sent on two connections at once is kept once" {
  with_server(() => {
    expect sign_in_producer("retry") == "OK 1"
    replies = simulate(only: [], () => {
      tasks.map(["plc", "retry"], connection => send(connection, "PUMP 1 p1 1000 on"))
    })

    expect replies.sorted() == ["ERR expected 2", "OK 1"]
    expect send("records", "FETCH 10") == "BATCH 1 1\nPUMP p1 1000 on"
  })
}

test "an event that can't be saved isn't acknowledged" {
  with_server(() => {
    set_disk_fault(:full)
    expect send("plc", "VALVE 1 v1 1000 open") == "ERR down"
    expect sign_in_producer("again") == "OK 1"
  })
}

test "readings and events are delivered in the order of their arrival" {
  with_server(() => {
    expect send("plc", "READING 1 flow 1000 12.50\nPUMP 2 p1 900 on") == "OK 1\nOK 2"
    expect send("plc", "READING 3 ph 1000 7") == "ERR sensor"
    expect send("plc", "READING 3 level 1000 -0.000001\nREADING 4 flow 500 10") == "OK 3\nOK 4"
    expect send("records", "FETCH 10").lines() == [
      "BATCH 1 4",
      "READING flow 1000 12.5",
      "PUMP p1 900 on",
      "READING level 1000 -0.000001",
      "READING flow 500 10",
    ]
  })
}

test "a value may be spelled in several ways, and is delivered in the plainest" {
  with_plant(only_flow(6), () => {
    for i, value in ["+1", ".5", "1e3", "007", "-0", "2.5000000"] {
      expect send("plc", "READING {i + 1} flow {i + 1} {value}") == "OK {i + 1}"
    }

    expect fetch_ten() == [
      "BATCH 1 6",
      "READING flow 1 1",
      "READING flow 2 0.5",
      "READING flow 3 1000",
      "READING flow 4 7",
      "READING flow 5 0",
      "READING flow 6 2.5",
    ]
  })
}

// ## Setting a refused message aside

test "a refused reading can be set aside once the lines behind it have been answered" {
  with_plant(rain_and_flow(3, events: 2), () => {
    expect send("plc", "READING 1 rain 1 0\nREADING 2 rain 2 9\nPUMP 3 p1 2 on\nPUMP 4 p1 3 off")
      == "OK 1\nERR full\nERR expected 2\nERR expected 2"
    expect send("plc", "PUMP 2 p1 2 on\nPUMP 3 p1 3 off") == "OK 2\nOK 3"
    expect send("records", "FETCH 9\nCONFIRM 1")
      == "BATCH 1 3\nREADING rain 1 0\nPUMP p1 2 on\nPUMP p1 3 off\nOK"
    expect send("plc", "READING 4 rain 2 9") == "OK 4"
  })
}

// This is why README.md has a producer wait before it reuses a number from a lost connection.
test "a line on an earlier connection can take a refused number, until that connection is closed" {
  with_plant(rain_and_flow(3, events: 2), () => {
    send_readings(1, "rain", [0])
    expect sign_in_producer("retry") == "OK 2" and send("retry", "READING 2 rain 2 9") == "ERR full"
    expect send("records", "FETCH 1\nCONFIRM 1").ends_with("OK")

    has_waited = each(false, true)
    if has_waited { wait(15m) }
    expect send("plc", "READING 2 rain 2 9") == if has_waited { "" } else { "OK 2" }
    expect sign_in_producer("last") == if has_waited { "OK 2" } else { "OK 3" }
  })
}

test "a reading of a sensor that has left the file holds up an event, until that's renumbered" {
  with_plant(without_rain(6), () => {
    for _ in 0..2 {
      expect send("plc", "READING 1 rain 1 0\nPUMP 2 p1 2 on") == "ERR sensor\nERR expected 1"
    }

    expect send("plc", "PUMP 1 p1 2 on") == "OK 1"
    expect fetch_ten() == ["BATCH 1 1", "PUMP p1 2 on"]
  })
}
