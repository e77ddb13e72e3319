// Handles one connection. A change gets its reply only once it's safely on disk.
import net
import server/listener
import server/rules
import ./protocol
import ./state { BatchNumber, BatchSize, database }

const max_line_size = 512

pub const options: listener.Options = listener.Options {
  idle_timeout: 10m,
  request_read_timeout: 30s,
  shutdown_timeout: 4s,
  files_per_connection: 0,
}

pub fn handle_connection(edit connection: listener.Connection) {
  loop {
    connection.mark_idle()  // A shutdown doesn't wait for a connection that is between requests.
    line = connection.read_line(max_line_size)

    // A bad line closes the connection, since the client may be speaking some other protocol.
    request = protocol.parse_request(line) else return connection.send("ERR bad\n")
    reply = respond(request) catch e {
      Log.line("can't save a change: {e}")
      return connection.send("ERR down\n")
    }

    connection.send("{reply}\n")
  }
}

fn respond(request: protocol.Request) -> Text {
  match request {
    :event(event) => {
      database.change(rules.no_caller(), (state, _) => state.add_event(event))
      "OK"
    }
    :fetch(max_size) => fetch(max_size)
    :confirm(number) => confirm(number)
  }
}

// Fetching and confirming have to work on a full disk, since they're how it gets emptied.
fn fetch(max_size: BatchSize) -> Text {
  batch = database.change(rules.no_caller(), (state, tx) => {
    tx.allow_when_full()
    state.hand_out(max_size)
  })

  protocol.batch_text(batch else return "EMPTY")
}

fn confirm(number: BatchNumber) -> Text {
  is_confirmed = database.change(rules.no_caller(), (state, tx) => {
    tx.allow_when_full()
    state.confirm(number)
  })

  if is_confirmed { "OK" } else { "ERR batch" }
}

pub fn send_goodbye(socket: net.Conn, reason: listener.EndReason) {
  match reason {
    :full => _ = Net.write(socket, "ERR busy\n")
    :too_long => _ = Net.write(socket, "ERR bad\n")
    :draining | :idle | :stopped(_) | :closed | :aborted => {}
  }
}
