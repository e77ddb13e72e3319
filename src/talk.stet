// Handles one connection. A change gets its reply only once it's safely on disk.
import net
import server/listener
import server/rules
import ./protocol
import ./state { database }

const max_line_size = 512

pub const options: listener.Options = listener.Options {
  idle_timeout: 10m,
  request_read_timeout: 30s,
  shutdown_timeout: 4s,
  files_per_connection: 0,
}

pub fn handle_connection(edit connection: listener.Connection) {
  loop {
    connection.mark_idle()  // A shutdown doesn't wait for a connection that is between requests.
    line = connection.read_line(max_line_size)

    // A bad line closes the connection, since the client may be speaking some other protocol.
    event = protocol.parse_event(line) else return connection.send("ERR bad\n")
    database.change(rules.no_caller(), (state, _) => state.add_event(event)) catch e {
      Log.line("can't save a change: {e}")
      return connection.send("ERR down\n")
    }

    connection.send("OK\n")
  }
}

pub fn send_goodbye(socket: net.Conn, reason: listener.EndReason) {
  match reason {
    :full => _ = Net.write(socket, "ERR busy\n")
    :too_long => _ = Net.write(socket, "ERR bad\n")
    :draining | :idle | :stopped(_) | :closed | :aborted => {}
  }
}
