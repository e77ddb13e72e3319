// Handles one connection, which signs in as a producer or as the records system. A change gets its
// reply only once it's safely on disk, and a read sees only what's on disk.
import error
import net
import server/auth_throttle
import server/config
import server/listener
import server/rules
import ./protocol { BadLine }
import ./state { Answer, BatchNumber, BatchSize, database, Message }

const max_line_size = 512

pub const options: listener.Options = listener.Options {
  idle_timeout: 10m,
  request_read_timeout: 30s,
  shutdown_timeout: 4s,
  files_per_connection: 0,
}

pub data Tokens { producers: config.Tokens, records: config.Tokens }

data Denied {}

pub fn handle_connection(edit connection: listener.Connection, tokens: Tokens) {
  serve_client(edit connection, tokens) catch e {
    match e {
      listener.EndReason(reason) => fail reason
      // The client may be speaking another protocol, so its later lines mustn't run as commands.
      BadLine(_) => connection.send("ERR bad\n")
      Denied(_) => connection.send("ERR denied\n")
      error.Error(failure) => {
        Log.line("can't save a change: {failure}")
        connection.send("ERR down\n")
      }
    }
  }
}

pub fn send_goodbye(socket: net.Conn, reason: listener.EndReason) {
  match reason {
    :full => _ = Net.write(socket, "ERR busy\n")
    :too_long => _ = Net.write(socket, "ERR bad\n")
    :draining | :idle | :stopped(_) | :closed | :aborted => {}
  }
}

fn serve_client(edit connection: listener.Connection, tokens: Tokens) {
  match protocol.parse_sign_in(next_line(edit connection)) {
    :producer(token) => {
      producer = token_owner(connection, token, tokens.producers)
      serve_producer(edit connection, producer)
    }
    :records(token) => {
      _ = token_owner(connection, token, tokens.records)
      serve_records(edit connection)
    }
  }
}

fn next_line(edit connection: listener.Connection) -> List<u8> {
  connection.mark_idle()  // A shutdown doesn't wait for a connection that is between requests.
  connection.read_line(max_line_size)
}

fn token_owner(connection: listener.Connection, token: Str, tokens: config.Tokens) -> Text {
  match auth_throttle.verify_token_text(connection.socket, token, tokens) {
    :valid(name) => name
    :invalid | :try_later => fail Denied {}
  }
}

// ## Producers

fn serve_producer(edit connection: listener.Connection, producer: Str) {
  connection.send("OK {database.state().next_number(producer)}\n")
  loop {
    message = protocol.parse_message(next_line(edit connection))
    connection.send("{protocol.answer_line(offer(producer, message))}\n")
  }
}

// Each round of thinning is a change of its own, so other clients are served between them.
fn offer(producer: Str, message: Message) -> Answer {
  loop {
    answer = database.change(rules.no_caller(), (state, _) => state.offer(producer, message))
    if answer is some(found) { return found }
    database.change(rules.no_caller(), (state, _) => state.make_room())
  }
}

// ## The records system

fn serve_records(edit connection: listener.Connection) {
  connection.send("OK\n")
  loop {
    reply = match protocol.parse_request(next_line(edit connection)) {
      :fetch(max_size) => fetch(max_size)
      :confirm(number) => confirm(number)
      :status => status()
    }

    connection.send("{reply}\n")
  }
}

// Fetching and confirming have to work on a full disk, since they're how it gets emptied.
fn fetch(max_size: BatchSize) -> Text {
  batch = database.change(rules.no_caller(), (state, tx) => {
    tx.allow_when_full()
    state.hand_out(max_size)
  })

  protocol.batch_text(batch else return "EMPTY")
}

fn confirm(number: BatchNumber) -> Text {
  is_confirmed = database.change(rules.no_caller(), (state, tx) => {
    tx.allow_when_full()
    state.confirm(number)
  })

  if is_confirmed { "OK" } else { "ERR batch" }
}

fn status() -> Text {
  state = database.state()
  "OK {state.waiting()} {state.capacity}"
}
