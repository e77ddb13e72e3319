// Handles one connection, which signs in as a producer or as the records system.
import error
import net
import server/auth_throttle
import server/config
import server/listener
import ./keeper
import ./protocol { BadLine, Goodbye, Reply }
import ./seats { Seats }
import ./state { Message }
import ./tokens { Tokens }

const max_line_size = 512
const max_messages_per_save = 500

pub const options: listener.Options = listener.Options {
  idle_timeout: 10m,
  request_read_timeout: 30s,
  shutdown_timeout: 4s,
  files_per_connection: 0,
  memory_per_connection: 512 << 10,  // enough for the largest batch
}

data Denied {}

pub fn handle_connection(edit connection: listener.Connection, tokens: Tokens) {
  serve_client(edit connection, tokens) catch e {
    match e {
      listener.EndReason(reason) => fail reason
      // The client may be speaking another protocol, so its later lines mustn't run as commands.
      BadLine(_) => connection.send(Goodbye.bad.line)
      Denied(_) => connection.send(Goodbye.denied.line)
      error.Error(failure) => {
        Log.line("can't save a change: {failure}")
        connection.send(Goodbye.down.line)
      }
    }
  }
}

pub fn send_goodbye(socket: net.Conn, reason: listener.EndReason) {
  match reason {
    :full => _ = Net.write(socket, Goodbye.busy.line)
    :too_long => _ = Net.write(socket, Goodbye.bad.line)
    :draining | :idle | :stopped(_) | :closed | :aborted => {}
  }
}

fn serve_client(edit connection: listener.Connection, tokens: Tokens) {
  match protocol.parse_sign_in(next_line(edit connection)) {
    :producer(token) => {
      producer = token_owner(connection, token, tokens.producers)
      _seat = Seats.take_seat(producer) else fail listener.EndReason.full
      serve_producer(edit connection, producer)
    }
    :records(token) => {
      _ = token_owner(connection, token, tokens.records)
      serve_records(edit connection)
    }
  }
}

fn next_line(edit connection: listener.Connection) -> List<u8> {
  connection.mark_idle()  // A shutdown doesn't wait for a connection that is between requests.
  connection.read_line(max_line_size)
}

fn send_lines(edit connection: listener.Connection, lines: [Text]) {
  for line in lines { connection.send("{line}\n") }
}

fn token_owner(connection: listener.Connection, token: Str, tokens: config.Tokens) -> Text {
  match auth_throttle.verify_token_text(connection.socket, token, tokens) {
    :valid(name) => name
    :invalid | :try_later => fail Denied {}
  }
}

// ## Producers

fn serve_producer(edit connection: listener.Connection, producer: Str) {
  send_lines(edit connection, keeper.ask(:next_number(producer)))
  loop {
    messages = next_messages(edit connection)
    answer_all(edit connection, producer, messages)
  }
}

// Waits for a message, and returns it with those that have already arrived behind it, so that one
// sync of the disk serves them all. A bad line is left unread until those before it are answered.
fn next_messages(edit connection: listener.Connection) -> List<Message> {
  var messages: List<Message> = [protocol.parse_message(next_line(edit connection))]
  while messages.size < max_messages_per_save {
    size = connection.buffered().find('\n') else break
    if size > max_line_size { break }
    messages.push(protocol.parse_message(connection.buffered()[..size]) catch _ { break })
    connection.skip(size + 1)
  }

  messages
}

fn answer_all(edit connection: listener.Connection, producer: Str, messages: [Message]) {
  var answered = 0
  loop {
    answers = keeper.ask(:turn(producer, copy messages[answered..]))
    send_lines(edit connection, answers)
    answered += answers.size
    if answered == messages.size { return }

    // A turn has one round of thinning at most, so other clients are served between rounds.
    connection.flush()
  }
}

// ## The records system

fn serve_records(edit connection: listener.Connection) {
  send_lines(edit connection, Reply.ok.texts())
  loop {
    request = protocol.parse_request(next_line(edit connection))
    send_lines(edit connection, keeper.ask(:records(request)))
  }
}
