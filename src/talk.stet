// Handles one connection, which signs in as a producer or as the records system. A change gets its
// reply only once it's safely on disk, and a read sees only what's on disk.
import error
import net
import server/auth_throttle
import server/config
import server/listener
import server/rules
import ./disk
import ./entries { Name }
import ./protocol { BadLine }
import ./seats { Seats }
import ./state { BatchNumber, BatchSize, database, Memory, Message, round_size }
import ./tokens { Tokens }

const max_line_size = 512
const max_messages_per_save = 500

// The memory that's kept free for a round of thinning or discarding, which copies the rows around
// those it edits.
const round_memory = 8 << 20

pub const options: listener.Options = listener.Options {
  idle_timeout: 10m,
  request_read_timeout: 30s,
  shutdown_timeout: 4s,
  files_per_connection: 0,
  memory_per_connection: 512 << 10,  // enough for the largest batch
}

data Denied {}

pub fn handle_connection(edit connection: listener.Connection, tokens: Tokens, folder: Path) {
  serve_client(edit connection, tokens, folder) catch e {
    match e {
      listener.EndReason(reason) => fail reason
      // The client may be speaking another protocol, so its later lines mustn't run as commands.
      BadLine(_) => connection.send("ERR bad\n")
      Denied(_) => connection.send("ERR denied\n")
      error.Error(failure) => {
        Log.line("can't save a change: {failure}")
        connection.send("ERR down\n")
      }
    }
  }
}

pub fn send_goodbye(socket: net.Conn, reason: listener.EndReason) {
  match reason {
    :full => _ = Net.write(socket, "ERR busy\n")
    :too_long => _ = Net.write(socket, "ERR bad\n")
    :draining | :idle | :stopped(_) | :closed | :aborted => {}
  }
}

fn serve_client(edit connection: listener.Connection, tokens: Tokens, folder: Path) {
  match protocol.parse_sign_in(next_line(edit connection)) {
    :producer(token) => {
      producer = token_owner(connection, token, tokens.producers)
      _seat = Seats.take_seat(producer) else fail listener.EndReason.full
      serve_producer(edit connection, producer, folder)
    }
    :records(token) => {
      _ = token_owner(connection, token, tokens.records)
      serve_records(edit connection)
    }
  }
}

fn next_line(edit connection: listener.Connection) -> List<u8> {
  connection.mark_idle()  // A shutdown doesn't wait for a connection that is between requests.
  connection.read_line(max_line_size)
}

fn token_owner(connection: listener.Connection, token: Str, tokens: config.Tokens) -> Text {
  match auth_throttle.verify_token_text(connection.socket, token, tokens) {
    :valid(name) => name
    :invalid | :try_later => fail Denied {}
  }
}

fn current_memory() -> Memory {
  if config.has_memory_for_growth(round_memory) { :enough } else { :short }
}

// ## Producers

fn serve_producer(edit connection: listener.Connection, producer: Str, folder: Path) {
  connection.send("OK {database.state().next_number(producer)}\n")
  loop {
    messages = next_messages(edit connection)
    answer_all(edit connection, producer, messages, folder)
  }
}

// Waits for a message, and returns it with those that have already arrived behind it, so that one
// sync of the disk serves them all. A bad line is left unread until those before it are answered.
fn next_messages(edit connection: listener.Connection) -> List<Message> {
  var messages: List<Message> = [protocol.parse_message(next_line(edit connection))]
  while messages.size < max_messages_per_save {
    size = connection.buffered().find('\n') else break
    if size > max_line_size { break }
    messages.push(protocol.parse_message(connection.buffered()[..size]) catch _ { break })
    connection.skip(size + 1)
  }

  messages
}

fn answer_all(
  edit connection: listener.Connection,
  producer: Str,
  messages: [Message],
  folder: Path,
) {
  var answered = 0
  loop {
    disk.ensure_space(folder)
    memory = current_memory()
    answers = database.change(
      rules.no_caller(),
      (state, _) => state.take_turn(producer, messages[answered..], memory),
    )
    for answer in answers { connection.send("{protocol.answer_line(answer)}\n") }
    answered += answers.size
    if answered == messages.size { return }

    // A turn has one round of thinning at most, so other clients are served between rounds.
    connection.flush()
  }
}

// ## The records system

fn serve_records(edit connection: listener.Connection) {
  connection.send("OK\n")
  loop {
    reply = match protocol.parse_request(next_line(edit connection)) {
      :fetch(max_size) => fetch(max_size)
      :confirm(number) => confirm(number)
      :discard(name) => discard(name)
      :status => status()
      :room => protocol.room_text(database.state().room())
    }

    connection.send("{reply}\n")
  }
}

// Fetching and confirming have to work on a full disk, since they're how it gets emptied.
fn fetch(max_size: BatchSize) -> Text {
  if database.state().open_batch() is some(open) { return protocol.batch_text(open) }

  batch = database.change(rules.no_caller(), (state, tx) => {
    tx.allow_when_full()
    state.hand_out(max_size)
  })

  protocol.batch_text(batch else return "EMPTY")
}

fn confirm(number: BatchNumber) -> Text {
  is_confirmed = database.change(rules.no_caller(), (state, tx) => {
    tx.allow_when_full()
    state.confirm(number)
  })

  if is_confirmed { "OK" } else { "ERR batch" }
}

// Each round is a change of its own, so other clients are served in between.
fn discard(name: Name) -> Text {
  var count = discard_round(name, is_first: true) else return "ERR sensor"
  var total = count
  while count > 0 {
    count = discard_round(name, is_first: false) else panic("only the first round refuses a name")
    total += count
  }

  "OK {total}"
}

fn discard_round(name: Name, is_first: Bool) -> Size? {
  max_count = round_size(current_memory())
  database.change(rules.no_caller(), (state, tx) => {
    tx.allow_when_full()
    if is_first { state.discard(name, max_count) } else { state.discard_more(name, max_count) }
  })
}

fn status() -> Text {
  state = database.state()
  "OK {state.waiting()} {state.capacity}"
}
