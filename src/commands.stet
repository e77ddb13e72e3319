// Carries out what the clients ask, on the open store. A change gets its reply only once it's
// safely on disk, and a read sees only what's on disk.
import server/rules
import ./disk
import ./entries { Name }
import ./memory { Gauge, Reloads }
import ./plant { Plant }
import ./protocol { Reply }
import ./state { Answer, BatchNumber, BatchSize, database, Message, round_size, State }

pub type Command =
  | ping  // It does nothing, so its reply shows only that the store is open.
  | next_number(producer: Text)
  | turn(producer: Text, messages: List<Message>)
  | records(protocol.Request)

pub fn carry_out(command: Command, folder: Path) -> Reply {
  match command {
    :ping => :ok
    :next_number(producer) => :next_number(database.state().next_number(producer))
    :turn(producer, messages) => :answers(take_turn(producer, messages, folder))
    :records(:fetch(max_size)) => fetch(max_size)
    :records(:confirm(number)) => confirm(number)
    :records(:discard(name)) => discard(name, folder)
    :records(:status) => status()
    :records(:room) => :room(database.state().room())
  }
}

fn take_turn(producer: Str, messages: [Message], folder: Path) -> List<Answer> {
  disk.ensure_space(folder)
  supply = Gauge.read()
  (answers, thinned) = database.change(rules.no_caller(), (state, _) => {
    removed = state.removed()
    (state.take_turn(producer, messages, supply), state.removed() - removed)
  })

  Reloads.note_gaps(thinned)
  if supply is :short and answers.has(:full) { memory.request_reload(folder) }
  answers
}

// Every change but a producer's turn has to be allowed on a full disk, or while memory is short.
// They're how the server starts, and how its backlog gets emptied.
fn change_even_if_full<R: Copy + Owned>(make_change: pure fn(edit State) -> R) -> R {
  database.change(rules.no_caller(), (state, tx) => {
    tx.allow_when_full()
    make_change(edit state)
  })
}

fn fetch(max_size: BatchSize) -> Reply {
  if database.state().open_batch() is some(open) { return :batch(open) }

  batch = change_even_if_full(state => state.hand_out(max_size))
  :batch(batch else return :empty)
}

fn confirm(number: BatchNumber) -> Reply {
  is_confirmed = change_even_if_full(state => state.confirm(number))
  if is_confirmed { :ok } else { :unknown_batch }
}

// Each round is a change of its own, so other clients are served in between.
fn discard(name: Name, folder: Path) -> Reply {
  var count = discard_round(name, is_first: true) else return :unknown_sensor
  var total = count
  while count > 0 {
    Reloads.note_gaps(count)
    count = discard_round(name, is_first: false) else panic("only the first round refuses a name")
    total += count
  }

  if Gauge.read() is :short { memory.request_reload(folder) }
  :discarded(total)
}

fn discard_round(name: Name, is_first: Bool) -> Size? {
  max_count = round_size(Gauge.read())
  change_even_if_full(state => {
    if is_first { state.discard(name, max_count) } else { state.discard_more(name, max_count) }
  })
}

fn status() -> Reply {
  state = database.state()
  :status(state.waiting(), state.capacity)
}

// A store that's opened on a full disk may refuse every change, even an empty one. So this makes
// none unless the file has changed, and the server can still start and hand out its open batch.
pub fn configure(description: Plant) {
  if database.state().is_configured_as(description) { return }
  change_even_if_full(state => state.configure(description))
}
