// Holds the open store, and makes every read and change for the connections. A change gets its
// reply only once it's safely on disk, and a read sees only what's on disk.
import error
import tasks
import server/config
import server/mailbox
import server/rules
import server/saved_state
import ./disk
import ./entries { Name }
import ./plant { Plant }
import ./protocol
import ./state { Answer, BatchNumber, BatchSize, database, Memory, Message, round_size }

// The memory that's kept free for a round of thinning or discarding, which copies the rows around
// those it edits.
const round_memory = 8 << 20

pub type Call =
  | next_number(producer: Text)
  | turn(producer: Text, messages: List<Message>)
  | records(protocol.Request)

pub type Outcome = replies(List<Text>) | failed(error.Error)

pub shared port Calls = mailbox.Mailbox<Call, Outcome>

const on_stop = tasks.Notify.new()

// Returns the replies for the client. A turn has one for each message that it got to.
pub fn ask(take call: Call) -> List<Text> {
  match mailbox.call(Calls, call) {
    :replies(replies) => replies
    :failed(failure) => fail failure
  }
}

pub fn wait_until_open() { _ = ask(:records(:status)) }

pub fn stop() {
  Calls.close()
  on_stop.wake_all()
}

// Opens the store, and answers calls until `stop`.
pub fn run(folder: Path, description: Plant) {
  with saved_state.Store = database.open_in(folder) {
    configure(description)
    database.upkeep().run(() => tasks.cancel_on_wake(on_stop, () => answer_calls(folder)))
  }
}

// A store that's opened on a full disk may refuse every change, even an empty one. So this makes
// none unless the file has changed, and the server can still start and hand out its open batch.
fn configure(description: Plant) {
  if database.state().is_configured_as(description) { return }
  database.change(rules.no_caller(), (state, tx) => {
    tx.allow_when_full()
    state.configure(description)
  })
}

// Each call has a task of its own, so that changes share a sync and reads don't wait for one.
fn answer_calls(folder: Path) {
  tasks.workers(
    limits: tasks.request_limits,
    () => if mailbox.receive(Calls) is some(received) { :ok(received) } else { :done },
    ((ticket, call)) => {
      Calls.reply(ticket, Outcome.replies(answer(call, folder)) catch e { :failed(e) })
    },
  )
}

fn answer(call: Call, folder: Path) -> List<Text> {
  match call {
    :next_number(producer) => ["OK {database.state().next_number(producer)}"]
    :turn(producer, messages) => {
      disk.ensure_space(folder)
      take_turn(producer, messages).map(it => protocol.answer_line(it))
    }
    :records(:fetch(max_size)) => [fetch(max_size)]
    :records(:confirm(number)) => [confirm(number)]
    :records(:discard(name)) => [discard(name)]
    :records(:status) => [status()]
    :records(:room) => [protocol.room_text(database.state().room())]
  }
}

fn current_memory() -> Memory {
  if config.has_memory_for_growth(round_memory) { :enough } else { :short }
}

fn take_turn(producer: Str, messages: [Message]) -> List<Answer> {
  memory = current_memory()
  database.change(rules.no_caller(), (state, _) => state.take_turn(producer, messages, memory))
}

// Fetching and confirming have to work on a full disk, since they're how it gets emptied.
fn fetch(max_size: BatchSize) -> Text {
  if database.state().open_batch() is some(open) { return protocol.batch_text(open) }

  batch = database.change(rules.no_caller(), (state, tx) => {
    tx.allow_when_full()
    state.hand_out(max_size)
  })

  protocol.batch_text(batch else return "EMPTY")
}

fn confirm(number: BatchNumber) -> Text {
  is_confirmed = database.change(rules.no_caller(), (state, tx) => {
    tx.allow_when_full()
    state.confirm(number)
  })

  if is_confirmed { "OK" } else { "ERR batch" }
}

// Each round is a change of its own, so other clients are served in between.
fn discard(name: Name) -> Text {
  var count = discard_round(name, is_first: true) else return "ERR sensor"
  var total = count
  while count > 0 {
    count = discard_round(name, is_first: false) else panic("only the first round refuses a name")
    total += count
  }

  "OK {total}"
}

fn discard_round(name: Name, is_first: Bool) -> Size? {
  max_count = round_size(current_memory())
  database.change(rules.no_caller(), (state, tx) => {
    tx.allow_when_full()
    if is_first { state.discard(name, max_count) } else { state.discard_more(name, max_count) }
  })
}

fn status() -> Text {
  state = database.state()
  "OK {state.waiting()} {state.capacity}"
}
