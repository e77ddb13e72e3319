// Holds the open store, and makes every read and change for the connections. A change gets its
// reply only once it's safely on disk, and a read sees only what's on disk.
import error
import tasks
import server/mailbox
import server/rules
import server/saved_state
import ./disk
import ./entries { Name }
import ./memory { Gauge, Reloads }
import ./plant { Plant }
import ./protocol { Reply }
import ./state { Answer, BatchNumber, BatchSize, database, Message, round_size }

pub type Call =
  | next_number(producer: Text)
  | turn(producer: Text, messages: List<Message>)
  | records(protocol.Request)

pub type Outcome = replies(List<Text>) | failed(error.Error)

pub shared port Calls = mailbox.Mailbox<Call, Outcome>

const on_stop = tasks.Notify.new()

// Returns the replies for the client. A turn has one for each message that it got to.
pub fn ask(take call: Call) -> List<Text> {
  match mailbox.call(Calls, call) {
    :replies(replies) => replies
    :failed(failure) => fail failure
  }
}

pub fn wait_until_open() { _ = ask(:records(:status)) }

pub fn stop() {
  Calls.close()
  on_stop.wake_all()
}

// Opens the store, and answers calls until `stop`. They wait in line during a reload.
pub fn run(folder: Path, description: Plant) {
  with Reloads = memory.Schedule() {
    keep_open(folder, description)
    while Reloads.is_due() {
      Log.line("memory is short, so the backlog is being reloaded to free some")
      keep_open(folder, none)
    }
  }
}

// Returns once it's stopped, or a reload is due. The plant's file is taken up only at startup.
fn keep_open(folder: Path, description: Plant?) {
  since = Clock.monotonic()
  with saved_state.Store = database.open_in(folder) {
    Reloads.note_load(since, Clock.monotonic())
    if description is some(plant) {
      configure(plant)
      Reloads.note_gaps(database.state().removed())  // Any of these may still be in the log.
    }

    database.upkeep().run(() => tasks.cancel_on_wake(on_stop, () => answer_calls(folder)))
    if Reloads.is_due() {
      // All that was acknowledged is on disk already, so the reload can go ahead.
      database.close() catch e { Log.line("can't close the store cleanly: {e}") }
    }
  }
}

// A store that's opened on a full disk may refuse every change, even an empty one. So this makes
// none unless the file has changed, and the server can still start and hand out its open batch.
fn configure(description: Plant) {
  if database.state().is_configured_as(description) { return }
  database.change(rules.no_caller(), (state, tx) => {
    tx.allow_when_full()
    state.configure(description)
  })
}

// Each call has a task of its own, so that changes share a sync and reads don't wait for one.
fn answer_calls(folder: Path) {
  tasks.workers(limits: tasks.request_limits, next_call, ((ticket, call)) => {
    Calls.reply(ticket, Outcome.replies(answer(call, folder).texts()) catch e { :failed(e) })
  })
}

fn next_call() -> tasks.Next<(mailbox.Ticket, Call)> {
  if Reloads.is_due() { return :done }
  :ok(tasks.cancel_on_wake(memory.on_reload_due, () => mailbox.receive(Calls)) else return :done)
}

fn answer(call: Call, folder: Path) -> Reply {
  match call {
    :next_number(producer) => :next_number(database.state().next_number(producer))
    :turn(producer, messages) => :answers(take_turn(producer, messages, folder))
    :records(:fetch(max_size)) => fetch(max_size)
    :records(:confirm(number)) => confirm(number)
    :records(:discard(name)) => discard(name, folder)
    :records(:status) => status()
    :records(:room) => :room(database.state().room())
  }
}

fn take_turn(producer: Str, messages: [Message], folder: Path) -> List<Answer> {
  disk.ensure_space(folder)
  supply = Gauge.read()
  (answers, thinned) = database.change(rules.no_caller(), (state, _) => {
    removed = state.removed()
    (state.take_turn(producer, messages, supply), state.removed() - removed)
  })

  Reloads.note_gaps(thinned)
  if supply is :short and answers.has(:full) { memory.request_reload(folder) }
  answers
}

// Fetching and confirming have to work on a full disk, since they're how it gets emptied.
fn fetch(max_size: BatchSize) -> Reply {
  if database.state().open_batch() is some(open) { return :batch(open) }

  batch = database.change(rules.no_caller(), (state, tx) => {
    tx.allow_when_full()
    state.hand_out(max_size)
  })

  :batch(batch else return :empty)
}

fn confirm(number: BatchNumber) -> Reply {
  is_confirmed = database.change(rules.no_caller(), (state, tx) => {
    tx.allow_when_full()
    state.confirm(number)
  })

  if is_confirmed { :ok } else { :unknown_batch }
}

// Each round is a change of its own, so other clients are served in between.
fn discard(name: Name, folder: Path) -> Reply {
  var count = discard_round(name, is_first: true) else return :unknown_sensor
  var total = count
  while count > 0 {
    Reloads.note_gaps(count)
    count = discard_round(name, is_first: false) else panic("only the first round refuses a name")
    total += count
  }

  if Gauge.read() is :short { memory.request_reload(folder) }
  :discarded(total)
}

fn discard_round(name: Name, is_first: Bool) -> Size? {
  max_count = round_size(Gauge.read())
  database.change(rules.no_caller(), (state, tx) => {
    tx.allow_when_full()
    if is_first { state.discard(name, max_count) } else { state.discard_more(name, max_count) }
  })
}

fn status() -> Reply {
  state = database.state()
  :status(state.waiting(), state.capacity)
}
