// Opens the store, and closes and opens it again for a reload. The connections send their commands
// here, so that they stay up meanwhile.
import error
import tasks
import server/mailbox
import server/saved_state
import ./commands { Command }
import ./memory { Reloads }
import ./plant { Plant }
import ./state { database }

pub type Outcome = replies(List<Text>) | failed(error.Error)

pub shared port Calls = mailbox.Mailbox<Command, Outcome>

const on_stop = tasks.Notify.new()

// Returns the replies for the client. A turn has one for each message that it got to.
pub fn ask(take command: Command) -> List<Text> {
  match mailbox.call(Calls, command) {
    :replies(replies) => replies
    :failed(failure) => fail failure
  }
}

// The server listens only after this, so that nobody connects if the store can't be opened.
pub fn wait_until_open() { _ = ask(:ping) }

pub fn stop() {
  Calls.close()
  on_stop.wake_all()
}

// Opens the store, and answers calls until `stop`. They wait in line during a reload.
pub fn run(folder: Path, description: Plant) {
  with Reloads = memory.Schedule() {
    keep_open(folder, :startup(description))
    while Reloads.is_due() {
      Log.line("memory is short, so the backlog is being reloaded to free some")
      keep_open(folder, :reload)
    }
  }
}

// The plant's file is taken up only at startup.
type Opening = startup(Plant) | reload

// Returns once it's stopped, or a reload is due.
fn keep_open(folder: Path, opening: Opening) {
  since = Clock.monotonic()
  with saved_state.Store = database.open_in(folder) {
    Reloads.note_load(since, Clock.monotonic())
    if opening is :startup(description) {
      commands.configure(description)
      Reloads.note_gaps(database.state().removed())  // Any of these may still be in the log.
    }

    database.upkeep().run(() => tasks.cancel_on_wake(on_stop, () => answer_calls(folder)))
    if Reloads.is_due() {
      // All that was acknowledged is on disk already, so the reload can go ahead.
      database.close() catch e { Log.line("can't close the store cleanly: {e}") }
    }
  }
}

// Each call has a task of its own, so that changes share a sync and reads don't wait for one.
fn answer_calls(folder: Path) {
  tasks.workers(limits: tasks.request_limits, next_call, ((ticket, command)) => {
    outcome = Outcome.replies(commands.carry_out(command, folder).texts()) catch e { :failed(e) }
    Calls.reply(ticket, outcome)
  })
}

fn next_call() -> tasks.Next<(mailbox.Ticket, Command)> {
  if Reloads.is_due() { return :done }
  :ok(tasks.cancel_on_wake(memory.on_reload_due, () => mailbox.receive(Calls)) else return :done)
}
