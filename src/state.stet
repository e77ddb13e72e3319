// The saved data.
import server/saved_state
import server/store
import ./entries { Entry, Event }

// An entry's place in the order of arrival. The first is 1, and none is used twice.
pub type Position = Size

pub type BatchNumber = Size where it >= 1
pub type BatchSize = Int where 1 <= it <= 1_000
pub data Batch { number: BatchNumber, entries: List<Entry> }

pub type State {
  backlog: store.Table<Position, Entry> = store.Table(),
  last_position: Position = 0,
  confirmed_batches: Size = 0,
  // The batch that has been handed out is the backlog up to and including this position.
  batch_end: Position? = none,
}

pub State is store.Tables

pub const database = saved_state.Database<State>.new()

pub State is saved_state.Stored {
  fn rules(_before: State, _after: State, edit _tx: saved_state.Tx) {}
}

pub fn State.add_event(edit self, event: Event) {
  @last_position += 1
  @backlog.insert(@last_position, :event(event))
}

// ## Batches

// Returns the batch that has been handed out and not confirmed.
pub fn State.open_batch(self) -> Batch? {
  end = try @batch_end
  Batch { number: @confirmed_batches + 1, entries: @backlog.all().through(end).values() }
}

// Makes a batch of the oldest entries, unless there's one open already or nothing is waiting.
pub fn State.hand_out(edit self, max_size: BatchSize) -> Batch? {
  if @batch_end is none { @batch_end = @backlog.all().limit(max_size).keys().last() }
  @open_batch()
}

// Returns false if no such batch was handed out. Confirming one again does nothing, so it's safe to
// retry.
pub fn State.confirm(edit self, number: BatchNumber) -> Bool {
  if number <= @confirmed_batches { return true }
  end = @batch_end else return false
  if number != @confirmed_batches + 1 { return false }

  for position in @backlog.all().through(end).keys() { @backlog.remove(position) }
  @confirmed_batches = number
  @batch_end = none
  true
}
