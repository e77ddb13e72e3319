// The saved data.
import server/saved_state
import server/store
import ./entries { Entry, Event }

// An entry's place in the order of arrival. The first is 1, and none is used twice.
pub type Position = Size

pub type State {
  backlog: store.Table<Position, Entry> = store.Table(),
  last_position: Position = 0,
}

pub State is store.Tables

pub const database = saved_state.Database<State>.new()

pub State is saved_state.Stored {
  fn rules(_before: State, _after: State, edit _tx: saved_state.Tx) {}
}

pub fn State.add_event(edit self, event: Event) {
  @last_position += 1
  @backlog.insert(@last_position, :event(event))
}
