// Hands out the oldest entries as a batch, and removes them once it's confirmed.
part of state

pub type BatchNumber = Size where it >= 1
pub type BatchSize = Int where 1 <= it <= 1_000
pub data Batch { number: BatchNumber, entries: List<Entry> }

fn State.is_handed_out(self, position: Position) -> Bool {
  @batch_end is some(end) and position <= end
}

// Every entry that has been handed out, once each and in the order of their arrival.
spec fn State.handed_out(self) -> [(Position, Entry)] {
  @backlog.entries().filter(row => @is_handed_out(row.0))
}

// Returns the batch that has been handed out and not confirmed.
pub fn State.open_batch(self) -> Batch? {
  claim (result is none) == (@batch_end is none)
  claim if result is some(batch) {
    batch.number == @confirmed_batches + 1 and batch.entries == @handed_out().map(row => row.1)
  }

  end = try @batch_end
  rows = @backlog.all().through(end).to_list()
  proof are_all_handed_out(self, rows.map(row => row.0))
  prove rows == @handed_out()
  Batch { number: @confirmed_batches + 1, entries: rows.map(row => row.1) }
}

// Makes a batch of the oldest entries, unless there's one open already or nothing is waiting.
pub fn State.hand_out(edit self, max_size: BatchSize) -> Batch? {
  claim identical(self, State { ..old self, batch_end: @batch_end })
  claim if old @batch_end is not none { @batch_end == old @batch_end }
  claim if (old self).is_valid() { @is_valid() }
  claim (result is none) == (old @batch_end is none and @waiting() == 0)
  claim if result is some(batch) {
    batch.number == @confirmed_batches + 1 and batch.entries == @handed_out().map(row => row.1)
  }

  claim if old @batch_end is none and result is some(batch) {
    batch.entries.size == min(max_size, @waiting())
  }

  if @batch_end is none {
    oldest = @backlog.all().limit(max_size).keys()
    @batch_end = oldest.last()
    proof are_all_handed_out(self, oldest)
  }

  @open_batch()
}

// Returns false if no such batch was handed out. Confirming one again does nothing, so it's safe to
// retry.
pub fn State.confirm(edit self, number: BatchNumber) -> Bool {
  spec is_open = old @batch_end is not none and number == old @confirmed_batches + 1

  claim result == (is_open or number <= old @confirmed_batches)
  claim if not is_open { identical(self, old self) }
  claim identical(@sensors, old @sensors)  // A full disk has little room for their rows.
  claim if is_open {
    only_confirms(old self, self) and drops_only_passed_cuts(old self, self)
  }

  claim if (old self).is_valid() { @is_valid() and @committed() <= (old self).committed() }

  if number <= @confirmed_batches { return true }
  end = @batch_end else return false
  if number != @confirmed_batches + 1 { return false }

  @confirmed_batches = number
  @batch_end = none
  spec closed = self
  positions = @backlog.all().through(end).keys()
  for done, position in positions {
    invariant only_removes(closed, self) and drops_only_passed_cuts(old self, self)
    invariant if (old self).has_true_counts() {
      @has_true_counts() and @committed() <= (old self).committed()
    }

    invariant every i in 0..done { @backlog.row(positions[i]) is none }
    invariant every other: Position {
      @backlog.row(other) == (old @backlog).row(other)
        or (other <= end and @backlog.row(other) is none)
    }

    @remove_entry(position)
  }

  prove if (old self).is_valid() { @is_valid() } by { confirming_keeps_validity(old self, self) }
  true
}
