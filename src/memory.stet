// Tells when memory is short, and when to get some back by a *reload*, which closes the store and
// opens it again.
//
// Confirming removes neighboring entries, so their memory comes back. Thinning and DISCARD leave
// gaps among the others, and a page of memory is free only when all of it is. Saving those others
// again doesn't close the gaps, but reading the whole backlog from the disk does.
import tasks
import server/config
import ./disk
import ./state { Memory }

// The memory that's kept free for a round of thinning or discarding, which copies the rows around
// those it edits.
const round_memory = 8 << 20

// This is a port because a simulated server has no memory limit.
pub port Gauge {
  read() -> Memory
}

type ProcessGauge {}

ProcessGauge is Gauge {
  fn read(self) -> Memory {
    if config.has_memory_for_growth(round_memory) { :enough } else { :short }
  }
}

default Gauge = ProcessGauge {}

// ## Reloads

// Fewer gaps than this aren't worth everyone's wait.
const min_gaps = 1_000

// The store stays open at least this many times as long as it took to load.
const rest_factor = 4

// How long an attempt at a reload holds off another, in case it never becomes due.
const retry_time = 1m

pub shared port Reloads = Schedule { note_load, note_gaps, begin_attempt, make_due, is_due }

pub const on_reload_due = tasks.Notify.new()

pub type Schedule {
  gaps_made: Int = 0,
  gaps_closed: Int = 0,
  earliest: MonotonicTime? = none,
  is_reload_due: Bool = false,
}

pub fn Schedule.new() -> Schedule { Schedule {} }

pub fn Schedule.note_load(edit self, since: MonotonicTime, now: MonotonicTime) {
  @earliest = now + (now - since) * rest_factor
  @is_reload_due = false
}

pub fn Schedule.note_gaps(edit self, count: Int) { @gaps_made += count }

// If it's time to attempt a reload, holds off other attempts, and returns how many gaps have been
// made so far. The reload isn't due until the log has been rewritten.
fn Schedule.begin_attempt(edit self, now: MonotonicTime) -> Int? {
  if @gaps_made - @gaps_closed < min_gaps or now < try @earliest { return none }
  @earliest = now + retry_time
  @gaps_made
}

fn Schedule.make_due(edit self, gaps_closed: Int) {
  @gaps_closed = gaps_closed
  @is_reload_due = true
  on_reload_due.wake_all()
}

pub fn Schedule.is_due(self) -> Bool { @is_reload_due }

// The log has to be rewritten first, since reading its removals would make the same gaps again.
// Other clients are served meanwhile, and any gaps that they make are left for the next reload.
pub fn request_reload(folder: Path) {
  gaps = Reloads.begin_attempt(Clock.monotonic()) else return
  if disk.try_rewrite(folder) { Reloads.make_due(gaps) }
}
