// Keeps producers from taking the disk space that delivery needs. Fetching and confirming add to
// the store's log, which shrinks only when the store rewrites it.
import error
import io
import system
import ./state { database }

// What delivering an entry may add to the log, in batches of 100 or more. It's usually about 7.
const delivery_bytes = 16

// The most that an entry takes in a log that has just been rewritten.
const entry_bytes = 256

// This covers the last turn that's let through, and the space that the log takes in advance.
const margin_bytes = 1 << 20

data Space { free: Int, log_size: Int, waiting: Size }

// There has to be room for a copy of the log too, since the store saves nothing after a power
// failure until it has made one.
fn Space.is_short(self) -> Bool { @free < @log_size + @waiting * delivery_bytes + margin_bytes }

// A rewrite that doesn't fit would fill the disk, while the records system may be using it.
fn Space.fits_rewrite(self) -> Bool { @free >= min(@log_size, @waiting * entry_bytes) }

// Fails if the disk is too short for a producer's turn, even once the log has been rewritten.
pub fn ensure_space(folder: Path) {
  if not measure(folder).is_short() { return }
  rewrite_if_due(folder)
  if measure(folder).is_short() {
    fail error.other("the rest of the disk is kept for delivering the backlog")
  }
}

fn measure(folder: Path) -> Space {
  Space.of(io.Folder.open_to_read(folder)) catch e { fail e.error() }
}

fn Space.of(folder: io.Folder) -> Space {
  log_size = folder.list().map(file => file.stat.size).max() else 0  // It's the largest file.
  free = match Disk.free_space(folder.handle) {
    :ok(bytes) => bytes
    :failed(:unsupported) => system.no_limit
    :failed(reason) => fail folder.error("", reason)
  }

  Space { free, log_size, waiting: database.state().waiting() }
}

// ## Rewriting the log
// The store goes by how much the log has grown, and it doesn't grow while producers are refused.

pub shared port Rewrites = LastRewrite { note_if_due, forget }

// When the last rewrite was, by how many entries had come or gone until then.
pub type LastRewrite { come_or_gone: Int? = none }

default Rewrites = LastRewrite {}

// Returns whether a rewrite is due, and if so notes it as the last, so that only this caller does
// it. It writes every entry, so it's due only once a tenth as many have come or gone, and not at
// each retry.
fn LastRewrite.note_if_due(edit self, come_or_gone: Int, waiting: Size) -> Bool {
  if @come_or_gone is some(last) and come_or_gone - last <= waiting / 10 { return false }
  @come_or_gone = come_or_gone
  true
}

fn LastRewrite.forget(edit self) { @come_or_gone = none }

fn rewrite_if_due(folder: Path) {
  is_due = Rewrites.note_if_due(database.state().come_or_gone(), database.state().waiting())
  if is_due and not try_rewrite(folder) { Rewrites.forget() }
}

// Returns whether the log now holds just what's waiting.
pub fn try_rewrite(folder: Path) -> Bool {
  {
    if not measure(folder).fits_rewrite() { return false }
    database.erase_removed_data()
  } catch e {
    Log.line("can't rewrite the log: {e}")
    return false
  }

  true
}
