// Keeps a ledger in a file. It's always replaced whole, so a reader needs no lock.
import io
import ./accounts { Dates }
import ./input { Input }
import ./ledger { Batch, Ledger }

pub type Problem = missing | exists | damaged | unreadable(io.Error) | unwritable(io.Error)

// A ledger has to be missing if `is_new`, and there otherwise, so that a mistyped name can't pay
// everyone again.
pub fn load(path: Path, is_new: Bool = false) -> Ledger {
  saved = contents_of(path) catch e { fail Problem.unreadable(e) }
  opened(saved, is_new)
}

// Records the next batch and returns it. Runs take turns from the read to the save, so each one
// sees what the last has paid.
pub fn record(path: Path, is_new: Bool, given: Input, dates: Dates, withdraw: Bool) -> Batch {
  claim if succeeds { io.update returned _ }

  var recorded: Batch? = none
  io.update(path, saved => {
    (paid, batch) = opened(saved, is_new).pay(given, dates, withdraw)
    recorded = batch
    paid.to_bytes()
  }) catch io.Error(e) {
    // If it didn't get as far as the save, the ledger may be missing or unreadable.
    if recorded is none { _ = load(path, is_new) }
    fail Problem.unwritable(e)
  }

  recorded else panic("an update that succeeds has called its function")
}

// Returns none if it's missing. A device or a pipe is refused, since it might never end.
fn contents_of(path: Path) -> List<u8>? {
  found = try io.stat(path)
  if found.kind == :folder { fail io.error(path, :is_folder) }
  if found.kind != :file { fail io.error(path, :not_file) }
  io.read(path)
}

fn opened(saved: [u8]?, is_new: Bool) -> Ledger {
  if is_new {
    return if saved is none { Ledger() } else { fail Problem.exists }
  }

  Ledger.from_bytes(saved else fail Problem.missing) else fail Problem.damaged
}
