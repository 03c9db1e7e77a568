// How far a log has gone.
import ./entry { Entry }
import ./receipt { Receipt }

// The least that the log must have, so that one that has gone back in time is noticed. It's saved
// only after the entries that it counts are durable, so no crash leaves it ahead of the log.
pub data Checkpoint {
  files: Size = 0,               // How many files have held an entry.
  receipts: List<Receipt> = [],  // Every one that may have been printed.
  moment: Size = 0,              // The latest before the last of those files or receipts.
}

// How far a log's entries go.
pub data Extent {
  files: Int = 0,
  moment: Size = 0,
  settled_moment: Size = 0,  // The latest that a new file or a receipt has followed.
}

pub fn Extent.add(edit self, file: Int, logged: Entry) {
  if file > @files or logged is :erasure_confirmed(_) { @settled_moment = @moment }
  if logged is :commit(commit) { @moment = commit.moment }
  @files = file
}
