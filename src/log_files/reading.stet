// Reads a log as the last run left it, and then opens it for writing.
part of log_files

// A log that has been read, and is still as it was found. It keeps other runs out.
pub unique type FoundLog {
  folder: Path,
  settings: Settings,
  checksums: List<u32> = [],  // Each file's, once it's mended.
  extent: Extent = Extent {},
  to_save: List<MendedFile> = [],  // The last file, and any that has had a newline put back.
  pub readonly flaw: Flaw? = none,
  lock: io.Lock,
}

data MendedFile { number: Int, bytes: List<u8>, dropped_size: Size }

// The reading stops at a file that's missing or damaged, and that's then the flaw.
pub type Flaw =
  | missing(file: Int)
  | damaged(file: Int, line: Int, lost_erasure: Receipt?)
  | emptied(file: Int)  // The first that has held an entry, and now has no whole one.

pub fn FoundLog.checkpoint(self) -> read Checkpoint { @settings.checkpoint }

// An entry that doesn't follow from the ones before it.
pub data OutOfPlace {}

// Passes each entry to `replay`, oldest first, with the number of its file. A flaw in the log is
// only noted, for the store to refuse.
pub fn read_log(folder: Path, replay: fn(Int, Entry) fails OutOfPlace) -> FoundLog {
  var log = lock_store(folder)
  remove_half_written_files(folder)
  log.read_files(replay) catch Flaw(flaw) { log.flaw = flaw }
  log
}

// Only a store gets locked. Its settings are then read again, since the run that had the lock may
// have moved the checkpoint.
fn lock_store(folder: Path) -> FoundLog {
  _ = read_settings(folder)
  lock = lock_folder(folder)
  FoundLog { folder, settings: read_settings(folder), lock }
}

// A killed run may have left values in a half-written copy of a file, where no erasure would look.
fn remove_half_written_files(folder: Path) {
  _ = file_changes.remove_temps(folder)
  io.sync(folder)
}

fn FoundLog.read_files(edit self, replay: fn(Int, Entry) fails OutOfPlace) {
  listing = list_files(@folder, @checkpoint()) catch Problem.missing(file) {
    fail Flaw.missing(file)
  }

  for file in 1..=listing.count {
    @read_file(listing, file, replay) catch BadLine(bad) {
      fail Flaw.damaged(file, bad.number, @find_lost_erasure(listing))
    }
  }
}

data Listing {
  count: Int,
  last_used: Int,  // The last file that has held an entry, or 0. A crash may have begun one more.
}

fn list_files(folder: Path, checkpoint: Checkpoint) -> Listing {
  for file in 1..=checkpoint.files {
    if not io.exists(file_path(folder, file)) { fail Problem.missing(file) }
  }

  count = count_files(folder)
  is_last_used = count <= checkpoint.files
    or entry.line_by_checksum(io.read(file_path(folder, count))) is not none
  Listing { count, last_used: if is_last_used { count } else { count - 1 } }
}

// Only the log's last entry can do without its newline, and only its last file can be torn.
fn Listing.leeway(self, file: Int) -> Leeway {
  Leeway { may_lack_newline: file == @last_used, may_be_torn: file == @count }
}

fn FoundLog.read_file(
  edit self,
  listing: Listing,
  file: Int,
  replay: fn(Int, Entry) fails OutOfPlace,
) {
  var bytes = io.read(file_path(@folder, file))
  Contents { entries, ending } = entry.decode(bytes, listing.leeway(file))
  for index, found in entries {
    @extent.add(file, found)
    replay(file, found) catch _ { fail BadLine { number: index + 1 } }
  }

  if entries.is_empty() and file <= listing.last_used and @flaw is none { @flaw = :emptied(file) }

  ending.mend(edit bytes)
  @checksums.push(checksum(bytes))
  if ending.lacks_newline or file == listing.count {
    @to_save.push(MendedFile { number: file, bytes, dropped_size: ending.torn_size })
  }
}

// Searches a log that can't be replayed, and returns the first receipt that has lost an entry.
fn FoundLog.find_lost_erasure(self, listing: Listing) -> Receipt? {
  var unseen = Map<List<u8>, Receipt>()
  for receipt in @checkpoint().receipts {
    for logged in [Entry.erasure_begun(receipt), Entry.erasure_confirmed(receipt.number)] {
      unseen[entry.encode(logged).trim_end().bytes] = receipt
    }
  }

  for file in 1..=listing.count {
    bytes = io.read(file_path(@folder, file))
    for line in entry.lines(bytes, listing.leeway(file)) { _ = unseen.swap_remove(line.text) }
  }

  unseen.values().min_by(receipt => receipt.number)
}

// Saves a new copy of the last file without its torn end, which may hold values too. A cut and a
// sync wouldn't do: an entry whose sync once failed reads back whole, and no later sync saves it.
pub fn FoundLog.open(take self) -> LogFiles {
  proved require @flaw is none

  for file in @to_save {
    io.save(file_path(@folder, file.number), file.bytes)
    if file.dropped_size > 0 {
      report_dropped(file.number, file.dropped_size, @extent.moment)
    }
  }

  if @checksums.is_empty() { @checksums.push(checksum("")) }  // A new store gets its first file.
  FoundLog { folder, settings, checksums, extent, lock, .. } = take self
  tail = io.open_appender(file_path(folder, checksums.size))
  var log = LogFiles { folder, settings, checksums, extent, tail, lock }
  log.note_files()
  log
}

// Zeros over many entries look just like one that's torn, so this can't say how many there were.
fn report_dropped(file: Int, size: Int, moment: Size) {
  amount: LogLine = if size == 1 { "1 byte" } else { "{size} bytes" }
  loss: LogLine = "dropped {amount} that couldn't be read from the end of {file_name(file)}"
  Log.line("{loss}, which leaves the store at moment {moment}")
}
