// Reads a log as the last run left it, and then opens it for writing.
part of log_files

// A log that has been read, and is still as it was found. It keeps other runs out.
pub unique type FoundLog {
  folder: Path,
  settings: Settings,
  checksums: List<u32>,  // Each file's, without any torn end.
  extent: Extent,
  files_to_save: Map<Int, List<u8>>,  // The last file, and any that has had a newline put back.
  torn_size: Int,
  emptied: List<Int>,  // The files that have held an entry, and now have no whole one.
  lock: io.Lock,
}

pub fn FoundLog.checkpoint(self) -> read Checkpoint { @settings.checkpoint }

// An entry that doesn't follow from the ones before it.
pub data OutOfPlace {}

// Passes each entry to `replay`, oldest first, with the number of its file.
pub fn read_log(folder: Path, replay: fn(Int, Entry) fails OutOfPlace) -> FoundLog {
  // Only a store gets locked. The run that has the lock may move the checkpoint while this one
  // waits.
  _ = read_settings(folder)
  lock = lock_folder(folder)
  settings = read_settings(folder)

  // A killed run may have left values in a half-written copy of a file, where no erasure would
  // look.
  _ = file_changes.remove_temps(folder)
  io.sync(folder)

  for file in 1..=settings.checkpoint.files {
    if not io.exists(file_path(folder, file)) { fail Problem.missing(file) }
  }

  file_count = count_files(folder)
  last_used = last_used_file(folder, file_count, settings.checkpoint)
  var checksums = List<u32>(), extent = Extent {}
  var files_to_save = Map<Int, List<u8>>(), torn_size = 0, emptied = List<Int>()
  for file in 1..=file_count {
    var bytes = io.read(file_path(folder, file))
    ending = replay_file(file, bytes, leeway_of(file, file_count, last_used), found => {
      extent.add(file, found)
      replay(file, found)
    }) catch :damaged(_, line) {
      lost = find_lost_erasure(folder, file_count, last_used, settings.checkpoint.receipts)
      if lost is some(receipt) { fail Problem.damaged_and_lost(file, line, receipt) }
      fail Problem.damaged(file, line)
    }

    ending.mend(edit bytes)
    if bytes.is_empty() and file <= last_used { emptied.push(file) }
    torn_size = ending.torn_size
    checksums.push(checksum(bytes))
    if ending.lacks_newline or file == file_count { files_to_save[file] = bytes }
  }

  if file_count == 0 { checksums.push(checksum("")) }
  FoundLog { folder, settings, checksums, extent, files_to_save, torn_size, emptied, lock }
}

// Returns the last file that has held an entry, or 0. A crash may have left one more, just begun.
fn last_used_file(folder: Path, file_count: Int, checkpoint: Checkpoint) -> Int {
  if file_count <= checkpoint.files { return file_count }
  has_entry = entry.line_by_checksum(io.read(file_path(folder, file_count))) is not none
  if has_entry { file_count } else { file_count - 1 }
}

fn leeway_of(file: Int, file_count: Int, last_used: Int) -> Leeway {
  Leeway { may_lack_newline: file == last_used, may_be_torn: file == file_count }
}

fn replay_file(
  file: Int,
  bytes: [u8],
  leeway: Leeway,
  replay: fn(Entry) fails OutOfPlace,
) -> Ending {
  contents = decode_file(file, bytes, leeway)
  for index, each_entry in contents.entries {
    replay(each_entry) catch _ { fail Problem.damaged(file, index + 1) }
  }

  contents.ending
}

// Searches a log that can't be replayed, and returns the first receipt that has lost an entry.
fn find_lost_erasure(
  folder: Path,
  file_count: Int,
  last_used: Int,
  receipts: [Receipt],
) -> Receipt? {
  var unseen = Map<List<u8>, Receipt>()
  for receipt in receipts {
    for logged in [Entry.erasure_begun(receipt), Entry.erasure_confirmed(receipt.number)] {
      unseen[entry.encode(logged).trim_end().bytes] = receipt
    }
  }

  for file in 1..=file_count {
    bytes = io.read(file_path(folder, file))
    for line in entry.lines(bytes, leeway_of(file, file_count, last_used)) {
      _ = unseen.swap_remove(line.text)
    }
  }

  unseen.values().min_by(receipt => receipt.number)
}

// Saves a new copy of the last file without its torn end, which may hold values too. A cut and a
// sync wouldn't do: an entry whose sync once failed reads back whole, and no later sync saves it.
pub fn FoundLog.open(take self) -> LogFiles {
  FoundLog { folder, settings, checksums, extent, files_to_save, torn_size, emptied, lock } =
    take self

  // This is the last reason to refuse a log, since the others can say more of what was lost.
  if emptied.first() is some(file) { fail Problem.emptied(file) }

  for file, bytes in files_to_save { io.save(file_path(folder, file), bytes) }
  if torn_size > 0 { report_dropped(checksums.size, torn_size, extent.moment) }

  tail = io.open_appender(file_path(folder, checksums.size))
  var log = LogFiles { folder, settings, checksums, extent, tail, lock }
  log.note_files()
  log
}

// Zeros over many entries look just like one that's torn, so this can't say how many there were.
fn report_dropped(file: Int, size: Int, moment: Size) {
  amount: LogLine = if size == 1 { "1 byte" } else { "{size} bytes" }
  loss: LogLine = "dropped {amount} that couldn't be read from the end of {file_name(file)}"
  Log.line("{loss}, which leaves the store at moment {moment}")
}
