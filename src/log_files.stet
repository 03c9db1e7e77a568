// A store's folder: settings.json, and the log, which is cut into the files 000001.log, 000002.log
// and so on. Only the last one grows.
import crc
import file_changes
import file_trees
import io
import json { Json }
import ./entry { Entry }
import ./receipt { Receipt }

pub type FileBytes = Int where it >= 1

// The least that the log must have, so that one that has gone back in time is noticed. It's saved
// only after the entries that it counts are durable, so no crash leaves it ahead of the log.
pub data Checkpoint {
  files: Size = 0,               // How many files have held an entry.
  receipts: List<Receipt> = [],  // Every one that may have been printed.
  moment: Size = 0,              // The latest before the last of those files or receipts.
}

// How far a log's entries go.
data Extent {
  files: Int = 0,
  moment: Size = 0,
  settled_moment: Size = 0,  // The latest that a new file or a receipt has followed.
}

fn Extent.add(edit self, file: Int, logged: Entry) {
  if file > @files or logged is :erasure_confirmed(_) { @settled_moment = @moment }
  if logged is :commit(commit) { @moment = commit.moment }
  @files = file
}

// A log file takes no more entries once it has `file_bytes` bytes. The checkpoint is kept here
// because a file of its own could be lost, and the store would pass for one that never had it.
data Settings { file_bytes: FileBytes, checkpoint: Checkpoint = Checkpoint {} }
Settings is Json { is_saved = true }

const settings_name = "settings.json"
const lock_wait = 10s

pub type Problem =
  | not_a_store
  | not_empty
  | in_use
  | stray(name: Text)
  | missing(file: Int)
  | emptied(file: Int)
  | damaged(file: Int, line: Int)
  | changed(file: Int)
  | miscounted
  | lost_commit(moment: Int)
  | lost_erasure(Receipt)
  | damaged_and_lost(file: Int, line: Int, Receipt)

pub Problem is Shown {
  fn text(self) -> LogLine {
    match self {
      :not_a_store => "that folder isn't a store, or its settings.json is damaged"
      :not_empty => "a new store needs an empty folder"
      :in_use => "another run is using the store"
      :stray(name) => "{name} isn't one of the store's files, so move it out of the folder"
      :missing(file) => "{file_name(file)} is missing"
      :emptied(file) => "{file_name(file)} has held an entry, and no longer has a whole one"
      :damaged(file, line) => "{file_name(file)} is damaged at line {line}"
      :changed(file) => "{file_name(file)} was changed by something else during this run"
      :miscounted =>
        "the blank markers don't match the receipts, as if an old file had been put back"
      :lost_commit(moment) => "the log no longer has moment {moment}"
      :lost_erasure(lost) =>
        "the log no longer has the erasure of {lost.person} that receipt {lost.number} confirmed"
      :damaged_and_lost(file, line, lost) =>
        "{Problem.damaged(file, line)}, and {Problem.lost_erasure(lost)}"
    }
  }
}

// A log that has been read, and is still as it was found. It keeps other runs out.
pub unique type FoundLog {
  folder: Path,
  settings: Settings,
  checksums: List<u32>,  // Each file's, without any torn end.
  extent: Extent,
  files_to_save: Map<Int, List<u8>>,  // The last file, and any that has had a newline put back.
  torn_size: Int,
  emptied: List<Int>,  // The files that have held an entry, and now have no whole one.
  lock: io.Lock,
}

// An open log, which keeps other runs out. After any failure, drop it and open it again.
pub unique type LogFiles {
  folder: Path,
  settings: Settings,
  checksums: List<u32>,  // Each file's, as this run last read or wrote it.
  extent: Extent,
  tail: io.Appender,
  lock: io.Lock,
}
  claim @tail.file.name == file_path(@folder, @checksums.size).display()

fn LogFiles.last_file(self) -> Int { @checksums.size }

pub fn FoundLog.checkpoint(self) -> read Checkpoint { @settings.checkpoint }

pub spec fn LogFiles.checkpoint(self) -> Checkpoint { @settings.checkpoint }

// An entry that doesn't follow from the ones before it.
pub data OutOfPlace {}

pub fn create(folder: Path, file_bytes: FileBytes) {
  io.make_folders(folder)
  _lock = lock_folder(folder)
  if io.list_names(folder).any(name => not file_trees.is_unfinished(name)) {
    fail Problem.not_empty
  }

  save_settings(folder, Settings { file_bytes })
}

// Passes each entry to `replay`, oldest first, with the number of its file.
pub fn read_log(folder: Path, replay: fn(Int, Entry) fails OutOfPlace) -> FoundLog {
  // Only a store gets locked. The run that has the lock may move the checkpoint while this one
  // waits.
  _ = read_settings(folder)
  lock = lock_folder(folder)
  settings = read_settings(folder)

  // A killed run may have left values in a half-written copy of a file, where no erasure would
  // look.
  _ = file_changes.remove_temps(folder)
  io.sync(folder)

  for file in 1..=settings.checkpoint.files {
    if not io.exists(file_path(folder, file)) { fail Problem.missing(file) }
  }

  file_count = count_files(folder)
  last_used = last_used_file(folder, file_count, settings.checkpoint)
  var checksums = List<u32>(), extent = Extent {}
  var files_to_save = Map<Int, List<u8>>(), torn_size = 0, emptied = List<Int>()
  for file in 1..=file_count {
    var bytes = io.read(file_path(folder, file))
    is_mended = file == last_used and entry.restore_newline(edit bytes)
    whole_size = replay_file(file, bytes, may_be_torn: file == file_count, found => {
      extent.add(file, found)
      replay(file, found)
    }) catch :damaged(_, line) {
      lost = find_lost_erasure(folder, file_count, last_used, settings.checkpoint.receipts)
      if lost is some(receipt) { fail Problem.damaged_and_lost(file, line, receipt) }
      fail Problem.damaged(file, line)
    }

    if whole_size == 0 and file <= last_used { emptied.push(file) }
    torn_size = bytes.size - whole_size
    bytes.truncate(whole_size)
    checksums.push(checksum(bytes))
    if is_mended or file == file_count { files_to_save[file] = bytes }
  }

  if file_count == 0 { checksums.push(checksum("")) }
  FoundLog { folder, settings, checksums, extent, files_to_save, torn_size, emptied, lock }
}

// Returns the last file that has held an entry, or 0. A crash may have left one more, just begun.
fn last_used_file(folder: Path, file_count: Int, checkpoint: Checkpoint) -> Int {
  if file_count <= checkpoint.files { return file_count }
  has_entry = entry.whole_entry_size(io.read(file_path(folder, file_count))) is not none
  if has_entry { file_count } else { file_count - 1 }
}

// Returns the file's size, without any torn end.
fn replay_file(
  file: Int,
  bytes: [u8],
  may_be_torn: Bool,
  replay: fn(Entry) fails OutOfPlace,
) -> Size {
  contents = decode_file(file, bytes, may_be_torn)
  for index, each_entry in contents.entries {
    replay(each_entry) catch _ { fail Problem.damaged(file, index + 1) }
  }

  contents.whole_size
}

// Searches a log that can't be replayed, and returns the first receipt that has lost an entry.
fn find_lost_erasure(
  folder: Path,
  file_count: Int,
  last_used: Int,
  receipts: [Receipt],
) -> Receipt? {
  var unseen = Map<List<u8>, Receipt>()
  for receipt in receipts {
    for logged in [Entry.erasure_begun(receipt), Entry.erasure_confirmed(receipt.number)] {
      unseen[entry.encode(logged).trim_end().bytes] = receipt
    }
  }

  for file in 1..=file_count {
    var bytes = io.read(file_path(folder, file))
    if file == last_used { _ = entry.restore_newline(edit bytes) }
    (whole_lines, some(_)) = bytes.cut_last('\n') else continue
    for line in whole_lines.split('\n') { _ = unseen.swap_remove(line) }
  }

  unseen.values().min_by(receipt => receipt.number)
}

// Saves a new copy of the last file without its torn end, which may hold values too. A cut and a
// sync wouldn't do: an entry whose sync once failed reads back whole, and no later sync saves it.
pub fn FoundLog.open(take self) -> LogFiles {
  FoundLog { folder, settings, checksums, extent, files_to_save, torn_size, emptied, lock } =
    take self

  // This is the last reason to refuse a log, since the others can say more of what was lost.
  if emptied.first() is some(file) { fail Problem.emptied(file) }

  for file, bytes in files_to_save { io.save(file_path(folder, file), bytes) }
  if torn_size > 0 { report_dropped(checksums.size, torn_size, extent.moment) }

  tail = io.open_appender(file_path(folder, checksums.size))
  var log = LogFiles { folder, settings, checksums, extent, tail, lock }
  log.note_files()
  log
}

// Zeros over many entries look just like one that's torn, so this can't say how many there were.
fn report_dropped(file: Int, size: Int, moment: Size) {
  amount: LogLine = if size == 1 { "1 byte" } else { "{size} bytes" }
  loss: LogLine = "dropped {amount} that couldn't be read from the end of {file_name(file)}"
  Log.line("{loss}, which leaves the store at moment {moment}")
}

// Returns the number of the entry's file, once the entry is durable.
pub fn LogFiles.append(edit self, new_entry: Entry) -> Int {
  claim if succeeds { io.Appender.sync returned _ }
  claim before io.Appender.sync(_) { io.Appender.add returned _ }
  claim if succeeds { @tail.file.name == file_path(@folder, result).display() }
  claim before io.Appender.add(_, added) { added == entry.encode(new_entry).bytes }

  // The checkpoint counts the entry's file, and is saved only if it didn't already.
  claim before save_settings(_, _) { io.Appender.sync returned _ }
  claim if succeeds and result <= old @settings.checkpoint.files { save_settings never called }
  claim if succeeds and result > old @settings.checkpoint.files {
    @settings.checkpoint.files == result
      and any save_settings(_, saved) returned _ { saved.checkpoint.files == result }
  }

  if @tail.size >= @settings.file_bytes { @start_next_file() }

  line = entry.encode(new_entry)
  @tail.add(line)
  @tail.sync()

  file = @last_file()
  @checksums[file - 1] = crc.crc32(@checksums[file - 1], line)
  @extent.add(file, new_entry)
  @note_files()
  file
}

fn LogFiles.note_files(edit self) {
  if @extent.files <= @settings.checkpoint.files { return }
  @settings.checkpoint.files = @extent.files
  @save_checkpoint()
}

// Their confirmations have to be durable already.
pub fn LogFiles.note_receipts(edit self, receipts: [Receipt]) {
  claim @checkpoint().receipts == receipts
  claim if succeeds and receipts != (old self).checkpoint().receipts {
    any save_settings(_, saved) returned _ { saved.checkpoint.receipts == receipts }
  }

  if receipts == @settings.checkpoint.receipts { return }
  @settings.checkpoint.receipts = receipts
  @save_checkpoint()
}

fn LogFiles.save_checkpoint(edit self) {
  @settings.checkpoint.moment = @extent.settled_moment
  save_settings(@folder, @settings)
}

// An entry can be read back only if it follows the ones that this run knows of.
fn LogFiles.start_next_file(edit self) {
  _ = @read_unchanged(@last_file())
  file = @last_file() + 1
  next = io.open_appender(file_path(@folder, file))
  if next.size > 0 { fail Problem.stray(file_name(file)) }
  @tail = next
  @checksums.push(checksum(""))
}

// Replaces each of a file's entries with what `revise` returns. After a crash the file is the old
// one or the new one, and when this returns the new one is durable.
pub fn LogFiles.rewrite(edit self, file: Int, revise: fn(Entry) -> Entry) {
  claim if succeeds { io.save returned _ }
  claim before io.save(saved, _, is_durable) {
    is_durable and saved.display() == file_path(old @folder, file).display()
  }

  path = file_path(@folder, file)
  entries = decode_file(file, @read_unchanged(file), may_be_torn: false).entries
  var lines = ""
  for found in entries { lines += entry.encode(revise(found)) }

  io.save(path, lines)
  @checksums[file - 1] = checksum(lines)
  if file == @last_file() { @tail = io.open_appender(path) }
}

// Fails if someone has added a file to the folder since it was opened, or has changed or removed
// one of the log's.
pub fn LogFiles.refuse_changes(self) {
  file_count = count_files(@folder)
  if file_count > @last_file() { fail Problem.stray(file_name(file_count)) }
  for file in 1..=@last_file() { _ = @read_unchanged(file) }
}

fn LogFiles.read_unchanged(self, file: Int) -> List<u8> {
  bytes = io.read(file_path(@folder, file))
  if checksum(bytes) != @checksums[file - 1] { fail Problem.changed(file) }
  bytes
}

fn checksum(bytes: [u8]) -> u32 { crc.crc32(0, bytes) }

fn lock_folder(folder: Path) -> io.Lock {
  io.lock("{folder}/", lock_wait) catch io.Error { reason: :busy, .. } { fail Problem.in_use }
}

fn read_settings(folder: Path) -> Settings {
  saved = io.read("{folder}/{settings_name}") catch io.Error { reason: :missing, .. } {
    fail Problem.not_a_store
  }

  json.decode_saved<Settings>(saved) catch _ { fail Problem.not_a_store }
}

fn save_settings(folder: Path, settings: Settings) {
  claim if succeeds { io.save(durable: true) returned _ }

  io.save("{folder}/{settings_name}", json.encode(settings))
}

// Counts the log's files. Any other file is refused, since it could be a copy that keeps what an
// erasure has removed.
fn count_files(folder: Path) -> Int {
  var files = List<Int>()
  for name in io.list_names(folder) {
    if name != settings_name { files.push(file_number(name) else fail Problem.stray(name)) }
  }

  for index, file in files.sorted() {
    if file != index + 1 { fail Problem.missing(index + 1) }
  }

  files.size
}

fn decode_file(file: Int, bytes: [u8], may_be_torn: Bool) -> entry.Contents {
  contents = entry.decode(bytes) catch bad { fail Problem.damaged(file, bad.number) }
  if contents.whole_size < bytes.size and not may_be_torn {
    fail Problem.damaged(file, contents.entries.size + 1)
  }

  contents
}

fn file_name(file: Int) -> Text { "{file.zero_pad(6)}.log" }

fn file_path(folder: Path, file: Int) -> Path { "{folder}/{file_name(file)}" }

fn file_number(name: Str) -> Int? {
  file = try (try name.strip_suffix(".log")).to_int()
  if file >= 1 and name == file_name(file) { file } else { none }
}
