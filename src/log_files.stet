// A store's folder: settings.json, and the log, which is cut into the files 000001.log, 000002.log
// and so on. Only the last one grows.
import crc
import file_changes
import file_trees
import io
import json { Json }
import ./checkpoint { Checkpoint, Extent }
import ./entry { BadLine, Contents, Entry, Leeway }
import ./file_names { file_name, file_number }
import ./problem { Problem }
import ./receipt { Receipt }

part log_files/reading, log_files/settings

const lock_wait = 10s

// An open log, which keeps other runs out. After any failure, drop it and open it again.
pub unique type LogFiles {
  folder: Path,
  settings: Settings,
  checksums: List<u32>,  // Each file's, as this run last read or wrote it.
  extent: Extent,
  tail: io.Appender,
  lock: io.Lock,
}
  claim @tail.file.name == file_path(@folder, @checksums.size).display()

fn LogFiles.last_file(self) -> Int { @checksums.size }

pub spec fn LogFiles.checkpoint(self) -> Checkpoint { @settings.checkpoint }

pub fn create(folder: Path, file_bytes: FileBytes) {
  io.make_folders(folder)
  _lock = lock_folder(folder)
  if io.list_names(folder).any(name => not file_trees.is_unfinished(name)) {
    fail Problem.not_empty
  }

  save_settings(folder, Settings { file_bytes })
}

// Returns the number of the entry's file, once the entry is durable.
pub fn LogFiles.append(edit self, new_entry: Entry) -> Int {
  claim if succeeds { io.Appender.sync returned _ }
  claim before io.Appender.sync(_) { io.Appender.add returned _ }
  claim if succeeds { @tail.file.name == file_path(@folder, result).display() }
  claim before io.Appender.add(_, added) { added == entry.encode(new_entry).bytes }

  // The checkpoint counts the entry's file, and is saved only if it didn't already.
  claim before save_settings(_, _) { io.Appender.sync returned _ }
  claim if succeeds and result <= old @settings.checkpoint.files { save_settings never called }
  claim if succeeds and result > old @settings.checkpoint.files {
    @settings.checkpoint.files == result
      and any save_settings(_, saved) returned _ { saved.checkpoint.files == result }
  }

  if @tail.size >= @settings.file_bytes { @start_next_file() }

  line = entry.encode(new_entry)
  @tail.add(line)
  @tail.sync()

  file = @last_file()
  @checksums[file - 1] = crc.crc32(@checksums[file - 1], line)
  @extent.add(file, new_entry)
  @note_files()
  file
}

fn LogFiles.note_files(edit self) {
  if @extent.files <= @settings.checkpoint.files { return }
  @settings.checkpoint.files = @extent.files
  @save_checkpoint()
}

// Their confirmations have to be durable already.
pub fn LogFiles.note_receipts(edit self, receipts: [Receipt]) {
  claim @checkpoint().receipts == receipts
  claim if succeeds and receipts != (old self).checkpoint().receipts {
    any save_settings(_, saved) returned _ { saved.checkpoint.receipts == receipts }
  }

  if receipts == @settings.checkpoint.receipts { return }
  @settings.checkpoint.receipts = receipts
  @save_checkpoint()
}

fn LogFiles.save_checkpoint(edit self) {
  @settings.checkpoint.moment = @extent.settled_moment
  save_settings(@folder, @settings)
}

// An entry can be read back only if it follows the ones that this run knows of.
fn LogFiles.start_next_file(edit self) {
  _ = @read_unchanged(@last_file())
  file = @last_file() + 1
  next = io.open_appender(file_path(@folder, file))
  if next.size > 0 { fail Problem.stray(file_name(file)) }
  @tail = next
  @checksums.push(checksum(""))
}

// Replaces each of a file's entries with what `revise` returns. After a crash the file is the old
// one or the new one, and when this returns the new one is durable.
pub fn LogFiles.rewrite(edit self, file: Int, revise: fn(Entry) -> Entry) {
  claim if succeeds { io.save returned _ }
  claim before io.save(saved, _, is_durable) {
    is_durable and saved.display() == file_path(old @folder, file).display()
  }

  path = file_path(@folder, file)
  contents = entry.decode(@read_unchanged(file), Leeway {}) catch BadLine(bad) {
    fail Problem.damaged(file, bad.number)
  }

  var lines = ""
  for found in contents.entries { lines += entry.encode(revise(found)) }

  io.save(path, lines)
  @checksums[file - 1] = checksum(lines)
  if file == @last_file() { @tail = io.open_appender(path) }
}

// Fails if someone has added a file to the folder since it was opened, or has changed or removed
// one of the log's.
pub fn LogFiles.refuse_changes(self) {
  file_count = count_files(@folder)
  if file_count > @last_file() { fail Problem.stray(file_name(file_count)) }
  for file in 1..=@last_file() { _ = @read_unchanged(file) }
}

fn LogFiles.read_unchanged(self, file: Int) -> List<u8> {
  bytes = io.read(file_path(@folder, file))
  if checksum(bytes) != @checksums[file - 1] { fail Problem.changed(file) }
  bytes
}

fn checksum(bytes: [u8]) -> u32 { crc.crc32(0, bytes) }

fn lock_folder(folder: Path) -> io.Lock {
  io.lock("{folder}/", lock_wait) catch io.Error { reason: :busy, .. } { fail Problem.in_use }
}

// Counts the log's files. Any other file is refused, since it could be a copy that keeps what an
// erasure has removed.
fn count_files(folder: Path) -> Int {
  var files = List<Int>()
  for name in io.list_names(folder) {
    if name != settings_name { files.push(file_number(name) else fail Problem.stray(name)) }
  }

  for index, file in files.sorted() {
    if file != index + 1 { fail Problem.missing(index + 1) }
  }

  files.size
}

fn file_path(folder: Path, file: Int) -> Path { "{folder}/{file_name(file)}" }
