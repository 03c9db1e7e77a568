import system { FakeDisk }
import ./entry { Commit }
import ./samples { typed }

with Fs, Disk, FileInfo, FileControl = FakeDisk.new()

fn commit_at(moment: Size) -> Entry {
  :commit(Commit { moment, versions: [typed("ada/email", "value {moment}")] })
}

// Makes a log of five entries, two to a file.
fn fill() {
  create("db", entry.encode(commit_at(1)).size + 1)
  var log = read_log("db", (_, _) => {}).open()
  for moment in 1..=5 { expect log.append(commit_at(moment)) == (moment + 1) / 2 }
}

fn replayed() -> List<(Int, Entry)> {
  var seen = List<(Int, Entry)>()
  log = read_log("db", (file, found) => seen.push((file, found)))
  if log.flaw is some(flaw) { fail flaw }
  _ = log.open()
  seen
}

test "entries come back in order after a power cut" {
  fill()
  Disk.restart(each(0..10))
  expect replayed() == List.filled_by(5, i => (i / 2 + 1, commit_at(i + 1)))
}

test "a torn end is cut off, with the value that it held" {
  fill()
  whole = copy Fs.files["db/000003.log"]
  Fs.files["db/000003.log"] = concat([whole, entry.encode(commit_at(6)).trim_suffix("}\n")])

  expect replayed().size == 5
  expect Fs.files["db/000003.log"] == whole
}

test "an entry whose sync failed, and that wasn't taken back, is durable once it's replayed" {
  fill()
  file = io.open_to_write("db/000003.log")
  file.add(entry.encode(commit_at(6)))
  Fs.failing_syncs = 1
  expect file.sync() fails io.Error { .. }
  _ = take file

  expect replayed().size == 6
  Disk.restart(each(0..10))
  expect replayed().size == 6
}

test "a torn end in an earlier file is damage" {
  fill()
  _ = Fs.files["db/000002.log"].pop()
  expect replayed() fails Flaw.damaged(2, 2, none)
}

test "a missing file is noticed" {
  fill()
  io.remove("db/000002.log")
  expect replayed() fails Flaw.missing(2)
}

test "a file that isn't the store's is refused" {
  fill()
  name = each("000001.log.bak", "1.log", "000000.log")
  io.copy_file("db/000001.log", "db/{name}")
  expect replayed() fails Problem.stray(name)
}

test "one run has the log at a time" {
  fill()
  _first = read_log("db", (_, _) => {}).open()
  expect replayed() fails Problem.in_use
}

test "a store is made only in an empty folder, and only when asked for" {
  expect replayed() fails Problem.not_a_store
  fill()
  expect create("db", 1) fails Problem.not_empty
}
