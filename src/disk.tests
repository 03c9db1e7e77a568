// Looks at the files of a scene's store, db, as plain text and without the store's own code.
import server/scenarios { read_file }

// How a log is cut into files.
pub table Layout | file_bytes: Int {
  one_entry_each | 1
  about_two_each | 250
  several_each   | 420
  one_file       | 1_000_000
}

pub const settings_path = "db/settings.json"

pub fn settings_text() -> Text { read_file(settings_path) else panic("init wrote it") }

pub fn log_path(index: Int) -> Text { "db/{(index + 1).zero_pad(6)}.log" }

// Returns the text of each log file, oldest first.
pub fn log_texts() -> List<Text> {
  var texts = List<Text>()
  while read_file(log_path(texts.size)) is some(text) { texts.push(text) }
  texts
}

// Returns the number of the file that holds each commit, oldest first.
pub fn commit_files() -> List<Int> {
  var files = List<Int>()
  for index, text in log_texts() { files.grow_by(text.count("\t\{\"commit\":"), index + 1) }
  files
}
