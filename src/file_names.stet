// The names of the log's files, which are numbered from 1.

pub fn file_name(file: Int) -> Text { "{file.zero_pad(6)}.log" }

pub fn file_number(name: Str) -> Int? {
  file = try (try name.strip_suffix(".log")).to_int()
  if file >= 1 and name == file_name(file) { file } else { none }
}
