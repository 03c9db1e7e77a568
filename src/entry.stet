// The entries of the log, and how a file holds them. Each is one line: a CRC-32 in hex, a tab, and
// the entry as JSON. It's plain text so that anyone can search the files for an erased value.
import crc
import json { Json }
import ./history { Version }
import ./receipt { Receipt }

pub data Commit { moment: Size, versions: List<Version> }

pub type Entry = commit(Commit) | erasure_begun(Receipt) | erasure_confirmed(Size)
Entry is Json { is_saved = true }

const checksum_size = 8

// JSON escapes tabs, so this is found only after a checksum.
const entry_start = "\t\{\""

// What a file holds. Whatever follows `whole_size` looks like what a crash leaves.
pub data Contents { entries: List<Entry>, whole_size: Size }

pub data BadLine { number: Int }

pub fn encode(entry: Entry) -> Text {
  body = json.encode(entry)
  "{checksum(body)}\t{body}\n"
}

// A bad line is damage, unless a crash could have left it.
pub fn decode(file: [u8]) -> Contents {
  var entries = List<Entry>(), at: Size = 0
  while file[at..].cut('\n') is (line, some(_)) and checked_body(line) is some(body) {
    // With a good checksum it isn't torn, so it mustn't be dropped. A newer release may have
    // written it.
    entry = json.decode_saved<Entry>(body) catch _ { fail BadLine { number: entries.size + 1 } }
    entries.push(entry)
    at += checksum_size + body.size + 2
  }

  if not could_be_torn(file[at..]) { fail BadLine { number: entries.size + 1 } }
  Contents { entries, whole_size: at }
}

// If what looks like a torn end begins with a whole entry, this puts a newline after that entry,
// and returns true.
pub fn restore_newline(edit file: List<u8>) -> Bool {
  if file.is_empty() { return false }
  start = if file[..file.size - 1].find_last('\n') is some(newline) { newline + 1 } else { 0 }
  if not could_be_torn(file[start..]) { return false }

  size = whole_entry_size(file[start..]) else return false
  file.insert(start + size, '\n')
  true
}

// Returns the size of the entry that these bytes begin with, if they have all of it.
pub fn whole_entry_size(bytes: [u8]) -> Size? {
  (stated, some(rest)) = bytes.cut('\t') else return none
  wanted = try stated.parse_digits(16)
  var sum: u32 = 0
  for at, byte in rest {
    sum = crc.crc32(sum, [byte])

    // The start of an entry may match its checksum by chance, but it's never JSON.
    if sum == wanted and is_json(rest[..at + 1]) { return stated.size + at + 2 }
  }

  none
}

fn is_json(bytes: [u8]) -> Bool {
  json.find_error(bytes, from_request: false)?.cause != :not_json
}

// Each entry is synced before the next is written, so a crash can tear only one. That one lacks its
// end, or has holes, which read as zeros.
fn could_be_torn(rest: [u8]) -> Bool {
  last = rest.last() else return true
  line = rest[..rest.size - 1]
  after_start = rest[min(checksum_size + 1, rest.size)..]
  if line.has('\n') or after_start.contains(entry_start) { return false }

  has_its_end = last == '\n' or checked_body(line) is not none
  not has_its_end or rest.has(0)
}

// Returns a line's JSON, if it matches its checksum.
fn checked_body(line: [u8]) -> [u8]? {
  (stated, some(body)) = line.cut('\t') else return none
  if stated == checksum(body).bytes { body } else { none }
}

fn checksum(body: [u8]) -> Text { Int(crc.crc32(0, body)).hex(checksum_size) }
