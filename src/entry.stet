// The entries of the log, and how a file holds them. Each is one line: a CRC-32 in hex, a tab, and
// the entry as JSON. It's plain text so that anyone can search the files for an erased value.
import crc
import json { Json }
import ./history { Version }
import ./receipt { Receipt }

pub data Commit { moment: Size, versions: List<Version> }

pub type Entry = commit(Commit) | erasure_begun(Receipt) | erasure_confirmed(Size)
Entry is Json { is_saved = true }

const checksum_size = 8

// JSON escapes tabs, so this is found only after a checksum.
const entry_start = "\t\{\""

// The ways in which a file may end, other than with an entry's newline. They depend on its place in
// the log.
pub data Leeway { may_lack_newline: Bool = false, may_be_torn: Bool = false }

// How a file does end. Its last `torn_size` bytes look like what a crash leaves.
pub data Ending { lacks_newline: Bool = false, torn_size: Size = 0 }

// Leaves just the file's entries, each with its newline.
pub fn Ending.mend(self, edit file: List<u8>) {
  file.truncate(file.size - @torn_size)
  if @lacks_newline { file.push('\n') }
}

pub data Contents { entries: List<Entry>, ending: Ending = Ending {} }

pub data BadLine { number: Int }

pub fn encode(entry: Entry) -> Text {
  body = json.encode(entry)
  "{checksum(body)}\t{body}\n"
}

// Returns every whole entry. A bad line is damage, unless a crash could have left it.
pub fn decode(file: [u8], leeway: Leeway) -> Contents {
  var entries = List<Entry>(), rest = file, lacks_newline = false
  for line in lines(file, leeway) {
    bad_line = BadLine { number: entries.size + 1 }
    body = checked_body(line.text) else {
      if line.has_newline { break }
      fail bad_line  // It was found by its checksum, so that's right but misspelled.
    }

    // With a good checksum it isn't torn, so it mustn't be dropped. A newer release may have
    // written it.
    entries.push(json.decode_saved<Entry>(body) catch _ { fail bad_line })
    rest = rest[line.size()..]
    lacks_newline = not line.has_newline
  }

  is_sound = rest.is_empty() or (leeway.may_be_torn and could_be_torn(rest))
  if not is_sound { fail BadLine { number: entries.size + 1 } }
  Contents { entries, ending: Ending { lacks_newline, torn_size: rest.size } }
}

// Returns a line's JSON, if the line is a whole entry.
fn checked_body(line: [u8]) -> [u8]? {
  (stated, some(body)) = line.cut('\t') else return none
  if stated == checksum(body).bytes { body } else { none }
}

fn checksum(body: [u8]) -> Text { Int(crc.crc32(0, body)).hex(checksum_size) }

// Each entry is synced before the next is written, so a crash can tear only one. That one lacks its
// end, or has holes, which read as zeros.
fn could_be_torn(rest: [u8]) -> Bool {
  last = rest.last() else return true
  line = rest[..rest.size - 1]
  after_start = rest[min(checksum_size + 1, rest.size)..]
  if line.has('\n') or after_start.contains(entry_start) { return false }

  has_its_end = last == '\n' or checked_body(line) is not none
  not has_its_end or rest.has(0)
}

// `text` leaves the newline out.
pub data Line { text: [u8], has_newline: Bool }

fn Line.size(self) -> Int {
  @text.size + if @has_newline { 1 } else { 0 }
}

pub type Lines { rest: [u8], may_lack_newline: Bool }

// Cuts a file into lines, whether or not they're damaged.
pub fn lines(file: [u8], leeway: Leeway) -> Lines {
  Lines { rest: file, may_lack_newline: leeway.may_lack_newline }
}

pub Lines is Iterator {
  fn next(edit self) -> Line? {
    line = try first_line(@rest, @may_lack_newline)
    if not line.has_newline { @may_lack_newline = false }
    @rest = @rest[line.size()..]
    line
  }
}

// What looks like a torn end may begin with a line that has lost only its newline.
fn first_line(bytes: [u8], may_lack_newline: Bool) -> Line? {
  if may_lack_newline and could_be_torn(bytes) and line_by_checksum(bytes) is some(text) {
    return Line { text, has_newline: false }
  }

  (text, some(_)) = bytes.cut('\n') else return none
  Line { text, has_newline: true }
}

// Returns the line that these bytes begin with, taking it to end where its checksum is met.
pub fn line_by_checksum(bytes: [u8]) -> [u8]? {
  (stated, some(rest)) = bytes.cut('\t') else return none
  wanted = try stated.parse_digits(16)
  var sum: u32 = 0
  for at, byte in rest {
    sum = crc.crc32(sum, [byte])

    // The start of an entry may match its checksum by chance, but it's never JSON.
    if sum == wanted and is_json(rest[..at + 1]) { return bytes[..stated.size + at + 2] }
  }

  none
}

fn is_json(bytes: [u8]) -> Bool {
  json.find_error(bytes, from_request: false)?.cause != :not_json
}
