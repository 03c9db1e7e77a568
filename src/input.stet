// Where a script's lines come from.
import io

// A file is read whole before any of it runs, so that saving over it can't join one script to
// another. A pipe or a terminal is read as it's needed, so that its writer can wait for answers.
pub type Input = whole(bytes: List<u8>, position: Size) | stream(io.Reader)

const standard_input: Path = "/dev/stdin"
const byte_order_mark = "\u{feff}"

// Takes standard input if there's no path. Fails if a file changes while it's read.
pub fn open(path: Path?) -> Input {
  opened = if path is some(named) { io.open(named) } else { io.open_stdin() }
  file = take opened else return open_in_order()
  before = file.stat()
  if before.kind is not :file { return :stream(file.into_reader()) }

  // The second reading is for a write that leaves the file's size and time as they were.
  bytes = file.read_all()
  if file.read_all() != bytes or file.stat() != before { fail file.error(:changed) }
  :whole(bytes, 0)
}

// Standard input that can only be read in order may still be a file: one that's partly read, or
// open for writing too.
fn open_in_order() -> Input {
  before = io.stat(standard_input)
  if before?.kind != :file { return :stream(io.stdin()) }

  bytes = io.read_stdin()
  if io.stat(standard_input) != before { fail io.error(standard_input, :changed) }
  :whole(bytes, 0)
}

// Returns the next line with its newline, if it has one.
pub fn Input.read_line(edit self) -> List<u8>? {
  is_first = @position() == 0
  var line = try match edit self {
    :whole(bytes, position) => cut_line(bytes, edit position)
    :stream(reader) => wait_for_line(edit reader)
  }

  if is_first and line.starts_with(byte_order_mark) { line.remove_range(0, byte_order_mark.size) }
  line
}

fn Input.position(self) -> Int {
  match self {
    :whole(_, position) => position
    :stream(reader) => reader.position()
  }
}

fn cut_line(bytes: [u8], edit position: Size) -> List<u8>? {
  rest = bytes[position..]
  if rest.is_empty() { return none }
  line = rest.first_items(rest.find_or_end('\n') + 1)
  position += line.size
  copy line
}

fn wait_for_line(edit reader: io.Reader) -> List<u8>? {
  start = reader.position()
  var line = try reader.read_until('\n')
  if reader.position() - start > line.size { line.push('\n') }
  line
}
