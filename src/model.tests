// A slow, plain model of the store, which shares no code with it. It keeps a whole snapshot for
// each moment, and where the store follows links between versions, each part here carries the
// owners whose fields it has been in. Its methods return what the program should print.

// A field that a value was written to. It has no moment until it's committed.
data Stop { field: Text, moment: Int? = none }

// A line of a trace.
data Origin { label: Text, stop: Stop }

// A blank one has no text.
data Part { text: Text?, people: Set<Text> = Set() }

// `route` is the value's trace, beginning with the field that it's in now. A deletion has no parts.
data Cell { parts: List<Part> = [], route: List<Origin> = [] }

fn Cell.is_value(self) -> Bool { @parts.any(part => part.text is not none) }

// The tests' texts need no escapes.
fn Cell.text(self) -> Text {
  if @parts.is_empty() { return "[deleted]" }
  var shown = ""
  for part in @parts {
    if part.text is some(text) {
      shown = if shown.strip_suffix("\"") is some(open) {
        "{open}{text}\""
      } else {
        "{shown} \"{text}\""
      }
    } else if not shown.ends_with("]") {
      shown += " [erased]"
    }
  }

  shown.trim_start()
}

// What a template is made of. No text is empty or follows another.
pub type Item = text(Text) | reference(field: Text, at: Int?)

data Write { field: Text, cell: Cell }

data Savepoint { name: Text, writes: List<Write> }

data Work {
  snapshot: Int,
  writes: List<Write> = [],
  savepoints: List<Savepoint> = [],
  people_touched: Set<Text> = Set(),
  is_stopped: Bool = false,
}

pub type Model {
  snapshots: List<Map<Text, Cell>> = [Map()],
  commits: List<List<Write>> = [],
  sessions: Map<Text, Work> = Map(),
  receipts: List<(Text, Text)> = [],
}

pub fn Model.new() -> Model { Model {} }

pub fn Model.now(self) -> Int { @commits.size }

pub fn Model.is_in_transaction(self, session: Str) -> Bool { @sessions.has(session) }

pub fn Model.parts_holding(self, text: Str) -> Int {
  @commits.sum(writes => writes.sum(write => write.cell.parts.count(part => part.text == text)))
}

pub fn Model.begin(edit self, session: Str) {
  if @sessions.has(session) { fail Refused { reason: "a transaction is already open" } }
  @sessions[session] = Work { snapshot: @now() }
}

pub fn Model.abort(edit self, session: Str) {
  _ = @sessions.swap_remove(session) else fail Refused { reason: "no transaction is open" }
}

pub data Refused { reason: Text }

fn Model.work(self, session: Str) -> Work {
  work = @sessions.get(session) else fail Refused { reason: "no transaction is open" }
  if work.is_stopped {
    fail Refused { reason: "an erasure stopped this transaction" }
  }

  work
}

fn owner(field: Str) -> Text { field.cut('/').0 }

fn Model.look(self, session: Str, field: Str, at: Int?) -> Cell? {
  work = @work(session)
  if at is some(moment) and moment > work.snapshot {
    fail Refused { reason: "that moment hasn't come yet" }
  }

  var cell: Cell? = @snapshots[at else work.snapshot].get(field)
  for write in work.writes {
    if at is none and write.field == field { cell = write.cell }
  }

  cell
}

fn Model.look_for_value(self, session: Str, field: Str, at: Int?) -> Cell {
  if @look(session, field, at) is some(cell) and cell.is_value() { return cell }
  fail Refused { reason: "there's no value to copy" }
}

pub fn Model.can_copy(self, session: Str, field: Str, at: Int?) -> Bool {
  _ = @look_for_value(session, field, at) catch _ { return false }
  true
}

fn Model.touch(edit self, session: Str, cell: Cell) {
  for part in cell.parts {
    if part.text is not none { @sessions[session].people_touched.add_all(part.people) }
  }
}

fn Model.write(edit self, session: Str, field: Str, take cell: Cell) {
  _ = @work(session)
  @touch(session, cell)
  for edit part in cell.parts { part.people.add(owner(field)) }
  cell.route.insert(0, Origin { label: "", stop: Stop { field } })
  @sessions[session].people_touched.add(owner(field))
  @sessions[session].writes.push(Write { field, cell })
}

pub fn Model.get(edit self, session: Str, field: Str, at: Int?) -> Text {
  cell = @look(session, field, at) else return "{session}: {field} = [unset]\n"
  @touch(session, cell)
  "{session}: {field} = {cell.text()}\n"
}

pub fn Model.set(edit self, session: Str, field: Str, text: Str) {
  @write(session, field, Cell { parts: [Part { text }] })
}

pub fn Model.delete(edit self, session: Str, field: Str) { @write(session, field, Cell {}) }

pub fn Model.copy_value(edit self, session: Str, from: Str, at: Int?, to: Str) {
  var cell = @look_for_value(session, from, at)
  cell.route[0].label = "  copied from "
  @write(session, to, cell)
}

pub fn Model.compose(edit self, session: Str, to: Str, items: [Item]) {
  var cell = Cell {}
  for item in items {
    match item {
      :text(text) => cell.parts.push(Part { text })
      :reference(field, at) => {
        source = @look_for_value(session, field, at)
        cell.parts += source.parts
        cell.route.push(Origin { label: "  built from ", stop: source.route[0].stop })
        cell.route += source.route[1..].map(origin => Origin {
          ..origin,
          label: "  {origin.label}",
        })
      }
    }
  }

  if cell.parts.size > 1000 or cell.parts.sum(part => part.text?.size else 0) > 1_000_000 {
    fail Refused { reason: "the value would be too large" }
  }

  @write(session, to, cell)
}

pub fn Model.mark_savepoint(edit self, session: Str, name: Str) {
  writes = @work(session).writes
  @sessions[session].savepoints.retain(savepoint => savepoint.name != name)
  @sessions[session].savepoints.push(Savepoint { name, writes })
}

pub fn Model.roll_back_to(edit self, session: Str, name: Str) {
  position = @work(session).savepoints.find_where(savepoint => savepoint.name == name)
    else fail Refused { reason: "there's no such savepoint" }
  edit work = @sessions[session]
  work.writes = work.savepoints[position].writes
  work.savepoints.truncate(position + 1)
}

pub fn Model.commit(edit self, session: Str) -> Text {
  var work = @work(session) catch refused {
    @abort(session)
    fail refused
  }

  @abort(session)
  for later in @commits[work.snapshot..] {
    if later.any(theirs => work.writes.any(ours => ours.field == theirs.field)) {
      fail Refused { reason: "another commit changed the same field first" }
    }
  }

  if work.writes.is_empty() { return "{session}: committed, with nothing to write\n" }
  var snapshot = @snapshots[@now()]
  for edit write in work.writes {
    for edit line in write.cell.route { line.stop.moment = line.stop.moment else (@now() + 1) }
    snapshot[write.field] = write.cell
  }

  @snapshots.push(snapshot)
  @commits.push(work.writes)
  "{session}: committed moment {@now()}\n"
}

fn Cell.erase(edit self, person: Str) -> Bool {
  before = copy @parts
  for edit part in @parts {
    if part.people.has(person) { part.text = none }
  }

  @parts != before
}

fn counted(count: Int, one: Str, many: Str) -> Text {
  "{count} {if count == 1 { one } else { many }}"
}

// The model has no files, so it's told which one holds each commit.
pub fn Model.erase(edit self, person: Str, commit_files: [Int]) -> Text {
  for edit snapshot in @snapshots {
    for _, edit cell in snapshot { _ = cell.erase(person) }
  }

  var versions = 0, copies = 0, entries = 0, files = Set<Int>()
  for index, edit writes in @commits {
    before = versions
    for edit write in writes {
      if not write.cell.erase(person) { continue }
      versions += 1
      if owner(write.field) != person { copies += 1 }
    }

    if versions > before {
      entries += 1
      files.add(commit_files[index])
    }
  }

  var printed = "", stopped = 0
  for session in @sessions.keys().sorted() {
    edit work = @sessions[session]
    if work.is_stopped or not work.people_touched.has(person) { continue }
    work.is_stopped = true
    stopped += 1
    printed += "{session}: stopped by the erasure\n"
  }

  if versions + stopped == 0 {
    (_, earlier) = @receipts.last_where(((who, _)) => who == person)
      else fail Refused { reason: "the store holds no value of that person's" }
    return "nothing more to erase since {earlier}"
  }

  receipt = "receipt {@receipts.size + 1}: erased {person}: "
    + "{counted(versions, "version", "versions")} ({counted(copies, "copy", "copies")}), "
    + "{counted(entries, "log entry", "log entries")}, {counted(files.size, "file", "files")}, "
    + "{counted(stopped, "transaction", "transactions")} stopped\n"
  @receipts.push((person, receipt))
  printed + receipt
}

fn Model.snapshot(self, at: Int?) -> Map<Text, Cell> {
  @snapshots.get(at else @now()) else fail Refused { reason: "that moment hasn't come yet" }
}

pub fn Model.get_committed(self, field: Str, at: Int?) -> Text {
  "{field} = {@snapshot(at).get(field)?.text() else "[unset]"}\n"
}

pub fn Model.show(self, person: Str?, at: Int?) -> Text {
  snapshot = @snapshot(at)
  var printed = "moment {at else @now()}\n"
  for field in snapshot.keys().sorted_by(field => (owner(field), field[..])) {
    if person is some(name) and not field.starts_with("{name}/") { continue }
    text = snapshot[field].text()
    if text != "[deleted]" { printed += "  {field} = {text}\n" }
  }

  printed
}

pub fn Model.history(self, field: Str) -> Text {
  var printed = ""
  for index, writes in @commits {
    for write in writes {
      if write.field == field { printed += "{field} at {index + 1} = {write.cell.text()}\n" }
    }
  }

  if printed.is_empty() { "{field} = [unset]\n" } else { printed }
}

pub fn Model.origins(self, field: Str, at: Int?) -> Text {
  snapshot = @snapshot(at)
  cell = snapshot.get(field) else return "{field} = [unset]\n"
  lines = cell.route.map(origin => {
    moment = origin.stop.moment else panic("a snapshot has only what's committed")
    "{origin.label}{origin.stop.field} at {moment}"
  })

  "{lines[0]} = {cell.text()}\n" + lines[1..].map(line => "{line}\n").join("")
}

pub fn Model.list_receipts(self) -> Text { @receipts.map(((_, receipt)) => receipt).join("") }

pub fn Model.end_run(edit self) -> Text {
  sessions = @sessions.keys().sorted()
  @sessions.clear()
  sessions.map(session => "{session}: aborted, since the script ended\n").join("")
}
