// Runs the real main on random scripts of interleaved sessions, and compares it with the model.
import random
import server/scenarios { HostProcess, becomes_true, count_files_containing, start_command }
import ./disk { Layout }
import ./model { Item, Model }
import ./scenes { run, start_run, with_empty_store }

const session_names: List<Text> = ["ann", "ben", "cat"]
const savepoint_names: List<Text> = ["p", "q", "r"]

// Some begin alike, and `ada-2/a` sorts before `ada/a` as text, though `ada` comes before `ada-2`.
const people: List<Text> = ["ada", "ada-2", "adam", "desk"]
const field_names: List<Text> = ["a", "a.b", "ada"]

// Writes a script, and what the model says that it should print.
pub type Author {
  rng: random.Rng,
  model: Model,
  values: List<Text> = [],  // No value is typed twice, so each can be looked for in the files.
  script: Text = "",        // The lines that the program hasn't been sent yet.
  expected: Text = "",      // All that this run should print.
}

pub fn Author.new(seed: u32) -> Author { Author { rng: random.new(seed), model: Model.new() } }

fn Author.pick(edit self, choices: [Text]) -> Text { choices[@rng.below(choices.size)] }

pub fn Author.person(edit self) -> Text { @pick(people) }

fn Author.field(edit self) -> Text { "{@person()}/{@pick(field_names)}" }

fn Author.new_value(edit self) -> Text {
  value = "value {@values.size}"
  @values.push(value)
  value
}

// It may be one that hasn't come yet.
fn Author.moment(edit self) -> Int? {
  if @rng.below(3) == 0 { @rng.below(@model.now() + 2) } else { none }
}

fn at_text(at: Int?) -> Text {
  if at is some(moment) { " at {moment}" } else { "" }
}

fn Author.add_step(edit self, session: Str) {
  (field, other, at) = (@field(), @field(), @moment())
  lookup = field + at_text(at)

  // Now and then a session begins twice, or forgets to.
  is_careless = @rng.below(30) == 0
  if @model.is_in_transaction(session) == is_careless {
    @script += "{session}: begin\n"
    @model.begin(session)
  }

  // These come on top of the step, so that even a short transaction has several.
  while @rng.below(3) > 0 {
    @add_savepoint_line(session) catch e { @expected += "{session}: refused: {e.reason}\n" }
  }

  match @rng.below(21) {
    0..=3 => {
      value = @new_value()
      @script += "{session}: set {field} \"{value}\"\n"
      @model.set(session, field, value)
    }
    4..=8 => {
      @script += "{session}: copy {lookup} to {other}\n"
      @model.copy_value(session, field, at, other)
    }
    9 => {
      @script += "{session}: get {lookup}\n"
      @expected += @model.get(session, field, at)
    }
    10 => {
      @script += "{session}: delete {field}\n"
      @model.delete(session, field)
    }
    11 => {
      @script += "{session}: abort\n"
      @model.abort(session)
    }
    12..=15 => @add_composition(session, field)
    else => {
      @script += "{session}: commit\n"
      @expected += @model.commit(session)
    }
  }
}

fn Author.add_savepoint_line(edit self, session: Str) {
  name = @pick(savepoint_names)
  if @rng.below(3) > 0 {
    @script += "{session}: savepoint {name}\n"
    @model.mark_savepoint(session, name)
  } else {
    @script += "{session}: rollback to {name}\n"
    @model.roll_back_to(session, name)
  }
}

// It tries a few times for one that can be copied, or most templates would be refused.
fn Author.reference(edit self, session: Str) -> (Text, Int?) {
  for _ in 0..5 {
    (field, at) = (@field(), @moment())
    if @model.can_copy(session, field, at) { return (field, at) }
  }

  (@field(), @moment())
}

fn Author.add_composition(edit self, session: Str, to: Str) {
  var items = List<Item>(), template = ""
  for _ in 0..=@rng.below(4) {
    if items.last() is not some(:text(_)) and @rng.below(2) == 0 {
      text = @new_value()
      template += text
      items.push(:text(text))
    } else {
      (field, at) = @reference(session)
      template += "\{{field}{at_text(at)}}"
      items.push(:reference(field, at))
    }
  }

  @script += "{session}: compose {to} \"{template}\"\n"
  @model.compose(session, to, items)
}

fn Author.add_view(edit self) {
  (person, field, at) = (@person(), @field(), @moment())
  match @rng.below(8) {
    0 => {
      @script += "get {field}{at_text(at)}\n"
      @expected += @model.get_committed(field, at)
    }
    1..=2 => {
      @script += "show {person}{at_text(at)}\n"
      @expected += @model.show(person, at)
    }
    3 => {
      @script += "history {field}\n"
      @expected += @model.history(field)
    }
    4 => {
      @script += "receipts\n"
      @expected += @model.list_receipts()
    }
    else => {
      @script += "trace {field}{at_text(at)}\n"
      @expected += @model.origins(field, at)
    }
  }
}

// Reads every moment, every version and every receipt.
fn Author.add_survey(edit self) {
  for moment in 0..=@model.now() {
    @script += "show at {moment}\n"
    @expected += @model.show(none, moment)
  }

  for person in people {
    for name in field_names {
      field = "{person}/{name}"
      @script += "history {field}\ntrace {field}\n"
      @expected += @model.history(field) + @model.origins(field, none)
    }
  }

  @script += "receipts\n"
  @expected += @model.list_receipts()
}

// Returns a script that reads the whole store, and what it should print.
pub fn Author.survey(edit self) -> (Text, Text) {
  @expected = ""
  @add_survey()
  (replace(edit @script, ""), @expected)
}

// Commits a value of the person's, a copy of it and a letter with that in it, which is sure to
// succeed.
fn Author.add_application(edit self, person: Str) {
  (field, other, value) = ("{person}/{@pick(field_names)}", @field(), @new_value())
  (letter, greeting) = (@field(), @new_value())
  @script += "dee: begin\ndee: set {field} \"{value}\"\ndee: copy {field} to {other}\n"
  @script += "dee: compose {letter} \"{greeting}\{{other}}\"\ndee: commit\n"
  {
    @model.begin("dee")
    @model.set("dee", field, value)
    @model.copy_value("dee", field, none, other)
    @model.compose("dee", letter, [:text(greeting), :reference(other, none)])
    @expected += @model.commit("dee")
  } catch _ {
    panic("nothing came between those steps")
  }
}

// Sends the new lines, and waits for their answers.
fn Author.send(edit self, program: HostProcess) {
  program.type_text(replace(edit @script, ""))
  _ = becomes_true(1s, () => program.stdout().size >= @expected.size)
  expect program.stdout() == @expected
}

pub fn Author.agrees_with_log(self) -> Bool {
  log = disk.log_texts().join("")
  @values.all(value => log.count("\"{value}\"") == @model.parts_holding(value))
}

// It counts each value, since a copy may have to go while its original stays.
pub fn Author.check_files(self) {
  log = disk.log_texts().join("")
  for value in @values {
    (quoted, held) = ("\"{value}\"", @model.parts_holding(value))
    expect log.count(quoted) == held

    // This also looks in files outside the log, and in what a power cut would bring back.
    expect (count_files_containing(quoted) > 0) == (held > 0)
  }
}

// Erases from the model alone, and returns what the program should print when it does the same.
pub fn Author.predict_erasure(edit self, person: Str) -> Text {
  @model.erase(person, disk.commit_files()) catch e { "refused: {e.reason}\n" }
}

// The files are searched as soon as the receipt is out, before a later line or run could tidy them.
fn Author.erase(edit self, program: HostProcess, person: Str) {
  @send(program)
  @script += "erase {person}\n"
  @expected += @predict_erasure(person)
  @send(program)
  @check_files()
}

fn Author.play_lines(edit self, program: HostProcess, count: Int) {
  for _ in 0..count {
    match @rng.below(30) {
      0 => @erase(program, @person())
      1..=5 => @add_view() catch e { @expected += "refused: {e.reason}\n" }
      else => {
        session = @pick(session_names)
        @add_step(session) catch e { @expected += "{session}: refused: {e.reason}\n" }
      }
    }
  }
}

pub fn Author.play_run(edit self, lines: Int) {
  program = @start_run()
  @play_lines(program, lines)
  @end_run(program)
}

// Fills a store with random sessions. It ends up with at least one erasure, which may be of this
// person, and with values of theirs that were committed before it and after it.
pub fn Author.play_past(edit self, person: Str) {
  program = @start_run()
  earlier = @person()
  @add_application(earlier)
  @add_application(person)
  @play_lines(program, 40)
  @erase(program, earlier)
  @add_application(person)
  @play_lines(program, 40)
  @add_application(person)
  @end_run(program)
}

fn Author.start_run(edit self) -> HostProcess {
  @expected = ""
  start_command("run db")
}

fn Author.end_run(edit self, program: HostProcess) {
  @add_survey()
  @send(program)
  program.close_input()
  @expected += @model.end_run()
  is_clean = not @expected.contains("refused: ") and not @expected.contains(": aborted")
  expect program.wait_for_exit(1s) == if is_clean { 0 } else { 1 }
  expect program.stdout() == @expected and program.stderr() == ""
  @check_files()
}

test "random sessions print what the model does, and the files hold only its values" (
  seed: u32,
  layout: Layout,
) with scenarios {
  set_time_limit(120s)
  with_empty_store(layout, () => {
    var author = Author.new(seed)
    for _ in 0..3 { author.play_run(120) }
  })
}

test "two erasures leave every field reading the same in either order" (seed: u32) with scenarios {
  set_time_limit(120s)
  var listings = List<Text>()
  for is_reversed in [false, true] {
    with_empty_store(() => {
      var author = Author.new(seed)
      var pair = [author.person(), author.person()]
      author.play_past(pair[0])
      if is_reversed { pair.reverse() }
      expect run("erase {pair[0]}\nerase {pair[1]}\n").stderr == ""

      listing = run(author.survey().0.trim_suffix("receipts\n"))
      expect listing.exit_code == 0
      listings.push(listing.stdout)
    })
  }

  expect listings[0] == listings[1]
}
