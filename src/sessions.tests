// Runs the real main on random scripts of interleaved sessions, and compares it with the model.
import random
import server/scenarios { HostProcess, becomes_true, count_files_containing, start_command }
import ./disk { Layout }
import ./main as lethe
import ./model { Model }

const session_names: List<Text> = ["ann", "ben", "cat"]

// Some begin alike, and `ada-2/a` sorts before `ada/a` as text, though `ada` comes before `ada-2`.
const people: List<Text> = ["ada", "ada-2", "adam", "desk"]
const field_names: List<Text> = ["a", "a.b", "ada"]

// Writes a script, and what the model says that it should print.
type Author {
  rng: random.Rng,
  model: Model,
  values: List<Text> = [],  // No value is typed twice, so each can be looked for in the files.
  script: Text = "",        // The lines that the program hasn't been sent yet.
  expected: Text = "",      // All that this run should print.
}

fn Author.pick(edit self, choices: [Text]) -> Text { choices[@rng.below(choices.size)] }

fn Author.field(edit self) -> Text { "{@pick(people)}/{@pick(field_names)}" }

// It may be one that hasn't come yet.
fn Author.moment(edit self) -> Int? {
  if @rng.below(3) == 0 { @rng.below(@model.now() + 2) } else { none }
}

fn at_text(at: Int?) -> Text {
  if at is some(moment) { " at {moment}" } else { "" }
}

fn Author.add_step(edit self, session: Str) {
  (field, other, at) = (@field(), @field(), @moment())
  lookup = field + at_text(at)

  // Now and then a session begins twice, or forgets to.
  is_careless = @rng.below(30) == 0
  if @model.is_in_transaction(session) == is_careless {
    @script += "{session}: begin\n"
    @model.begin(session)
  }

  match @rng.below(16) {
    0..=3 => {
      value = "\"value {@values.size}\""
      @values.push(value)
      @script += "{session}: set {field} {value}\n"
      @model.set(session, field, value)
    }
    4..=8 => {
      @script += "{session}: copy {lookup} to {other}\n"
      @model.copy_value(session, field, at, other)
    }
    9 => {
      @script += "{session}: get {lookup}\n"
      @expected += @model.get(session, field, at)
    }
    10 => {
      @script += "{session}: delete {field}\n"
      @model.set(session, field, "[deleted]")
    }
    11 => {
      @script += "{session}: abort\n"
      @model.abort(session)
    }
    else => {
      @script += "{session}: commit\n"
      @expected += @model.commit(session)
    }
  }
}

fn Author.add_view(edit self) {
  (person, field, at) = (@pick(people), @field(), @moment())
  match @rng.below(8) {
    0 => {
      @script += "get {field}{at_text(at)}\n"
      @expected += @model.get_committed(field, at)
    }
    1..=2 => {
      @script += "show {person}{at_text(at)}\n"
      @expected += @model.show(person, at)
    }
    3 => {
      @script += "history {field}\n"
      @expected += @model.history(field)
    }
    4 => {
      @script += "receipts\n"
      @expected += @model.list_receipts()
    }
    else => {
      @script += "trace {field}{at_text(at)}\n"
      @expected += @model.origins(field, at)
    }
  }
}

// Reads every moment, every version and every receipt.
fn Author.add_survey(edit self) {
  for moment in 0..=@model.now() {
    @script += "show at {moment}\n"
    @expected += @model.show(none, moment)
  }

  for person in people {
    for name in field_names {
      field = "{person}/{name}"
      @script += "history {field}\ntrace {field}\n"
      @expected += @model.history(field) + @model.origins(field, none)
    }
  }

  @script += "receipts\n"
  @expected += @model.list_receipts()
}

// Sends the new lines, and waits for their answers.
fn Author.send(edit self, program: HostProcess) {
  program.type_text(replace(edit @script, ""))
  _ = becomes_true(1s, () => program.stdout().size >= @expected.size)
  expect program.stdout() == @expected
}

// It counts each value, since a copy may have to go while its original stays.
fn Author.check_files(self) {
  log = disk.log_texts().join("")
  for value in @values {
    held = @model.versions_holding(value)
    expect log.count(value) == held

    // This also looks in files outside the log, and in what a power cut would bring back.
    expect (count_files_containing(value) > 0) == (held > 0)
  }
}

// The files are searched as soon as the receipt is out, before a later line or run could tidy them.
fn Author.erase(edit self, program: HostProcess, person: Str) {
  @send(program)
  @script += "erase {person}\n"
  @expected += @model.erase(person, disk.commit_files()) catch e { "refused: {e.reason}\n" }
  @send(program)
  @check_files()
}

fn Author.play_run(edit self) {
  program = start_command("run db")
  @expected = ""
  for _ in 0..120 {
    match @rng.below(30) {
      0 => @erase(program, @pick(people))
      1..=5 => @add_view() catch e { @expected += "refused: {e.reason}\n" }
      else => {
        session = @pick(session_names)
        @add_step(session) catch e { @expected += "{session}: refused: {e.reason}\n" }
      }
    }
  }

  @add_survey()
  @send(program)
  program.close_input()
  @expected += @model.end_run()
  is_clean = not @expected.contains("refused: ") and not @expected.contains(": aborted")
  expect program.wait_for_exit(1s) == if is_clean { 0 } else { 1 }
  expect program.stdout() == @expected and program.stderr() == ""
  @check_files()
}

test "random sessions print what the model does, and the files hold only its values" (
  seed: u32,
  layout: Layout,
) with scenarios {
  set_time_limit(120s)
  scenarios.run(lethe.main, autostart: false, () => {
    disk.create_store(layout)
    var author = Author { rng: random.new(seed), model: Model.new() }
    for _ in 0..3 { author.play_run() }
  })
}
