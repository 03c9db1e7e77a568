// Runs the real main on random scripts of interleaved sessions, and compares it with the model.
import random
import server/scenarios { count_files_containing, run_command }
import ./main as lethe
import ./model { Model }

const session_names: List<Text> = ["ann", "ben", "cat"]
const people: List<Text> = ["ada", "bob", "cy", "desk"]

// Writes a script, and what the model says that it should print.
type Author {
  rng: random.Rng,
  model: Model,
  values: List<Text> = [],  // No value is typed twice, so each can be looked for in the files.
  script: Text = "",
  expected: Text = "",
}

fn Author.pick(edit self, choices: [Text]) -> Text { choices[@rng.below(choices.size)] }

fn Author.field(edit self) -> Text { "{@pick(people)}/{@rng.below(3)}" }

fn Author.add_step(edit self, session: Str) {
  (field, other) = (@field(), @field())
  at: Int? = if @rng.below(3) == 0 { @rng.below(@model.now() + 1) } else { none }
  lookup = if at is some(moment) { "{field} at {moment}" } else { field }
  if not @model.is_in_transaction(session) {
    @script += "{session}: begin\n"
    @model.begin(session)
  }

  match @rng.below(16) {
    0..=3 => {
      value = "\"value {@values.size}\""
      @values.push(value)
      @script += "{session}: set {field} {value}\n"
      @model.set(session, field, value)
    }
    4..=8 => {
      @script += "{session}: copy {lookup} to {other}\n"
      @model.copy_value(session, field, at, other)
    }
    9 => {
      @script += "{session}: get {lookup}\n"
      @expected += @model.get(session, field, at)
    }
    10 => {
      @script += "{session}: delete {field}\n"
      @model.set(session, field, "[deleted]")
    }
    11 => {
      @script += "{session}: abort\n"
      @model.abort(session)
    }
    else => {
      @script += "{session}: commit\n"
      @expected += @model.commit(session)
    }
  }
}

fn Author.write_run(edit self) {
  (@script, @expected) = ("", "")
  for _ in 0..100 {
    if @rng.below(25) == 0 {
      person = @pick(people)
      @script += "erase {person}\n"
      @expected += @model.erase(person) catch e { "refused: {e.reason}\n" }
    } else {
      session = @pick(session_names)
      @add_step(session) catch e { @expected += "{session}: refused: {e.reason}\n" }
    }
  }

  for moment in 0..=@model.now() {
    @script += "show at {moment}\n"
    @expected += @model.show(moment)
  }

  @expected += @model.end_run()
}

test "random sessions print what the model does, and the files hold only its values" (
  seed: u32,
  has_one_file: Bool,
) with scenarios {
  set_time_limit(120s)
  scenarios.run(lethe.main, autostart: false, () => {
    expect run_command("init db --file-bytes {if has_one_file { 1_000_000 } else { 1 }}").exit_code
      == 0
    var author = Author { rng: random.new(seed), model: Model.new(has_one_file) }
    for _ in 0..3 {
      author.write_run()
      result = run_command("run db", input: author.script)
      expect result.stdout == author.expected and result.stderr == ""
    }

    for value in author.values {
      expect (count_files_containing(value) > 0) == author.model.holds(value)
    }
  })
}
