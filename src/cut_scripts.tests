// Runs scripts that end early, as when the program that was writing one has died.
import server/scenarios { CommandResult, run_command, write_file }
import ./scenes { run, with_empty_store }

type Source = standard_input | file

fn run_from(source: Source, script: [u8]) -> CommandResult {
  match source {
    :standard_input => run_command("run db", input: script)
    :file => {
      write_file("script", script)
      run_command("run db script")
    }
  }
}

const intake = """
  s: begin
  s: set c104/name "Bo Marsh"
  s: set c1042/name "Ada Quill"
  s: commit

  """

test "an erase line with no newline erases nobody, and earlier commits stay" with scenarios {
  with_empty_store(() => {
    source = each(Source.all)
    expect run_from(source, "{intake}erase c104") == CommandResult {
      exit_code: 2,
      stdout: "s: committed moment 1\n",
      stderr: "lethe: line 5: expected a newline after `erase PERSON`, which may be cut short\n",
    }

    stdout = """
      receipt 1: erased c1042: 1 version (0 copies), 1 log entry, 1 file, 0 transactions stopped
      moment 1
        c104/name = "Bo Marsh"
        c1042/name = [erased]

      """
    expect run_from(source, "receipts\nerase c1042\nshow") == CommandResult { stdout }

    // Nor does it get a receipt repeated.
    repeat = run_from(source, "get c104/name\nerase c1042")
    expect (repeat.exit_code, repeat.stdout) == (2, "c104/name = \"Bo Marsh\"\n")
    expect repeat.stderr.contains("line 2: expected a newline")
  })
}

// Wherever one of these names is cut, what's left is another of them.
type Person = c | c1 | c10 | c104 | c1042

table Style | before: Str | after: Str {
  plain     | ""          | "\n"
  windows   | ""          | "\r\n"
  padded    | " \t"       | "  \n"
  comment   | "# "        | "\n"
}

type Line { person: Person, style: Style }

fn Line.text(self) -> Text { "{@style.before}erase {@person.name}{@style.after}" }

const byte_order_mark = "\u{feff}"

fn script_of(lines: [Line], has_mark: Bool) -> List<u8> {
  concat([if has_mark { byte_order_mark } else { "" }, lines.map(line => line.text()).join("")])
}

// Runs the first `size` bytes of a script, which have to erase just those whose lines are whole.
fn check_cut(source: Source, lines: [Line], has_mark: Bool, size: Int) {
  with_empty_store(() => {
    sets = Person.all.map(person => "s: set {person.name}/name \"kept\"\n")
    expect run_from(source, "s: begin\n{sets.join("")}s: commit").exit_code == 0
    _ = run_from(source, script_of(lines, has_mark)[..size])

    var erased = List<Person>()
    for index, line in lines {
      is_whole = script_of(lines[..index + 1], has_mark).size <= size
      if is_whole and line.style is not :comment { erased.push(line.person) }
    }

    listing = run_from(source, "show").stdout
    for person in Person.all {
      content = if erased.has(person) { "[erased]" } else { `"kept"` }
      expect listing.contains("  {person.name}/name = {content}\n")
    }
  })
}

test "a random script that's cut erases just those whose lines are whole" (
  source: Source,
  lines: List<Line>,
  has_mark: Bool,
  cut: u16,
) with scenarios {
  check_cut(source, lines, has_mark, Int(cut) % (script_of(lines, has_mark).size + 1))
}

test "a line that's cut at any byte erases nobody" with scenarios {
  lines = [Line { person: :c1042, style: each(Style.all) }]
  has_mark = each(false, true)
  check_cut(each(Source.all), lines, has_mark, each(0..=script_of(lines, has_mark).size))
}
