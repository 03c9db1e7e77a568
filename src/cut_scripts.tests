// Runs scripts that end early, as when the program that was writing one has died.
import server/scenarios { CommandResult, run_command, write_file }
import ./disk
import ./main as lethe

type Source = standard_input | file

fn run_from(source: Source, script: [u8]) -> CommandResult {
  match source {
    :standard_input => run_command("run db", input: script)
    :file => {
      write_file("script", script)
      run_command("run db script")
    }
  }
}

const intake = """
  s: begin
  s: set c104/name "Bo Marsh"
  s: set c1042/name "Ada Quill"
  s: commit

  """

test "an erase line with no newline erases nobody, and earlier commits stay" with scenarios {
  scenarios.run(lethe.main, autostart: false, () => {
    source = each(Source.all)
    disk.create_store(:one_file)
    expect run_from(source, "{intake}erase c104") == CommandResult {
      exit_code: 2,
      stdout: "s: committed moment 1\n",
      stderr: "lethe: line 5: expected a newline after `erase PERSON`, which may be cut short\n",
    }

    stdout = """
      receipt 1: erased c1042: 1 version (0 copies), 1 log entry, 1 file, 0 transactions stopped
      moment 1
        c104/name = "Bo Marsh"
        c1042/name = [erased]

      """
    expect run_from(source, "receipts\nerase c1042\nshow") == CommandResult { stdout }
  })
}
