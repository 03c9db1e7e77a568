// Takes a store's log back in time between runs, by removing its files or putting old ones back.
import server/scenarios { CommandResult, remove_file, run_command }
import ./disk { Layout }
import ./main as lethe

fn with_empty_store(layout: Layout, scene: fn()) {
  scenarios.run(lethe.main, autostart: false, () => {
    disk.create_store(layout)
    scene()
  })
}

fn run(lines: Str) -> CommandResult { run_command("run db", input: lines) }

fn commit_of(person: Str) -> Text { "s: begin\ns: set {person}/name \"{person}'s\"\ns: commit\n" }

fn missing(file: Int) -> CommandResult {
  CommandResult { exit_code: 3, stderr: "lethe: \"{file.zero_pad(6)}.log\" is missing\n" }
}

test "a store that has lost its last file, or all of them, is refused" with scenarios {
  with_empty_store(:one_entry_each, () => {
    expect run(commit_of("ada").repeat(3)).exit_code == 0
    remove_file("db/000003.log")
    expect run(commit_of("bob")) == missing(3)
    expect run_command("erase db ada") == missing(3)

    remove_file("db/000002.log")
    remove_file("db/000001.log")
    expect run("show") == missing(1)
  })
}
