// Helpers for the tests that run the real main on a simulated machine, with a store named db.
// Those tests are filed by what they try:
// - the answers of a sound store: main, letters (`compose`), corrections (savepoints), and
//   sessions, which compares random scripts with the model;
// - a script that's cut short or changes: cut_scripts and changed_scripts;
// - a kill, a power cut or a failing disk: recovery;
// - a folder that changes during a run: log_changed_in_run;
// - a log that changes between runs: log_ends if it still opens, log_damaged if it's refused for a
//   bad line, and log_gone_back if it's refused for what it has lost.
import server/scenarios { CommandResult, HostProcess, becomes_true, run_command, start_command }
import ./disk { Layout }
import ./main as lethe

pub fn with_machine(scene: fn()) { scenarios.run(lethe.main, autostart: false, scene) }

pub fn with_empty_store(layout: Layout = :one_file, scene: fn()) {
  with_machine(() => {
    expect run_command("init db --file-bytes {layout.file_bytes}") == CommandResult {}
    scene()
  })
}

pub fn run(lines: Str) -> CommandResult { run_command("run db", input: lines) }

// What `start_run` leaves in the run's output.
pub const first_answer = "moment 0\n"

// Returns a run that has opened the store, and is waiting for more lines.
pub fn start_run() -> HostProcess {
  session = start_command("run db")
  session.type_text("show at 0\n")
  expect becomes_true(1s, () => session.stdout() == first_answer)
  session
}
