// The command line of lethe, a versioned store that can forget a person.
import cli
import io
import system
import ./engine { Engine }
import ./field { Name }
import ./input
import ./log_files { FileBytes }
import ./problem { Problem }
import ./runner { Outcome }
import ./script
import ./store { Store }
import ./unconfirmed { Cause, Unconfirmed }

// Nothing is committed or erased in memory alone.
claim never uses Engine.commit except [Store.commit]
claim never uses Engine.erase except [Store.erase]

// Keeps every version of people's fields, and can erase one person from all of them.
type Command =
  | init(store: cli.File, Init)              // make a new store in an empty folder
  | run(store: cli.File, script: cli.File?)  // run a script, or standard input
  | erase(store: cli.File, person: Name)     // erase a person, and print the receipt

data Init {
  file_bytes: FileBytes = 1_000_000,  // start a new log file after N bytes
}

Command is cli.Cli
Init is cli.Cli

const exit_refused: u8 = 1
const exit_bad_script: u8 = 2
const exit_store_failed: u8 = 3

// These are the runtime's own codes for output that can't be written.
const exit_output_lost: u8 = 101
const exit_pipe_closed: u8 = 141

type BadScript { message: Text }

// The script is opened first, since its file could change while the run waits for the store.
fn run_script(folder: Path, path: Path?) -> Outcome {
  var lines = input.open(path) catch e { fail BadScript { message: "{e}" } }
  var opened = store.open(folder)
  var outcome = Outcome.done, line_number = 0
  while (lines.read_line() catch e { fail BadScript { message: "{e}" } }) is some(line) {
    line_number += 1
    command = script.parse(line) catch mistake {
      fail BadScript { message: "line {line_number}: {mistake.message}" }
    }

    if command is some(found) and runner.run(edit opened, found) is :refused { outcome = :refused }
  }

  if runner.finish(opened) is :refused { :refused } else { outcome }
}

fn perform(command: Command) -> Outcome {
  match command {
    :init(folder, options) => {
      log_files.create(folder.path(), options.file_bytes)
      :done
    }
    :run(folder, file) => run_script(folder.path(), file?.path())
    :erase(folder, person) => {
      var opened = store.open(folder.path())
      runner.run(edit opened, :erase(person))
    }
  }
}

fn exit_code_of(cause: Cause) -> u8 {
  match cause {
    :store(_) => exit_store_failed
    :output(error) => if error.reason is :closed { exit_pipe_closed } else { exit_output_lost }
  }
}

fn main() -> u8 {
  system.private_file_modes()
  command = cli.read<Command>("lethe") catch e { return cli.report(e) }
  outcome = perform(command) catch failure {
    return match failure {
      BadScript(bad) => io.report(exit_bad_script, "lethe: {system.unquoted_line(bad.message)}")
      Problem(problem) => io.report(exit_store_failed, "lethe: {problem}")
      io.Error(error) => io.report(exit_store_failed, "lethe: {error}")
      Unconfirmed(unconfirmed) => io.report(exit_code_of(unconfirmed.cause), "lethe: {unconfirmed}")
    }
  }

  if outcome is :refused { exit_refused } else { 0 }
}
