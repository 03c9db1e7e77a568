// Erases from random stores while the machine fails, and compares what's left with the model.
import server/scenarios { CommandResult, power_loss, run_command }
import ./disk { Layout }
import ./main as lethe
import ./sessions { Author }

// An erasure that's about to be tried, with the store as it is and as it should become.
type Trial { command: Text, receipt: Text, before: Author, after: Author }

fn Trial.new(seed: u32, layout: Layout) -> Trial {
  disk.create_store(layout)
  var before = Author.new(seed)
  person = before.person()
  before.play_past(person)

  var after = before
  receipt = after.predict_erasure(person)
  expect receipt.starts_with("receipt ") and not receipt.starts_with("receipt 1:")
  Trial { command: "erase db {person}", receipt, before, after }
}

// A run that failed prints nothing. Any answer has to be whole, and means that the files are clean.
fn Trial.check_answer(self, result: CommandResult, answer: Str) {
  if result.stdout != "" or result.exit_code == 0 {
    expect result.stdout == answer
    @after.check_files()
  }
}

// The erasure has to outlast a power cut, and leave a store that goes on working.
fn Trial.check_finished(edit self) {
  @after.check_files()
  power_loss()
  (survey, stdout) = @after.survey()
  expect run_command("run db", input: survey) == CommandResult { stdout }
  @after.play_run(20)
}

fn erase_while_failing(seed: u32, layout: Layout) {
  scenarios.run(lethe.main, autostart: false, () => {
    var trial = Trial.new(seed, layout)
    first_try = simulate(() => run_command(trial.command))
    trial.check_answer(first_try, trial.receipt)

    (survey, as_before) = trial.before.survey()
    seen = run_command("run db", input: survey).stdout
    if seen == as_before {
      expect first_try.stdout == ""
      trial.before.check_files()
      expect run_command(trial.command) == CommandResult { stdout: trial.receipt }
    } else {
      expect seen == trial.after.survey().1
    }

    trial.check_finished()
  })
}

test "whatever fails, an erasure from a random store happens whole or not at all" (
  seed: u32,
  layout: Layout,
) with scenarios {
  set_time_limit(120s)
  erase_while_failing(seed, layout)
}

// A generated store meets only a few of the faults, so one store is kept for a full search.
test "whatever fails, a later erasure happens whole or not at all" with scenarios {
  set_time_limit(120s)
  erase_while_failing(1, each(Layout.all))
}
