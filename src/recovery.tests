// Commits and erases while the machine fails, and checks what the next run finds.
import file_trees
import server/scenarios {
  CommandResult, becomes_true, check_all_or_nothing, count_files_containing, main_host, power_loss,
  read_file, remove_file, run_command, set_disk_fault, start_command, write_file,
}
import ./disk { Layout }
import ./intake { ada_receipt, blanked, every_moment, files_with_ada, later_commit, with_intake }
import ./scenes { run, with_empty_store }
import ./sessions { Author }

test "whatever fails, a commit is kept whole or not at all" with scenarios {
  set_time_limit(120s)
  with_intake(each(Layout.all), () => {
    write_file("look", "get cy/application.email\nget bob/application.phone")
    check_all_or_nothing("run db", input: later_commit, reads: ["run db look"])
  })
}

test "whatever fails, an erasure happens whole or not at all" with scenarios {
  set_time_limit(120s)
  with_intake(each(Layout.all), () => {
    write_file("look", "{every_moment}\nreceipts")
    check_all_or_nothing("erase db ada", reads: ["run db look"])
  })
}

test "whatever fails, a receipt means that no file holds the person" with scenarios {
  with_intake(() => {
    before = run(every_moment).stdout
    first_try = simulate(() => run_command("erase db ada"))
    if first_try.stdout != "" {
      expect first_try.stdout == ada_receipt and files_with_ada() == 0
    }

    expect run_command("erase db ada").stdout.trim_prefix("nothing more to erase since ")
      == ada_receipt
    expect files_with_ada() == 0
    power_loss()
    expect run("{every_moment}\nreceipts")
      == CommandResult { stdout: blanked(before) + ada_receipt }
  })
}

// The failure may leave Bob's or Cy's values in a half-written copy of a file, or in a torn entry.
test "what a failed run leaves behind doesn't escape a later erasure" with scenarios {
  set_time_limit(120s)
  with_intake(each(Layout.all), () => {
    _ = simulate(() => run("{later_commit}\nerase ada\n"))
    expect run("{later_commit}\nerase bob\nerase cy\n").exit_code == 0
    expect count_files_containing("bob@example") + count_files_containing("cy@example") == 0
  })
}

test "a killed erasure is finished before the next read" with scenarios {
  with_intake(() => {
    // A kill after the first rewrite leaves the two older files as they were, and no confirmation.
    first = read_file("db/000001.log") else panic("the intake wrote it")
    second = read_file("db/000002.log") else panic("the intake wrote it")
    settings = disk.settings_text()
    expect run_command("erase db ada").exit_code == 0
    write_file(disk.settings_path, settings)
    write_file("db/000001.log", first)
    write_file("db/000002.log", second)
    remove_file("db/000006.log")

    expect run("get ada/application.email at 1\nreceipts") == CommandResult {
      stdout: "ada/application.email = [erased]\n{ada_receipt}",
      stderr: "finished erasure 1, which had been cut short\n",
    }

    expect files_with_ada() == 0
  })
}

test "a killed erasure's receipt still counts the transaction that it stopped" with scenarios {
  with_intake(() => {
    settings = disk.settings_text()
    expect run("ben: begin\nben: get desk/badge.email\nerase ada\nben: abort").exit_code == 0
    write_file(disk.settings_path, settings)
    remove_file("db/000006.log")

    expect run("receipts").stdout == ada_receipt.replace("0 transactions", "1 transaction")
  })
}

// An erasure that's about to be tried on a random store, with the model of that store as it is and
// as it should become.
type Trial { person: Text, command: Text, receipt: Text, before: Author, after: Author }

fn Trial.new(seed: u32) -> Trial {
  var before = Author.new(seed)
  person = before.person()
  before.play_past(person)

  var after = before
  receipt = after.predict_erasure(person)
  expect receipt.starts_with("receipt ") and not receipt.starts_with("receipt 1:")
  Trial { person, command: "erase db {person}", receipt, before, after }
}

// A run that fails may get through only some of its lines, but any output means clean files.
fn Trial.check_answer(self, result: CommandResult, answer: Str) {
  if result.stdout != "" or result.exit_code == 0 {
    expect answer.starts_with(result.stdout) and result.stdout.ends_with("\n")
    if result.exit_code == 0 { expect result.stdout == answer }
    @after.check_files()
  }
}

// A run that has changed the log can't report a failure as if nothing had happened.
fn Trial.check_warning(self, result: CommandResult) {
  if result.exit_code == 3 {
    warning = "the erasure of {@person} may have begun, and isn't confirmed, so ask for it again"
    expect result.stderr.ends_with("; {warning}\n") and result.stdout == ""
  }
}

// The erasure has to outlast a power cut, and leave a store that goes on working.
fn Trial.check_finished(edit self) {
  @after.check_files()
  power_loss()
  (survey, stdout) = @after.survey()
  expect run(survey) == CommandResult { stdout }
  @after.play_run(20)
}

fn erase_while_failing(seed: u32, layout: Layout) {
  with_empty_store(layout, () => {
    var trial = Trial.new(seed)
    log = disk.log_texts().join("")
    first_try = simulate(() => run_command(trial.command))
    if disk.log_texts().join("") != log { trial.check_warning(first_try) }
    trial.check_answer(first_try, trial.receipt)

    (survey, as_before) = trial.before.survey()
    seen = run(survey).stdout
    if seen == as_before {
      expect first_try.stdout == ""
      trial.before.check_files()
      expect run_command(trial.command) == CommandResult { stdout: trial.receipt }
    } else {
      expect seen == trial.after.survey().1
    }

    trial.check_finished()
  })
}

test "whatever fails, an erasure from a random store happens whole or not at all" (
  seed: u32,
  layout: Layout,
) with scenarios {
  set_time_limit(120s)
  erase_while_failing(seed, layout)
}

// A generated store meets only a few of the faults, so one store is kept for a full search.
test "whatever fails, a later erasure happens whole or not at all" with scenarios {
  set_time_limit(120s)
  erase_while_failing(1, each(Layout.all))
}

// How far an erasure has got.
type Stage = logged | first_rewrite_begun | first_file_rewritten | last_file_rewritten

fn count_in_log(text: Str) -> Int { disk.log_texts().join("").count(text) }

// Only a run can raise this. A power cut may lower it, by undoing a killed run's last write.
fn erasure_progress() -> Int { count_in_log(`"erased"`) + count_in_log("erasure_") }

fn is_unconfirmed() -> Bool {
  count_in_log("erasure_begun") > count_in_log("erasure_confirmed")
}

fn has_unfinished_file() -> Bool {
  paths = main_host().edit_disk(fake => fake.files.keys())
  paths.any(path => file_trees.is_unfinished(path.trim_prefix("db/")))
}

// The syncs are slowed, so the kill lands when the latest write isn't yet durable.
fn Trial.kill_at(self, stage: Stage) {
  markers = count_in_log(`"erased"`)
  set_disk_fault(:slow(2s))
  program = start_command(@command)
  expect becomes_true(10m, () => match stage {
    :logged => is_unconfirmed()
    :first_rewrite_begun => is_unconfirmed() and has_unfinished_file()
    :first_file_rewritten => count_in_log(`"erased"`) > markers
    :last_file_rewritten => @after.agrees_with_log()
  })

  program.signal(:kill)
  expect program.wait_for_exit(1m) is not none and program.stdout() == ""
  set_disk_fault(:ok)
  expect is_unconfirmed()
}

fn resume_while_failing(seed: u32, layout: Layout, stage: Stage) {
  with_empty_store(layout, () => {
    var trial = Trial.new(seed)
    trial.kill_at(stage)
    progress = erasure_progress()
    erasures = count_in_log("erasure_begun")

    // This run only reads, but it has to finish the erasure first.
    (survey, as_after) = trial.after.survey()
    resumed = simulate(() => run(survey))
    if erasure_progress() > progress { trial.check_warning(resumed) }
    trial.check_answer(resumed, as_after)

    // A power cut can undo an entry that was never synced, and then the erasure hasn't begun.
    is_undone = stage is :logged and count_in_log("erasure_begun") < erasures
    expect run_command(trial.command).stdout
      == if is_undone { trial.receipt } else { "nothing more to erase since {trial.receipt}" }
    trial.check_finished()
  })
}

test "whatever fails while an erasure from a random store is resumed, it's finished" (
  seed: u32,
  layout: Layout,
  stage: Stage,
) with scenarios {
  set_time_limit(120s)
  resume_while_failing(seed, layout, stage)
}

test "whatever fails while an erasure is resumed, it's finished" with scenarios {
  set_time_limit(120s)
  resume_while_failing(each(1, wide_seed), :several_each, each(Stage.all))
}

const wide_seed: u32 = 109

// If an edit to the random sessions breaks this, find another seed.
test "the wide store's erasure takes several files, and several commits in one" with scenarios {
  with_empty_store(:several_each, () => {
    expect Trial.new(wide_seed).receipt.contains("7 log entries, 4 files")
  })
}
