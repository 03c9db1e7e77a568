// These tests run the real main on a simulated machine.
import server/scenarios {
  CommandResult, becomes_true, check_all_or_nothing, check_concurrent, count_files_containing,
  power_loss, read_file, remove_file, run_command, start_command, write_file,
}
import ./disk { Layout }
import ./entry { Commit }
import ./scenes { first_answer, run, start_run, with_empty_store }

const intake = """
  ann: begin
  ann: set ada/application.email "ada@example.org"
  ann: set bob/application.email "bob@example.org"
  ann: commit
  ann: begin
  ann: copy ada/application.email to desk/badge.email
  ann: commit
  ann: begin
  ann: set bob/application.phone "555-0199"
  ann: commit
  ann: begin
  ann: set ada/application.email "lovelace@example.org"
  ann: copy desk/badge.email to bob/referee.email
  ann: commit
  """

// Runs a scene on a store that has the intake's four commits, by default each in a file of its own.
fn with_store(layout: Layout = :one_entry_each, scene: fn()) {
  with_empty_store(layout, () => {
    expect run(intake).exit_code == 0
    scene()
  })
}

test "each layout puts the intake in other files" with scenarios {
  layout = each(Layout.all)
  with_store(layout, () => {
    expect disk.commit_files() == match layout {
      :one_entry_each => [1, 2, 3, 4]
      :about_two_each => [1, 1, 2, 2]
      :several_each => [1, 1, 1, 2]
      :one_file => [1, 1, 1, 1]
    }
  })
}

test "a later run reads every moment" with scenarios {
  with_store(() => {
    expect run("get desk/badge.email at 1\nget desk/badge.email") == CommandResult {
      stdout: "desk/badge.email = [unset]\ndesk/badge.email = \"ada@example.org\"\n",
    }
  })
}

test "snapshots, a field's history and a value's origins" with scenarios {
  lines = """
    show at 0
    show at 2
    ann: begin
    ann: delete bob/application.phone
    ann: commit
    show bob
    show ada at 3
    history bob/application.phone
    history bob/nickname
    trace bob/referee.email
    trace bob/referee.email at 3
    """
  stdout = """
    moment 0
    moment 2
      ada/application.email = "ada@example.org"
      bob/application.email = "bob@example.org"
      desk/badge.email = "ada@example.org"
    ann: committed moment 5
    moment 5
      bob/application.email = "bob@example.org"
      bob/referee.email = "ada@example.org"
    moment 3
      ada/application.email = "ada@example.org"
    bob/application.phone at 3 = "555-0199"
    bob/application.phone at 5 = [deleted]
    bob/nickname = [unset]
    bob/referee.email at 4 = "ada@example.org"
      copied from desk/badge.email at 2
      copied from ada/application.email at 1
    bob/referee.email = [unset]

    """
  with_store(() => { expect run(lines) == CommandResult { stdout } })
}

test "a script goes on after a refusal, and exits with 1" with scenarios {
  lines = """
    ann: begin
    ben: begin
    ann: delete bob/application.phone
    ben: set bob/application.phone "555-0100"
    ann: commit
    ben: commit
    get bob/application.phone at 6
    ben: begin
    ben: get bob/application.phone
    ben: commit
    """
  stdout = """
    ann: committed moment 5
    ben: refused: another commit changed the same field first
    refused: that moment hasn't come yet
    ben: bob/application.phone = [deleted]
    ben: committed, with nothing to write

    """
  with_store(() => {
    expect run(lines) == CommandResult { exit_code: 1, stdout }
    expect run("ann: begin")
      == CommandResult { exit_code: 1, stdout: "ann: aborted, since the script ended\n" }
  })
}

test "a mistake stops the script, and its message doesn't repeat the value" with scenarios {
  with_store(() => {
    expect run("ann: begin\nann: set ada/phone 555-0123\nann: commit") == CommandResult {
      exit_code: 2,
      stderr: "lethe: line 2: expected one value in double quotes, written as in JSON\n",
    }

    expect run_command("run db absent")
      == CommandResult { exit_code: 2, stderr: "lethe: \"absent\": no such file or folder\n" }
  })
}

test "a commit that's missing from the middle of the log is damage" with scenarios {
  with_store(() => {
    write_file("db/000003.log", "")
    expect run("")
      == CommandResult { exit_code: 3, stderr: "lethe: \"000004.log\" is damaged at line 1\n" }
  })
}

type Edit = tabs_to_spaces | last_value_retyped

test "an edited log is refused, and has every commit once the edit is undone" with scenarios {
  with_store(:one_file, () => {
    listing = run(every_moment)
    log = disk.log_texts()[0]
    (edited, line) = match each(Edit.all) {
      :tabs_to_spaces => (log.replace("\t", " "), 1)
      :last_value_retyped => (log.replace("lovelace", "byron"), 4)
    }

    write_file("db/000001.log", edited)
    expect run("show")
      == CommandResult { exit_code: 3, stderr: "lethe: \"000001.log\" is damaged at line {line}\n" }
    expect disk.log_texts() == [edited]

    write_file("db/000001.log", log)
    expect run(every_moment) == listing
  })
}

const change = """
  ann: begin
  ann: set cy/application.email "cy@example.org"
  ann: delete bob/application.phone
  ann: commit
  """

test "whatever fails, a commit is kept whole or not at all" with scenarios {
  set_time_limit(120s)
  with_store(each(Layout.all), () => {
    write_file("look", "get cy/application.email\nget bob/application.phone")
    check_all_or_nothing("run db", input: change, reads: ["run db look"])
  })
}

test "two runs at once act as if one ran after the other" with scenarios {
  with_store(
    () => check_concurrent(
      "run db",
      "run db",
      busy: ["another run is using the store"],
      first_input: change,
      second_input: intake,
    )
  )
}

const ada_receipt =
  "receipt 1: erased ada: 4 versions (2 copies), 3 log entries, 3 files, 0 transactions stopped\n"

fn files_with_ada() -> Int {
  count_files_containing("ada@example.org") + count_files_containing("lovelace@example.org")
}

const every_moment = "show at 1\nshow at 2\nshow at 3\nshow at 4"

// What a listing should look like once Ada is erased.
fn blanked(listing: Str) -> Text {
  listing.replace(`"ada@example.org"`, "[erased]").replace(`"lovelace@example.org"`, "[erased]")
}

test "an erasure blanks the person in every file and moment, and nothing else" with scenarios {
  with_store(() => {
    before = run(every_moment).stdout
    untouched = read_file("db/000003.log")
    expect files_with_ada() == 4

    expect run_command("erase db ada") == CommandResult { stdout: ada_receipt }
    expect files_with_ada() == 0
    expect read_file("db/000003.log") == untouched

    power_loss()
    expect run(every_moment) == CommandResult { stdout: blanked(before) }
    expect run("receipts") == CommandResult { stdout: ada_receipt }
  })
}

test "a transaction that read the person can't commit, and the others can" with scenarios {
  lines = """
    ann: begin
    ben: begin
    ann: get desk/badge.email
    ann: set desk/note "write to ada@example.org"
    ben: copy bob/application.phone to desk/badge.phone
    erase ada
    ann: commit
    ben: get desk/badge.email
    ben: commit
    """
  stdout = """
    ann: desk/badge.email = "ada@example.org"
    ann: stopped by the erasure
    receipt 1: erased ada: 4 versions (2 copies), 3 log entries, 3 files, 1 transaction stopped
    ann: refused: an erasure stopped this transaction
    ben: desk/badge.email = [erased]
    ben: committed moment 5

    """
  with_store(() => {
    expect run(lines) == CommandResult { exit_code: 1, stdout }
    expect files_with_ada() == 0
  })
}

test "a mistyped name gets no receipt, and a repeat gets the same one" with scenarios {
  with_store(() => {
    expect run_command("erase db adda") == CommandResult {
      exit_code: 1,
      stdout: "refused: the store holds no value of that person's\n",
    }

    expect run_command("erase db Ada").exit_code == 2
    expect run_command("erase bd ada").exit_code == 3

    expect run_command("erase db ada").stdout == ada_receipt
    expect run_command("erase db ada")
      == CommandResult { stdout: "nothing more to erase since {ada_receipt}" }

    // Ada's receipt isn't given out for a name that only begins alike.
    expect run_command("erase db {each("ad", "ada-2")}") == CommandResult {
      exit_code: 1,
      stdout: "refused: the store holds no value of that person's\n",
    }
  })
}

test "another run's erasure isn't confirmed while a transaction is open" with scenarios {
  with_store(() => {
    session = start_command("run db")
    session.type_text("ann: begin\nann: get ada/application.email\n")
    expect becomes_true(1s, () => session.stdout().contains("lovelace"))

    expect run_command("erase db ada")
      == CommandResult { exit_code: 3, stderr: "lethe: another run is using the store\n" }
  })
}

test "whatever fails, an erasure happens whole or not at all" with scenarios {
  set_time_limit(120s)
  with_store(each(Layout.all), () => {
    write_file("look", "{every_moment}\nreceipts")
    check_all_or_nothing("erase db ada", reads: ["run db look"])
  })
}

test "whatever fails, a receipt means that no file holds the person" with scenarios {
  with_store(() => {
    before = run(every_moment).stdout
    first_try = simulate(() => run_command("erase db ada"))
    if first_try.stdout != "" {
      expect first_try.stdout == ada_receipt and files_with_ada() == 0
    }

    expect run_command("erase db ada").stdout.trim_prefix("nothing more to erase since ")
      == ada_receipt
    expect files_with_ada() == 0
    power_loss()
    expect run("{every_moment}\nreceipts")
      == CommandResult { stdout: blanked(before) + ada_receipt }
  })
}

// The failure may leave Bob's or Cy's values in a half-written copy of a file, or in a torn entry.
test "what a failed run leaves behind doesn't escape a later erasure" with scenarios {
  set_time_limit(120s)
  with_store(each(Layout.all), () => {
    _ = simulate(() => run("{change}\nerase ada\n"))
    expect run("{change}\nerase bob\nerase cy\n").exit_code == 0
    expect count_files_containing("bob@example") + count_files_containing("cy@example") == 0
  })
}

test "a killed erasure is finished before the next read" with scenarios {
  with_store(() => {
    // A kill after the first rewrite leaves the two older files as they were, and no confirmation.
    first = read_file("db/000001.log") else panic("the intake wrote it")
    second = read_file("db/000002.log") else panic("the intake wrote it")
    settings = disk.settings_text()
    expect run_command("erase db ada").exit_code == 0
    write_file(disk.settings_path, settings)
    write_file("db/000001.log", first)
    write_file("db/000002.log", second)
    remove_file("db/000006.log")

    expect run("get ada/application.email at 1\nreceipts") == CommandResult {
      stdout: "ada/application.email = [erased]\n{ada_receipt}",
      stderr: "finished erasure 1, which had been cut short\n",
    }

    expect files_with_ada() == 0
  })
}

test "a killed erasure's receipt still counts the transaction that it stopped" with scenarios {
  with_store(() => {
    settings = disk.settings_text()
    expect run("ben: begin\nben: get desk/badge.email\nerase ada\nben: abort").exit_code == 0
    write_file(disk.settings_path, settings)
    remove_file("db/000006.log")

    expect run("receipts").stdout == ada_receipt.replace("0 transactions", "1 transaction")
  })
}

test "an earlier file that's put back after an erasure is never read out" with scenarios {
  with_store(() => {
    name = "db/00000{each(1, 2, 4)}.log"
    backup = read_file(name) else panic("the intake wrote it")
    expect run_command("erase db ada").exit_code == 0
    write_file(name, backup)

    result = run(every_moment)
    expect result.exit_code == 3 and result.stdout == ""
  })
}

test "a killed erasure isn't confirmed in a store that's refused" with scenarios {
  with_store(() => {
    backup = disk.log_texts()[0]
    expect run_command("erase db ada").exit_code == 0
    sound = disk.log_texts()[0]
    settings = disk.settings_text()
    bob_receipt = run_command("erase db bob").stdout

    // Bob's erasure was killed before it reached the first file, which is then swapped by mistake.
    write_file(disk.settings_path, settings)
    remove_file("db/000008.log")
    write_file("db/000001.log", backup)
    expect run("receipts").exit_code == 3

    write_file("db/000001.log", sound)
    expect run("receipts") == CommandResult {
      stdout: ada_receipt + bob_receipt,
      stderr: "finished erasure 2, which had been cut short\n",
    }

    expect count_files_containing("bob@example.org") == 0
  })
}

test "a copy of a file that's made during a run holds up the receipt" with scenarios {
  with_store(() => {
    session = start_run()
    write_file("db/backup", "ada@example.org")
    session.type_text("erase ada\n")
    expect session.wait_for_exit(1m) == 3 and session.stdout() == first_answer

    remove_file("db/backup")
    expect run("receipts").stdout == ada_receipt
  })
}

const may_have_begun =
  "; the erasure of ada may have begun, and isn't confirmed, so ask for it again\n"

test "an erasure that fails over a stray file says that it may have begun" with scenarios {
  with_store(() => {
    session = start_run()
    write_file("db/.DS_Store", "")
    session.type_text("erase ada\n")

    cause = `lethe: ".DS_Store" isn't one of the store's files, so move it out of the folder`
    expect session.wait_for_exit(1m) == 3 and session.stdout() == first_answer
    expect session.stderr() == cause + may_have_begun

    // This one can't open the store, so it changes nothing.
    expect run_command("erase db bob") == CommandResult { exit_code: 3, stderr: "{cause}\n" }

    remove_file("db/.DS_Store")
    expect run_command("erase db ada").stdout == "nothing more to erase since {ada_receipt}"
  })
}

test "a refusal for an emptied file tells of an erasure that's unconfirmed" with scenarios {
  with_store(() => {
    // The run was killed once the checkpoint had the confirmation's file, but not yet the receipt.
    settings = disk.settings_text().replace(`"files":4`, `"files":6`)
    expect run_command("erase db ada").exit_code == 0
    write_file(disk.settings_path, settings)
    write_file("db/000006.log", "")

    cause = `lethe: "000006.log" has held an entry, and no longer has a whole one`
    expect run("show") == CommandResult { exit_code: 3, stderr: cause + may_have_begun }
  })
}

test "a file that's replaced during a run is reported, and gets no receipt" with scenarios {
  with_store(() => {
    session = start_run()
    write_file("db/000002.log", entry.encode(:commit(Commit {
      moment: each(0, 3, 23),
      versions: [],
    })))

    session.type_text("erase ada\n")

    expect session.wait_for_exit(1m) == 3 and session.stdout() == first_answer
    expect session.stderr()
      == "lethe: \"000002.log\" was changed by something else during this run{may_have_begun}"
  })
}

test "a copy that's named like the next log file holds up the receipt" with scenarios {
  with_store(:one_file, () => {
    session = start_run()
    write_file("db/000002.log", disk.log_texts()[0])
    session.type_text("erase ada\n")
    session.close_input()
    expect (session.wait_for_exit(1m), session.stdout()) == (3, first_answer)

    remove_file("db/000002.log")
    expect run("receipts").stdout == ada_receipt.replace("3 files", "1 file")
  })
}

test "a receipt isn't repeated once the values are back in the folder" with scenarios {
  with_store(() => {
    backup = disk.log_texts()[0]
    session = start_command("run db")
    session.type_text("erase ada\n")
    expect becomes_true(1s, () => session.stdout() == ada_receipt)
    write_file(each("db/backup", "db/000001.log"), backup)
    session.type_text("erase ada\n")
    session.close_input()
    expect (session.wait_for_exit(1m), session.stdout()) == (3, ada_receipt)
  })
}

test "a commit that starts a new file isn't confirmed where it can't be read back" with scenarios {
  with_store(() => {
    session = start_run()
    if each(true, false) {
      write_file("db/000005.log", disk.log_texts()[0])
    } else {
      remove_file("db/000004.log")
    }

    session.type_text(change)
    session.close_input()
    expect (session.wait_for_exit(1m), session.stdout()) == (3, first_answer)
  })
}

test "an erasure and another run act as if one ran after the other" with scenarios {
  with_store(
    () => check_concurrent(
      "erase db ada",
      "run db",
      busy: ["another run is using the store"],
      second_input: intake,
    )
  )
}
