// What the commands answer on a sound store, alone and two at a time. scenes.tests says where the
// other tests of main are.
import server/scenarios {
  CommandResult, becomes_true, check_concurrent, power_loss, read_file, run_command, start_command,
}
import ./intake {
  ada_receipt, blanked, every_moment, files_with_ada, intake_script, later_commit, with_intake,
}
import ./scenes { run }

test "a later run reads every moment" with scenarios {
  with_intake(() => {
    expect run("get desk/badge.email at 1\nget desk/badge.email") == CommandResult {
      stdout: "desk/badge.email = [unset]\ndesk/badge.email = \"ada@example.org\"\n",
    }
  })
}

test "snapshots, a field's history and a value's origins" with scenarios {
  lines = """
    show at 0
    show at 2
    ann: begin
    ann: delete bob/application.phone
    ann: commit
    show bob
    show ada at 3
    history bob/application.phone
    history bob/nickname
    trace bob/referee.email
    trace bob/referee.email at 3
    """
  stdout = """
    moment 0
    moment 2
      ada/application.email = "ada@example.org"
      bob/application.email = "bob@example.org"
      desk/badge.email = "ada@example.org"
    ann: committed moment 5
    moment 5
      bob/application.email = "bob@example.org"
      bob/referee.email = "ada@example.org"
    moment 3
      ada/application.email = "ada@example.org"
    bob/application.phone at 3 = "555-0199"
    bob/application.phone at 5 = [deleted]
    bob/nickname = [unset]
    bob/referee.email at 4 = "ada@example.org"
      copied from desk/badge.email at 2
      copied from ada/application.email at 1
    bob/referee.email = [unset]

    """
  with_intake(() => { expect run(lines) == CommandResult { stdout } })
}

test "a script goes on after a refusal, and exits with 1" with scenarios {
  lines = """
    ann: begin
    ben: begin
    ann: delete bob/application.phone
    ben: set bob/application.phone "555-0100"
    ann: commit
    ben: commit
    get bob/application.phone at 6
    ben: begin
    ben: get bob/application.phone
    ben: commit
    """
  stdout = """
    ann: committed moment 5
    ben: refused: another commit changed the same field first
    refused: that moment hasn't come yet
    ben: bob/application.phone = [deleted]
    ben: committed, with nothing to write

    """
  with_intake(() => {
    expect run(lines) == CommandResult { exit_code: 1, stdout }
    expect run("ann: begin")
      == CommandResult { exit_code: 1, stdout: "ann: aborted, since the script ended\n" }
  })
}

test "a mistake stops the script, and its message doesn't repeat the value" with scenarios {
  with_intake(() => {
    expect run("ann: begin\nann: set ada/phone 555-0123\nann: commit") == CommandResult {
      exit_code: 2,
      stderr: "lethe: line 2: expected one value in double quotes, written as in JSON\n",
    }

    expect run_command("run db absent")
      == CommandResult { exit_code: 2, stderr: "lethe: \"absent\": no such file or folder\n" }
  })
}

test "init exits with 3 if there's a store already" with scenarios {
  with_intake(() => {
    expect run_command("init db")
      == CommandResult { exit_code: 3, stderr: "lethe: a new store needs an empty folder\n" }
  })
}

test "two runs at once act as if one ran after the other" with scenarios {
  with_intake(
    () => check_concurrent(
      "run db",
      "run db",
      busy: ["another run is using the store"],
      first_input: later_commit,
      second_input: intake_script,
    )
  )
}

test "an erasure blanks the person in every file and moment, and nothing else" with scenarios {
  with_intake(() => {
    before = run(every_moment).stdout
    untouched = read_file("db/000003.log")
    expect files_with_ada() == 4

    expect run_command("erase db ada") == CommandResult { stdout: ada_receipt }
    expect files_with_ada() == 0
    expect read_file("db/000003.log") == untouched

    power_loss()
    expect run(every_moment) == CommandResult { stdout: blanked(before) }
    expect run("receipts") == CommandResult { stdout: ada_receipt }
  })
}

test "a transaction that read the person can't commit, and the others can" with scenarios {
  lines = """
    ann: begin
    ben: begin
    ann: get desk/badge.email
    ann: set desk/note "write to ada@example.org"
    ben: copy bob/application.phone to desk/badge.phone
    erase ada
    ann: commit
    ben: get desk/badge.email
    ben: commit
    """
  stdout = """
    ann: desk/badge.email = "ada@example.org"
    ann: stopped by the erasure
    receipt 1: erased ada: 4 versions (2 copies), 3 log entries, 3 files, 1 transaction stopped
    ann: refused: an erasure stopped this transaction
    ben: desk/badge.email = [erased]
    ben: committed moment 5

    """
  with_intake(() => {
    expect run(lines) == CommandResult { exit_code: 1, stdout }
    expect files_with_ada() == 0
  })
}

test "a mistyped name gets no receipt, and a repeat gets the same one" with scenarios {
  with_intake(() => {
    expect run_command("erase db adda") == CommandResult {
      exit_code: 1,
      stdout: "refused: the store holds no value of that person's\n",
    }

    expect run_command("erase db Ada").exit_code == 2
    expect run_command("erase bd ada").exit_code == 3

    expect run_command("erase db ada").stdout == ada_receipt
    expect run_command("erase db ada")
      == CommandResult { stdout: "nothing more to erase since {ada_receipt}" }

    // Ada's receipt isn't given out for a name that only begins alike.
    expect run_command("erase db {each("ad", "ada-2")}") == CommandResult {
      exit_code: 1,
      stdout: "refused: the store holds no value of that person's\n",
    }
  })
}

test "another run's erasure isn't confirmed while a transaction is open" with scenarios {
  with_intake(() => {
    session = start_command("run db")
    session.type_text("ann: begin\nann: get ada/application.email\n")
    expect becomes_true(1s, () => session.stdout().contains("lovelace"))

    expect run_command("erase db ada")
      == CommandResult { exit_code: 3, stderr: "lethe: another run is using the store\n" }
  })
}

test "an erasure and another run act as if one ran after the other" with scenarios {
  with_intake(
    () => check_concurrent(
      "erase db ada",
      "run db",
      busy: ["another run is using the store"],
      second_input: intake_script,
    )
  )
}
