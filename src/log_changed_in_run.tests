// Changes a store's folder while a run has it open.
import server/scenarios {
  CommandResult, becomes_true, remove_file, run_command, start_command, write_file,
}
import ./disk { Layout }
import ./entry { Commit }
import ./intake { ada_receipt, later_commit, may_have_begun, with_intake }
import ./scenes { first_answer, run, start_run }
import ./tampering { Change, tamper, with_notes }

test "a copy of a file that's made during a run holds up the receipt" with scenarios {
  with_intake(() => {
    session = start_run()
    write_file("db/backup", "ada@example.org")
    session.type_text("erase ada\n")
    expect session.wait_for_exit(1m) == 3 and session.stdout() == first_answer

    remove_file("db/backup")
    expect run("receipts").stdout == ada_receipt
  })
}

test "an erasure that fails over a stray file says that it may have begun" with scenarios {
  with_intake(() => {
    session = start_run()
    write_file("db/.DS_Store", "")
    session.type_text("erase ada\n")

    cause = `lethe: ".DS_Store" isn't one of the store's files, so move it out of the folder`
    expect session.wait_for_exit(1m) == 3 and session.stdout() == first_answer
    expect session.stderr() == cause + may_have_begun

    // This one can't open the store, so it changes nothing.
    expect run_command("erase db bob") == CommandResult { exit_code: 3, stderr: "{cause}\n" }

    remove_file("db/.DS_Store")
    expect run_command("erase db ada").stdout == "nothing more to erase since {ada_receipt}"
  })
}

test "a file that's replaced during a run is reported, and gets no receipt" with scenarios {
  with_intake(() => {
    session = start_run()
    write_file("db/000002.log", entry.encode(:commit(Commit {
      moment: each(0, 3, 23),
      versions: [],
    })))

    session.type_text("erase ada\n")

    expect session.wait_for_exit(1m) == 3 and session.stdout() == first_answer
    expect session.stderr()
      == "lethe: \"000002.log\" was changed by something else during this run{may_have_begun}"
  })
}

test "a copy that's named like the next log file holds up the receipt" with scenarios {
  with_intake(:one_file, () => {
    session = start_run()
    write_file("db/000002.log", disk.log_texts()[0])
    session.type_text("erase ada\n")
    session.close_input()
    expect (session.wait_for_exit(1m), session.stdout()) == (3, first_answer)

    remove_file("db/000002.log")
    expect run("receipts").stdout == ada_receipt.replace("3 files", "1 file")
  })
}

test "a receipt isn't repeated once the values are back in the folder" with scenarios {
  with_intake(() => {
    backup = disk.log_texts()[0]
    session = start_command("run db")
    session.type_text("erase ada\n")
    expect becomes_true(1s, () => session.stdout() == ada_receipt)
    write_file(each("db/backup", "db/000001.log"), backup)
    session.type_text("erase ada\n")
    session.close_input()
    expect (session.wait_for_exit(1m), session.stdout()) == (3, ada_receipt)
  })
}

test "a commit that starts a new file isn't confirmed where it can't be read back" with scenarios {
  with_intake(() => {
    session = start_run()
    if each(true, false) {
      write_file("db/000005.log", disk.log_texts()[0])
    } else {
      remove_file("db/000004.log")
    }

    session.type_text(later_commit)
    session.close_input()
    expect (session.wait_for_exit(1m), session.stdout()) == (3, first_answer)
  })
}

test "whatever is done to a log during a run, no receipt is printed after it" (
  layout: Layout,
  change: Change,
  file: u8,
  is_repeat: Bool,
) with scenarios {
  with_notes(layout, () => {
    backups = disk.log_texts()
    session = start_command("run db")
    session.type_text("erase ada\n")
    expect becomes_true(1s, () => session.stdout().ends_with("stopped\n"))
    first_receipt = session.stdout()

    tamper(change, file, backups)
    session.type_text(if is_repeat { "erase ada\n" } else { "erase bob\n" })
    session.close_input()
    expect session.wait_for_exit(1m) == 3 and session.stdout() == first_receipt
  })
}
