// Changes a store's files behind its back, during a run or between two.
import server/scenarios {
  becomes_true, read_file, remove_file, run_command, start_command, write_file,
}
import ./disk { Layout, log_path }
import ./scenes { run, with_empty_store }

// Runs a scene on a store in which each of five commits has a value of Ada's, Bob's and Cy's.
fn with_notes(layout: Layout, scene: fn()) {
  var script = ""
  for moment in 1..=5 {
    sets = ["ada", "bob", "cy"].map(person => "ann: set {person}/note \"{person}'s {moment}\"\n")
    script += "ann: begin\n{sets.join("")}ann: commit\n"
  }

  with_empty_store(layout, () => {
    expect run(script).exit_code == 0
    scene()
  })
}

type Change =
  | copy_to_next
  | copy_to_backup
  | put_back
  | add_old_lines
  | drop_a_line
  | retype
  | remove

// The backups are from before an erasure that changed every file.
fn tamper(change: Change, file: u8, backups: [Text]) {
  texts = disk.log_texts()
  index = Int(file) % texts.size
  (path, text, backup) = (log_path(index), texts[index], backups[index % backups.size])
  match change {
    :copy_to_next => write_file(log_path(texts.size), backup)
    :copy_to_backup => write_file("db/backup", backup)
    :put_back => write_file(path, backup)
    :add_old_lines => write_file(path, text + backup)
    :drop_a_line => write_file(path, text.cut('\n').1 else "")
    :retype => write_file(path, text.replace("e", "E"))
    :remove => remove_file(path)
  }
}

test "whatever is done to a log during a run, no receipt is printed after it" (
  layout: Layout,
  change: Change,
  file: u8,
  is_repeat: Bool,
) with scenarios {
  with_notes(layout, () => {
    backups = disk.log_texts()
    session = start_command("run db")
    session.type_text("erase ada\n")
    expect becomes_true(1s, () => session.stdout().ends_with("stopped\n"))
    first_receipt = session.stdout()

    tamper(change, file, backups)
    session.type_text(if is_repeat { "erase ada\n" } else { "erase bob\n" })
    session.close_input()
    expect session.wait_for_exit(1m) == 3 and session.stdout() == first_receipt
  })
}

// What a kill has left for the next run to tidy.
type Leftover = nothing | torn_end | unconfirmed_erasure | torn_confirmation

// Erases Bob, and then puts the folder as the kill would have left it.
fn leave(leftover: Leftover) {
  settings = disk.settings_text()
  expect run_command("erase db bob").exit_code == 0
  if leftover is :unconfirmed_erasure | :torn_confirmation {
    write_file(disk.settings_path, settings)
  }

  texts = disk.log_texts()
  last = texts[texts.size - 1]
  confirmation_start = (last.trim_end().find_last('\n') else -1) + 1
  write_file(log_path(texts.size - 1), match leftover {
    :nothing => last
    :torn_end => last + "0123"
    :unconfirmed_erasure => Text(last[..confirmation_start])
    :torn_confirmation => Text(last.trim_suffix("}\n"))
  })
}

test "whatever is done to a log between runs, a run that refuses it leaves it alone" (
  layout: Layout,
  leftover: Leftover,
  change: Change,
  file: u8,
) with scenarios {
  with_notes(layout, () => {
    backups = disk.log_texts()
    expect run_command("erase db ada").exit_code == 0
    confirmed_files = disk.log_texts().size
    leave(leftover)
    file_count = disk.log_texts().size
    tamper(change, file, backups)

    before = List.filled_by(file_count + 2, index => read_file(log_path(index)))
    result = run("show")
    if result.exit_code == 0 {
      // Only a log that has lost its very end, after the latest receipt, can pass for a sound one.
      expect Int(file) % file_count == file_count - 1
      expect change is :put_back | :drop_a_line | :retype
        or (change is :remove and file_count > confirmed_files)
      expect leftover is :unconfirmed_erasure | :torn_confirmation
      expect not result.stdout.contains("ada's")
    } else {
      expect result.exit_code == 3 and result.stdout == ""
      expect List.filled_by(before.size, index => read_file(log_path(index))) == before
    }
  })
}
