// Edits a log's lines between runs, which has to get the store refused.
import server/scenarios { CommandResult, read_file, run_command, write_file }
import ./disk { Layout, log_path }
import ./intake { every_moment, with_intake }
import ./scenes { run }
import ./tampering { Change, ada_entry, bob_entry, tamper, with_log, with_notes }

test "a commit that's missing from the middle of the log is damage" with scenarios {
  with_intake(() => {
    write_file("db/000003.log", "")
    expect run("")
      == CommandResult { exit_code: 3, stderr: "lethe: \"000004.log\" is damaged at line 1\n" }
  })
}

type Edit = tabs_to_spaces | last_value_retyped

test "an edited log is refused, and has every commit once the edit is undone" with scenarios {
  with_intake(:one_file, () => {
    listing = run(every_moment)
    log = disk.log_texts()[0]
    (edited, line) = match each(Edit.all) {
      :tabs_to_spaces => (log.replace("\t", " "), 1)
      :last_value_retyped => (log.replace("lovelace", "byron"), 4)
    }

    write_file("db/000001.log", edited)
    expect run("show")
      == CommandResult { exit_code: 3, stderr: "lethe: \"000001.log\" is damaged at line {line}\n" }
    expect disk.log_texts() == [edited]

    write_file("db/000001.log", log)
    expect run(every_moment) == listing
  })
}

test "a last entry with its checksum in capitals is damage, and isn't dropped" with scenarios {
  log = "{ada_entry}\n{bob_entry.replace("1cedf86b", "1CEDF86B")}{each("", "\0\0")}"
  with_log(:one_file, counted: 1, [log], () => {
    expect run("show")
      == CommandResult { exit_code: 3, stderr: "lethe: \"000001.log\" is damaged at line 2\n" }
    expect disk.log_texts() == [log]
  })
}

test "a damaged log isn't said to have lost an erasure that lacks only its newline" with scenarios {
  with_log(:one_file, counted: 1, ["{ada_entry}\n"], () => {
    expect run("erase ada\n").exit_code == 0
    damaged = disk.log_texts()[0].trim_end().replace("ada/name", "ada/nome")
    write_file(log_path(0), damaged)
    expect run("show")
      == CommandResult { exit_code: 3, stderr: "lethe: \"000001.log\" is damaged at line 1\n" }
    expect disk.log_texts() == [damaged]
  })
}

// What a kill has left for the next run to tidy.
type Leftover = nothing | torn_end | unconfirmed_erasure | torn_confirmation

// Erases Bob, and then puts the folder as the kill would have left it.
fn leave(leftover: Leftover) {
  settings = disk.settings_text()
  expect run_command("erase db bob").exit_code == 0
  if leftover is :unconfirmed_erasure | :torn_confirmation {
    write_file(disk.settings_path, settings)
  }

  texts = disk.log_texts()
  last = texts[texts.size - 1]
  confirmation_start = (last.trim_end().find_last('\n') else -1) + 1
  write_file(log_path(texts.size - 1), match leftover {
    :nothing => last
    :torn_end => last + "0123"
    :unconfirmed_erasure => Text(last[..confirmation_start])
    :torn_confirmation => Text(last.trim_suffix("}\n"))
  })
}

test "whatever is done to a log between runs, a run that refuses it leaves it alone" (
  layout: Layout,
  leftover: Leftover,
  change: Change,
  file: u8,
) with scenarios {
  with_notes(layout, () => {
    backups = disk.log_texts()
    expect run_command("erase db ada").exit_code == 0
    confirmed_files = disk.log_texts().size
    leave(leftover)
    file_count = disk.log_texts().size
    tamper(change, file, backups)

    before = List.filled_by(file_count + 2, index => read_file(log_path(index)))
    result = run("show")
    if result.exit_code == 0 {
      // Only a log that has lost its very end, after the latest receipt, can pass for a sound one.
      expect Int(file) % file_count == file_count - 1
      expect change is :put_back | :drop_a_line | :retype
        or (change is :remove and file_count > confirmed_files)
      expect leftover is :unconfirmed_erasure | :torn_confirmation
      expect not result.stdout.contains("ada's")
    } else {
      expect result.exit_code == 3 and result.stdout == ""
      expect List.filled_by(before.size, index => read_file(log_path(index))) == before
    }
  })
}
