// Opens stores whose log ends as a crash could have left it: torn, or without its last newline.
import json
import server/scenarios { CommandResult, read_file_bytes, write_file }
import ./disk { log_path }
import ./scenes { run }
import ./tampering { ada_entry, ada_snapshot, add_cy, bob_entry, bob_snapshot, with_log }

fn dropped(amount: Str, file: Int, moment: Int) -> Text {
  "dropped {amount} that couldn't be read from the end of {file.zero_pad(6)}.log, "
    + "which leaves the store at moment {moment}\n"
}

test "a last commit that lacks only its newline is kept" with scenarios {
  with_log(:one_file, counted: 1, ["{ada_entry}\n{bob_entry}"], () => {
    expect run("show\n{add_cy}")
      == CommandResult { stdout: "{bob_snapshot}s: committed moment 3\n" }

    stdout = """
      receipt 1: erased bob: 1 version (0 copies), 1 log entry, 1 file, 0 transactions stopped
      moment 3
        ada/name = "Ada Quill"
        bob/name = [erased]
        cy/name = "Cy Dunn"

      """
    expect run("erase bob\nshow\n") == CommandResult { stdout }
  })
}

test "the message for a dropped end says how much went, and what's left" with scenarios {
  end = each(Text(bob_entry[..40]), "\0".repeat(4096))
  with_log(:one_file, counted: 1, ["{ada_entry}\n{end}"], () => {
    expect run("show\n") == CommandResult {
      stdout: ada_snapshot,
      stderr: dropped("{end.size} bytes", file: 1, moment: 1),
    }
  })
}

// What stands where the rest of a log was.
table Filler | text: Str {
  nothing    | ""
  one_zero   | "\0"
  zeros      | "\0\0\0\0\0\0\0\0\0\0\0\0"
  hole       | "\0\0\"}}]}}\n"
  spaces     | "   "
}

// Puts the filler in place of a log's end, from `short_by` bytes before an entry's newline. The
// store has to act just as one whose log has the entries that are still whole, and nothing else.
fn check_cut(value: Text, entry: Size, short_by: Size, filler: Filler, has_checkpoint: Bool) {
  with_log(:one_file, counted: 1, ["{ada_entry}\n"], () => {
    first_settings = disk.settings_text()
    commit = "s: begin\ns: set bob/name {json.encode(value)}\ns: commit\n"
    expect run("erase ada\n{commit}{commit}").exit_code == 0
    settings = if has_checkpoint { disk.settings_text() } else { first_settings }
    log = disk.log_texts()[0]
    lines = log.lines()

    earlier = lines[..entry].map(line => "{line}\n").join("")
    kept = lines[entry].bytes[..max(lines[entry].size - short_by, 0)]
    sound = if short_by == 0 { "{earlier}{lines[entry]}\n" } else { earlier }
    lost = filler.text.size + if short_by == 0 { 0 } else { kept.size }

    write_file(disk.settings_path, settings)
    write_file(log_path(0), sound)
    var expected = run("show\nreceipts\n{add_cy}")
    var expected_log = read_file_bytes(log_path(0))

    damaged = concat([earlier, kept, filler.text])
    if expected.exit_code != 0 {
      expected_log = damaged
    } else if lost > 0 {
      moment = sound.count("\t\{\"commit\"")
      expected.stderr =
        dropped(lost.with_noun("byte", "bytes").replace(",", ""), 1, moment) + expected.stderr
    }

    write_file(disk.settings_path, settings)
    write_file(log_path(0), damaged)
    expect run("show\nreceipts\n{add_cy}") == expected
    expect read_file_bytes(log_path(0)) == expected_log
  })
}

type EntryIndex = Int where 0 <= it < 5

test "an entry of any kind is kept just if it's whole, whatever follows it" with scenarios {
  check_cut("}", each(0..5), short_by: each(0, 1), each(Filler.all), each(false, true))
}

test "wherever a log is cut, its whole entries stay and the rest is reported" (
  value: Text,
  entry: EntryIndex,
  short_by: u8,
  filler: Filler,
  has_checkpoint: Bool,
) with scenarios {
  check_cut(value, entry, short_by, filler, has_checkpoint)
}

test "the last entry can lack its newline though a crash has started the next file" with scenarios {
  torn = each("", Text(bob_entry[..40]))
  with_log(:one_entry_each, counted: 1, [ada_entry, torn], () => {
    expect run("show\n{add_cy}") == CommandResult {
      stdout: "{ada_snapshot}s: committed moment 2\n",
      stderr: if torn == "" { "" } else { dropped("40 bytes", file: 2, moment: 1) },
    }

    expect disk.log_texts()[0] == "{ada_entry}\n" and disk.commit_files() == [1, 2]
  })
}

test "whatever fails while a newline is put back, the entry stays" with scenarios {
  texts: List<Text> = ["{ada_entry}\n", bob_entry, ""]
  with_log(:one_entry_each, counted: 2, texts[..each(2, 3)], () => {
    _ = simulate(() => run(add_cy))
    expect run("show at 2").stdout == bob_snapshot
  })
}

test "a file that a crash left empty takes the next commit" with scenarios {
  with_log(:one_entry_each, counted: 1, ["{ada_entry}\n", ""], () => {
    expect run("show") == CommandResult { stdout: ada_snapshot }
    expect run("show\n{add_cy}")
      == CommandResult { stdout: "{ada_snapshot}s: committed moment 2\n" }
  })
}
