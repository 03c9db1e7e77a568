// Opens stores whose log has lost its end.
import json
import server/scenarios { CommandResult, read_file_bytes, run_command, write_file }
import ./disk { Layout, log_path }
import ./scenes { run, with_machine }

const ada_entry = "ac43033d\t"
  + `{"commit":{"moment":1,"versions":[{"field":"ada/name","content":{"value":"Ada Quill"}}]}}`

const bob_entry = "1cedf86b\t"
  + `{"commit":{"moment":2,"versions":[{"field":"bob/name","content":{"value":"Bob Marsh"}}]}}`

const with_ada = "moment 1\n  ada/name = \"Ada Quill\"\n"
const with_bob = "moment 2\n  ada/name = \"Ada Quill\"\n  bob/name = \"Bob Marsh\"\n"
const add_cy = "s: begin\ns: set cy/name \"Cy Dunn\"\ns: commit\n"

// The checkpoint counts the first `counted` of these files.
fn with_log(layout: Layout, counted: Int, texts: [Text], scene: fn()) {
  with_machine(() => {
    checkpoint = "\{\"files\":{counted},\"receipts\":[],\"moment\":{counted - 1}}"
    write_file(
      disk.settings_path,
      "\{\"file_bytes\":{layout.file_bytes},\"checkpoint\":{checkpoint}}",
    )
    for index, text in texts { write_file(log_path(index), text) }
    scene()
  })
}

fn dropped(amount: Str, file: Int, moment: Int) -> Text {
  "dropped {amount} that couldn't be read from the end of {file.zero_pad(6)}.log, "
    + "which leaves the store at moment {moment}\n"
}

test "a last commit that lacks only its newline is kept" with scenarios {
  with_log(:one_file, counted: 1, ["{ada_entry}\n{bob_entry}"], () => {
    expect run("show\n{add_cy}") == CommandResult { stdout: "{with_bob}s: committed moment 3\n" }

    stdout = """
      receipt 1: erased bob: 1 version (0 copies), 1 log entry, 1 file, 0 transactions stopped
      moment 3
        ada/name = "Ada Quill"
        bob/name = [erased]
        cy/name = "Cy Dunn"

      """
    expect run("erase bob\nshow\n") == CommandResult { stdout }
  })
}

test "the message for a dropped end says how much went, and what's left" with scenarios {
  end = each(Text(bob_entry[..40]), "\0".repeat(4096))
  with_log(:one_file, counted: 1, ["{ada_entry}\n{end}"], () => {
    expect run("show\n")
      == CommandResult { stdout: with_ada, stderr: dropped("{end.size} bytes", file: 1, moment: 1) }
  })
}

// What stands where the rest of a log was.
table Filler | text: Str {
  nothing    | ""
  one_zero   | "\0"
  zeros      | "\0\0\0\0\0\0\0\0\0\0\0\0"
  hole       | "\0\0\"}}]}}\n"
  spaces     | "   "
}

// Puts the filler in place of a log's end, from `short_by` bytes before an entry's newline. The
// store has to act just as one whose log has the entries that are still whole, and nothing else.
fn check_cut(value: Text, entry: Size, short_by: Size, filler: Filler, has_checkpoint: Bool) {
  with_log(:one_file, counted: 1, ["{ada_entry}\n"], () => {
    first_settings = disk.settings_text()
    commit = "s: begin\ns: set bob/name {json.encode(value)}\ns: commit\n"
    expect run("erase ada\n{commit}{commit}").exit_code == 0
    settings = if has_checkpoint { disk.settings_text() } else { first_settings }
    log = disk.log_texts()[0]
    lines = log.lines()

    earlier = lines[..entry].map(line => "{line}\n").join("")
    kept = lines[entry].bytes[..max(lines[entry].size - short_by, 0)]
    sound = if short_by == 0 { "{earlier}{lines[entry]}\n" } else { earlier }
    lost = filler.text.size + if short_by == 0 { 0 } else { kept.size }

    write_file(disk.settings_path, settings)
    write_file(log_path(0), sound)
    var expected = run("show\nreceipts\n{add_cy}")
    var expected_log = read_file_bytes(log_path(0))

    damaged = concat([earlier, kept, filler.text])
    if expected.exit_code != 0 {
      expected_log = damaged
    } else if lost > 0 {
      moment = sound.count("\t\{\"commit\"")
      expected.stderr =
        dropped(lost.with_noun("byte", "bytes").replace(",", ""), 1, moment) + expected.stderr
    }

    write_file(disk.settings_path, settings)
    write_file(log_path(0), damaged)
    expect run("show\nreceipts\n{add_cy}") == expected
    expect read_file_bytes(log_path(0)) == expected_log
  })
}

type EntryIndex = Int where 0 <= it < 5

test "an entry of any kind is kept just if it's whole, whatever follows it" with scenarios {
  check_cut("}", each(0..5), short_by: each(0, 1), each(Filler.all), each(false, true))
}

test "wherever a log is cut, its whole entries stay and the rest is reported" (
  value: Text,
  entry: EntryIndex,
  short_by: u8,
  filler: Filler,
  has_checkpoint: Bool,
) with scenarios {
  check_cut(value, entry, short_by, filler, has_checkpoint)
}

test "the last entry can lack its newline though a crash has started the next file" with scenarios {
  torn = each("", Text(bob_entry[..40]))
  with_log(:one_entry_each, counted: 1, [ada_entry, torn], () => {
    expect run("show\n{add_cy}") == CommandResult {
      stdout: "{with_ada}s: committed moment 2\n",
      stderr: if torn == "" { "" } else { dropped("40 bytes", file: 2, moment: 1) },
    }

    expect disk.log_texts()[0] == "{ada_entry}\n" and disk.commit_files() == [1, 2]
  })
}

test "whatever fails while a newline is put back, the entry stays" with scenarios {
  texts: List<Text> = ["{ada_entry}\n", bob_entry, ""]
  with_log(:one_entry_each, counted: 2, texts[..each(2, 3)], () => {
    _ = simulate(() => run(add_cy))
    expect run("show at 2").stdout == with_bob
  })
}

test "a damaged log isn't said to have lost an erasure that lacks only its newline" with scenarios {
  with_log(:one_file, counted: 1, ["{ada_entry}\n"], () => {
    expect run("erase ada\n").exit_code == 0
    damaged = disk.log_texts()[0].trim_end().replace("ada/name", "ada/nome")
    write_file(log_path(0), damaged)
    expect run("show")
      == CommandResult { exit_code: 3, stderr: "lethe: \"000001.log\" is damaged at line 1\n" }
    expect disk.log_texts() == [damaged]
  })
}

test "an emptied last file gets the store refused, until its entry is back" with scenarios {
  refusal = CommandResult {
    exit_code: 3,
    stderr: "lethe: \"000002.log\" has held an entry, and no longer has a whole one\n",
  }

  with_log(:one_entry_each, counted: 2, ["{ada_entry}\n", ""], () => {
    expect run(add_cy) == refusal
    write_file(log_path(1), bob_entry[..40])
    expect run_command("erase db ada") == refusal
    expect disk.log_texts() == ["{ada_entry}\n", Text(bob_entry[..40])]

    write_file(log_path(1), bob_entry)
    expect run("receipts\nshow\n{add_cy}")
      == CommandResult { stdout: "{with_bob}s: committed moment 3\n" }
  })
}

test "a file that a crash left empty takes the next commit" with scenarios {
  with_log(:one_entry_each, counted: 1, ["{ada_entry}\n", ""], () => {
    expect run("show") == CommandResult { stdout: with_ada }
    expect run("show\n{add_cy}") == CommandResult { stdout: "{with_ada}s: committed moment 2\n" }
  })
}

test "a last entry with its checksum in capitals is damage, and isn't dropped" with scenarios {
  log = "{ada_entry}\n{bob_entry.replace("1cedf86b", "1CEDF86B")}{each("", "\0\0")}"
  with_log(:one_file, counted: 1, [log], () => {
    expect run("show")
      == CommandResult { exit_code: 3, stderr: "lethe: \"000001.log\" is damaged at line 2\n" }
    expect disk.log_texts() == [log]
  })
}
