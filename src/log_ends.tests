// Opens stores whose log has lost its end.
import server/scenarios { CommandResult, run_command, write_file }
import ./disk { Layout, log_path }
import ./main as lethe

fn run(lines: Str) -> CommandResult { run_command("run db", input: lines) }

const ada_entry = "ac43033d\t"
  + `{"commit":{"moment":1,"versions":[{"field":"ada/name","content":{"value":"Ada Quill"}}]}}`

const bob_entry = "1cedf86b\t"
  + `{"commit":{"moment":2,"versions":[{"field":"bob/name","content":{"value":"Bob Marsh"}}]}}`

const with_ada = "moment 1\n  ada/name = \"Ada Quill\"\n"
const with_bob = "moment 2\n  ada/name = \"Ada Quill\"\n  bob/name = \"Bob Marsh\"\n"
const add_cy = "s: begin\ns: set cy/name \"Cy Dunn\"\ns: commit\n"

// The checkpoint counts the first `counted` of these files.
fn with_log(layout: Layout, counted: Int, texts: [Text], scene: fn()) {
  scenarios.run(lethe.main, autostart: false, () => {
    checkpoint = "\{\"files\":{counted},\"receipts\":[],\"moment\":{counted - 1}}"
    write_file(
      disk.settings_path,
      "\{\"file_bytes\":{layout.file_bytes},\"checkpoint\":{checkpoint}}",
    )
    for index, text in texts { write_file(log_path(index), text) }
    scene()
  })
}

fn dropped(amount: Str, file: Int, moment: Int) -> Text {
  "dropped {amount} that couldn't be read from the end of {file.zero_pad(6)}.log, "
    + "which leaves the store at moment {moment}\n"
}

test "a last commit that lacks only its newline is kept" with scenarios {
  with_log(:one_file, counted: 1, ["{ada_entry}\n{bob_entry}"], () => {
    expect run("show\n{add_cy}") == CommandResult { stdout: "{with_bob}s: committed moment 3\n" }

    stdout = """
      receipt 1: erased bob: 1 version (0 copies), 1 log entry, 1 file, 0 transactions stopped
      moment 3
        ada/name = "Ada Quill"
        bob/name = [erased]
        cy/name = "Cy Dunn"

      """
    expect run("erase bob\nshow\n") == CommandResult { stdout }
  })
}

test "the message for a dropped end says how much went, and what's left" with scenarios {
  end = each(Text(bob_entry[..40]), "\0".repeat(4096))
  with_log(:one_file, counted: 1, ["{ada_entry}\n{end}"], () => {
    expect run("show\n")
      == CommandResult { stdout: with_ada, stderr: dropped("{end.size} bytes", file: 1, moment: 1) }
  })
}
