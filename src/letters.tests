// The desk's letters and rotas, through the real main.
import server/scenarios { CommandResult, count_files_containing, read_file, run_command }
import ./scenes { run, with_empty_store, with_machine }

fn with_rota(scene: fn()) {
  lines = """
    s: begin
    s: set ada/name "Ada Quill"
    s: set bob/name "Bob Marsh"
    s: set cy/name "Cy \{bob/name}"
    s: set desk/address "1 Mill Lane"
    s: commit
    s: begin
    s: set bob/name "Rob Marsh"
    s: copy ada/name to desk/first
    s: compose desk/rota "Mon: \{desk/first}, Tue: \{bob/name at 1}"
    s: compose ada/letter "Dear \{ada/name}, come to \{desk/address}"
    s: compose desk/sent "Sent: \{ada/letter}."
    s: compose desk/pair "\{ada/name}\{bob/name}"
    s: compose desk/tag "\{\{\{cy/name}}} \{\{ada/name}}"
    s: copy desk/rota to hall/board
    s: commit
    """
  with_empty_store(() => {
    expect run(lines) == CommandResult { stdout: "s: committed moment 1\ns: committed moment 2\n" }
    scene()
  })
}

test "a template is filled in, and traced to its sources" with scenarios {
  stdout = """
    moment 2
      desk/address = "1 Mill Lane"
      desk/first = "Ada Quill"
      desk/pair = "Ada QuillRob Marsh"
      desk/rota = "Mon: Ada Quill, Tue: Bob Marsh"
      desk/sent = "Sent: Dear Ada Quill, come to 1 Mill Lane."
      desk/tag = "\{Cy \{bob/name}} \{ada/name}"
    hall/board at 2 = "Mon: Ada Quill, Tue: Bob Marsh"
      copied from desk/rota at 2
      built from desk/first at 2
        copied from ada/name at 1
      built from bob/name at 1

    """
  with_rota(() => {
    expect run("show desk\ntrace hall/board") == CommandResult { stdout }
  })
}

test "an erasure blanks just the parts that came through the person's fields" with scenarios {
  lines = """
    erase ada
    show desk
    get ada/letter
    history hall/board
    """
  stdout = """
    receipt 1: erased ada: 7 versions (5 copies), 2 log entries, 1 file, 0 transactions stopped
    moment 2
      desk/address = "1 Mill Lane"
      desk/first = [erased]
      desk/pair = [erased] "Rob Marsh"
      desk/rota = "Mon: " [erased] ", Tue: Bob Marsh"
      desk/sent = "Sent: " [erased] "."
      desk/tag = "\{Cy \{bob/name}} \{ada/name}"
    ada/letter = [erased]
    hall/board at 2 = "Mon: " [erased] ", Tue: Bob Marsh"

    """
  with_rota(() => {
    expect run(lines) == CommandResult { stdout }
    expect count_files_containing("Ada Quill") + count_files_containing("come to") == 0
  })
}

test "a compose counts as a read, unless it's refused" with scenarios {
  lines = """
    t: begin
    t: compose hall/note "See \{hall/board}"
    u: begin
    u: compose hall/memo "\{ada/name} \{dee/name} \{bob/name at 9}"
    u: compose hall/memo "\{ada/name} \{bob/name at 9} \{dee/name}"
    erase ada
    t: commit
    u: commit
    """
  stdout = """
    u: refused: there's no value to copy
    u: refused: that moment hasn't come yet
    t: stopped by the erasure
    receipt 1: erased ada: 7 versions (5 copies), 2 log entries, 1 file, 1 transaction stopped
    t: refused: an erasure stopped this transaction
    u: committed, with nothing to write

    """
  with_rota(() => { expect run(lines) == CommandResult { exit_code: 1, stdout } })
}

test "a partly blank value can be filled in, blanks and all" with scenarios {
  lines = """
    s: begin
    s: set dee/name "Dee Fox"
    s: compose desk/rota "\{desk/rota}, Wed: \{dee/name}, Thu: \{dee/name}"
    s: get desk/rota
    erase ada
    s: commit
    trace desk/rota
    """
  stdout = """
    s: desk/rota = "Mon: " [erased] ", Tue: Bob Marsh, Wed: Dee Fox, Thu: Dee Fox"
    nothing more to erase since receipt 1: erased ada: 7 versions (5 copies), 2 log entries, 1 file, 1 transaction stopped
    s: committed moment 3
    desk/rota at 3 = "Mon: " [erased] ", Tue: Bob Marsh, Wed: Dee Fox, Thu: Dee Fox"
      built from desk/rota at 2
        built from desk/first at 2
          copied from ada/name at 1
        built from bob/name at 1
      built from dee/name at 3
      built from dee/name at 3

    """
  with_rota(() => {
    expect run("t: begin\nt: get ada/name\nerase ada\nt: abort").exit_code == 0
    expect run(lines) == CommandResult { stdout }
  })
}

test "a rota loses one person's name at a time" with scenarios {
  earlier = """
    erase ada
    s: begin
    s: set dee/name "Dee Fox"
    s: compose desk/rota "\{desk/rota}, Wed: \{dee/name}, Thu: \{dee/name}"
    s: commit
    """
  lines = """
    erase bob
    history desk/rota
    get desk/pair
    s: begin
    s: compose desk/note "Both: \{desk/pair}"
    s: abort
    erase desk
    get hall/board
    get dee/name
    """
  stdout = """
    receipt 2: erased bob: 6 versions (4 copies), 3 log entries, 1 file, 0 transactions stopped
    desk/rota at 2 = "Mon: " [erased] ", Tue: " [erased]
    desk/rota at 3 = "Mon: " [erased] ", Tue: " [erased] ", Wed: Dee Fox, Thu: Dee Fox"
    desk/pair = [erased]
    s: refused: there's no value to copy
    receipt 3: erased desk: 6 versions (1 copy), 3 log entries, 1 file, 0 transactions stopped
    hall/board = [erased]
    dee/name = "Dee Fox"

    """
  with_rota(() => {
    expect run(earlier).exit_code == 0
    expect run(lines) == CommandResult { exit_code: 1, stdout }
    expect count_files_containing("Marsh") + count_files_containing("Mon: ") == 0
  })
}

test "an empty part counts toward the limit, and is erased like any other" with scenarios {
  lines = """
    s: begin
    s: set dee/name "Dee Fox"
    s: commit
    s: begin
    s: set eve/title ""
    s: compose hall/ten "\{eve/title}\{eve/title}\{eve/title}\{eve/title}\{eve/title}\{eve/title}\{eve/title}\{eve/title}\{eve/title}\{eve/title}"
    s: compose hall/hundred "\{hall/ten}\{hall/ten}\{hall/ten}\{hall/ten}\{hall/ten}\{hall/ten}\{hall/ten}\{hall/ten}\{hall/ten}\{hall/ten}"
    s: compose hall/thousand "\{hall/hundred}\{hall/hundred}\{hall/hundred}\{hall/hundred}\{hall/hundred}\{hall/hundred}\{hall/hundred}\{hall/hundred}\{hall/hundred}\{hall/hundred}"
    s: compose hall/more "\{hall/thousand}!"
    s: compose hall/badge "\{eve/title}\{dee/name}"
    s: commit
    get hall/thousand
    get hall/more
    erase eve
    get hall/thousand
    get hall/badge
    """
  stdout = """
    s: committed moment 1
    s: refused: the value would be too large
    s: committed moment 2
    hall/thousand = ""
    hall/more = [unset]
    receipt 1: erased eve: 5 versions (4 copies), 1 log entry, 1 file, 0 transactions stopped
    hall/thousand = [erased]
    hall/badge = [erased] "Dee Fox"

    """
  with_empty_store(() => { expect run(lines) == CommandResult { exit_code: 1, stdout } })
}

test "an open brace is text in a set, and a mistake in a template" with scenarios {
  lines = """
    s: begin
    s: set hall/note "Dear \{dee/name"
    s: get hall/note
    s: compose hall/note "Dear \{dee/name"
    s: commit
    """
  stdout = """
    s: hall/note = "Dear \{dee/name"

    """
  stderr = "lethe: line 4: "
    + "a brace in a template has to be doubled, or be part of \{FIELD} or \{FIELD at N}\n"
  with_empty_store(() => {
    expect run(lines) == CommandResult { exit_code: 2, stdout, stderr }
  })
}

test "the files don't tell how long a blanked part was" with scenarios {
  with_machine(() => {
    left = ["", "Ada Quill".repeat(50)].map(name => {
      store = "db{name.size}"
      lines = """
        s: begin
        s: set ada/name "{name}"
        s: compose ada/letter "Dear {name}, or \{ada/name}"
        s: compose desk/sent "Sent: \{ada/letter}."
        s: commit
        erase ada

        """
      expect run_command("init {store}").exit_code == 0
      expect run_command("run {store}", input: lines).exit_code == 0
      (read_file("{store}/000001.log"), read_file("{store}/settings.json"))
    })

    expect left[0].0 is not none and left[0] == left[1]
  })
}
