// Clerks take back their slips, through the real main.
import server/scenarios { CommandResult, count_files_containing }
import ./scenes { run, with_empty_store }

test "a rollback takes back each kind of write, and no file holds the slip" with scenarios {
  lines = """
    s: begin
    s: set ada/name "Ada Quill"
    s: set bob/name "Bob Marsh"
    s: savepoint before-letter
    s: compose desk/letter "Dear \{bob/name}"
    s: set ada/name "Ada Quil"
    s: copy bob/name to desk/next
    s: delete bob/name
    s: rollback to before-letter
    s: get desk/letter
    s: get ada/name
    s: get bob/name
    s: compose desk/letter "Dear \{ada/name}"
    s: commit
    show
    history ada/name
    history desk/letter
    trace desk/letter
    """
  stdout = """
    s: desk/letter = [unset]
    s: ada/name = "Ada Quill"
    s: bob/name = "Bob Marsh"
    s: committed moment 1
    moment 1
      ada/name = "Ada Quill"
      bob/name = "Bob Marsh"
      desk/letter = "Dear Ada Quill"
    ada/name at 1 = "Ada Quill"
    desk/letter at 1 = "Dear Ada Quill"
    desk/letter at 1 = "Dear Ada Quill"
      built from ada/name at 1

    """
  with_empty_store(() => {
    expect run(lines) == CommandResult { stdout }
    expect count_files_containing(`"Ada Quil"`) == 0
  })
}

test "a rollback goes to a name's latest mark, and drops the marks after it" with scenarios {
  lines = """
    s: begin
    s: savepoint a
    s: set desk/room "1"
    s: savepoint b
    s: savepoint c
    s: set desk/room "2"
    s: savepoint a
    s: set desk/room "3"
    s: rollback to a
    s: get desk/room
    s: rollback to b
    s: set desk/room "4"
    s: rollback to a
    s: rollback to c
    s: get desk/room
    s: rollback to b
    s: commit
    history desk/room
    """
  stdout = """
    s: desk/room = "2"
    s: refused: there's no such savepoint
    s: refused: there's no such savepoint
    s: desk/room = "4"
    s: committed moment 1
    desk/room at 1 = "1"

    """
  with_empty_store(() => { expect run(lines) == CommandResult { exit_code: 1, stdout } })
}

fn with_room(scene: fn()) {
  lines = """
    s: begin
    s: set ada/name "Ada Quill"
    s: set bob/name "Bob Marsh"
    s: set desk/room "1"
    s: commit
    """
  with_empty_store(() => {
    expect run(lines).exit_code == 0
    scene()
  })
}

test "a write that's taken back leaves its field to another clerk" with scenarios {
  lines = """
    s: begin
    t: begin
    s: copy bob/name to desk/next
    s: savepoint p
    s: set desk/room "5"
    t: set desk/room "6"
    t: rollback to p
    t: commit
    s: rollback to p
    s: get desk/room
    s: commit
    get desk/room
    trace desk/next
    """
  stdout = """
    t: refused: there's no such savepoint
    t: committed moment 2
    s: desk/room = "1"
    s: committed moment 3
    desk/room = "6"
    desk/next at 3 = "Bob Marsh"
      copied from bob/name at 1

    """
  with_room(() => { expect run(lines) == CommandResult { exit_code: 1, stdout } })
}

test "a savepoint lasts only as long as its transaction, even one that writes nothing"
    with scenarios {
  lines = """
    s: savepoint p
    s: rollback to p
    s: begin
    s: savepoint p
    s: delete desk/room
    s: rollback to p
    s: commit
    s: begin
    s: rollback to p
    s: abort
    get desk/room
    """
  stdout = """
    s: refused: no transaction is open
    s: refused: no transaction is open
    s: committed, with nothing to write
    s: refused: there's no such savepoint
    desk/room = "1"

    """
  with_room(() => { expect run(lines) == CommandResult { exit_code: 1, stdout } })
}

test "an erasure follows just the copies that a rollback left" with scenarios {
  lines = """
    s: begin
    s: copy bob/name to desk/next
    s: savepoint p
    s: compose desk/letter "Dear \{bob/name}"
    s: rollback to p
    s: compose desk/letter "Dear \{ada/name}"
    s: commit
    """
  stdout = """
    receipt 1: erased bob: 2 versions (1 copy), 2 log entries, 1 file, 0 transactions stopped
    moment 2
      ada/name = "Ada Quill"
      bob/name = [erased]
      desk/letter = "Dear Ada Quill"
      desk/next = [erased]
      desk/room = "1"

    """
  with_room(() => {
    expect run(lines).exit_code == 0
    expect run("erase bob\nshow\n") == CommandResult { stdout }
  })
}

test "a savepoint's bad name ends the script" with scenarios {
  with_empty_store(() => {
    stderr = "lethe: line 2: a name may hold only a to z, 0 to 9, '-', '_' and '.'\n"
    expect run("s: begin\ns: savepoint Before\ns: commit\n")
      == CommandResult { exit_code: 2, stderr }
  })
}

test "no rollback gets a transaction past an erasure" with scenarios {
  lines = """
    s: begin
    s: set ada/name "Ada Quill"
    s: commit
    early: begin
    early: savepoint p
    early: copy ada/name to desk/next
    early: rollback to p
    late: begin
    late: savepoint p
    late: copy ada/name to desk/next
    erase ada
    late: rollback to p
    early: commit
    late: commit
    """
  stdout = """
    s: committed moment 1
    early: stopped by the erasure
    late: stopped by the erasure
    receipt 1: erased ada: 1 version (0 copies), 1 log entry, 1 file, 2 transactions stopped
    late: refused: an erasure stopped this transaction
    early: refused: an erasure stopped this transaction
    late: refused: an erasure stopped this transaction

    """
  with_empty_store(() => { expect run(lines) == CommandResult { exit_code: 1, stdout } })
}
