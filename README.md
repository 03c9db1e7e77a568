# lethe

lethe is a versioned store that can forget a person. It's made for an onboarding desk, which keeps every
version of its forms and copies values between them, and has to forget a candidate who withdraws.

The store tracks where each copied value came from. An erasure blanks one person's values and their
copies in all history, stops the transactions that could write them back, rewrites the files and prints a
receipt. If it's killed, the next run finishes it.

## Erasing someone
Build the program, and make a store:

    $ stet build -o tmp/lethe
    $ tmp/lethe init tmp/db

`run` carries out a script, from standard input or from a file. Here Ann enters two forms, and copies
Ada's name to a badge. Each field's name begins with its owner, and each commit makes the next *moment*.

    $ tmp/lethe run tmp/db <<'END'
    ann: begin
    ann: set ada/name "Ada Quill"
    ann: set bob/name "Bob Marsh"
    ann: commit
    ann: begin
    ann: copy ada/name to desk/badge
    ann: compose desk/rota "Mon: {ada/name}, Tue: {bob/name}"
    ann: commit
    END
    ann: committed moment 1
    ann: committed moment 2

The `compose` line builds a rota from both names. Now Ada withdraws, and the receipt confirms her erasure:

    $ tmp/lethe erase tmp/db ada
    receipt 1: erased ada: 3 versions (2 copies), 2 log entries, 1 file, 0 transactions stopped

Her name is gone from every moment and every file, and Bob's is still there:

    $ printf 'show at 1\nshow desk\n' | tmp/lethe run tmp/db
    moment 1
      ada/name = [erased]
      bob/name = "Bob Marsh"
    moment 2
      desk/badge = [erased]
      desk/rota = "Mon: " [erased] ", Tue: Bob Marsh"
    $ grep -rF 'Ada Quill' tmp/db || echo gone
    gone

The store's log is plain JSON, so spell a value for `grep` as `show` prints it. A composed value is saved
part by part, so search for one part at a time.

There are two more scripts in demo/, each for a new store. In demo/withdrawal.txt, Ada is erased while Ben
is copying her name. His commit is refused, so that run exits with 1.

## Scripts
A field is `OWNER/NAME`, in lower case. A value is a JSON string. A line that begins with `#` is a comment.

| Line | What it does |
|-|-|
| `SESSION: begin`, `commit` or `abort` | Starts or ends a transaction, which sees the moment at which it began. Of two that write one field, the first to commit wins |
| `SESSION: set FIELD "VALUE"` | Writes a value, which belongs to the field's owner |
| `SESSION: copy FIELD [at N] to FIELD` | Makes a tracked copy |
| `SESSION: compose FIELD "TEMPLATE"` | Fills in each `{FIELD}` or `{FIELD at N}`, and tracks each *part*, up to 1,000,000 bytes and 1,000 parts. `{{` and `}}` stand for braces |
| `SESSION: delete FIELD` | Removes a field from now on, and keeps its history |
| `SESSION: savepoint NAME` | Marks the transaction's place |
| `SESSION: rollback to NAME` | Takes back every write since that mark, so that a slip stays out of the history |
| `[SESSION:] get FIELD [at N]` | Prints a value, `[deleted]`, `[erased]` or `[unset]` |
| `show [OWNER] [at N]` | Prints a snapshot |
| `history FIELD` | Prints every version of a field |
| `trace FIELD [at N]` | Follows a value back through its copies, and what it was built from |
| `erase PERSON` | Erases, and prints the receipt. This line needs its newline, since half a name may be someone else's |
| `receipts` | Prints every receipt |

A script goes on after a line is refused, so **a `commit` after a refused rollback still commits the slip.**

A script in a file, named or given by `< FILE`, is read whole as the run begins, and is carried out as it
stood then. So it has to be fully written first, and to fit in memory twice over. If it changes during
that reading, the run exits with 2 before it runs any line. From a pipe or a terminal, each line is
answered as it arrives, so `cat FILE |` has no such protection.

The exit code is 1 if anything was refused or left uncommitted, 2 for a mistake in the command line or
the script, and 3 if the store is damaged, in use or can't be written. If the output can't be written,
the script may stop partway, with 141 for a closed pipe and otherwise 101. If a message says that an
erasure may have begun, ask for it again.

A run holds the whole history in memory. A million versions take about 350 MB, or 760 MB in a single
commit, and about a second to open and erase from. NOTES.md has the finer rules.

## What an erasure doesn't reach
- It doesn't reach backups, hard links to log files, scripts, printed output, a value that someone typed
  again by hand, or disk blocks that the file system has freed.
- The names of owners and fields stay, so real people need ids such as `c1042`. The moments of each change
  stay too, as does the number of a value's parts.
- An erased copy still points to its original. If a text was copied or filled in from the desk's field to
  Ada's, the desk keeps it, and `trace` then shows what her field held.
- A shortened log file hints at how much was erased, since the log isn't cut into files anew.

A store is refused if its log has lost a file or an erasure, or has had an erased value put back. It
opens again once the right files are back. That protection has three limits:
- **A restore of the whole folder goes unnoticed.** It can undo an erasure, so erase again after one.
- **Commits that are cut from the end of the last file go unnoticed,** if they came after its first entry
  and the latest receipt.
- **Zeros over that same stretch can cover many confirmed commits.** They look like a crash, as a last line
  that's cut short does, so that end is dropped, with no copy kept and no change to the exit code. A
  message gives the file, the bytes dropped and the moment that's left.

## What is proved, and what is only tested
These rules are proved of what happens in memory:
- A read finds the right version for its moment, or the transaction's own last write. A commit adds all of
  its writes or none, and leaves earlier moments as they were. It's refused if another commit has changed
  one of its fields first.
- Each part that's copied or filled in is given its original's text, and stays linked to it.
- A rollback leaves exactly the writes that the transaction had at the savepoint.
- An erasure blanks every part that's in the person's fields or came through them, at every moment, and no
  other. Its receipt counts exactly the versions that lost a part.
- An erasure stops exactly the transactions that have read a value that it changes, or have written to
  the person's fields, even in a step that was taken back. A stopped transaction can't commit.

The order of the main steps on disk is proved too. A commit is confirmed only after its log entry is
synced. An erasure is logged first, and is confirmed only after it has rewritten the file of each version
that it blanks. If an unfinished one is found in the log, the store doesn't open until it's finished. The
proofs don't rule out a panic.

**What ends up in the files is only tested,** including that none holds an erased value, or a write that
was taken back. So are reading the log back, noticing that it's damaged or has gone back in time,
surviving a crash, keeping a second run out, reading scripts, printing answers and the receipt's other
counts. The tests compare random sessions with a separate model, simulate kills, power cuts and disk
failures, tamper with the files, and run the built program on large stores.

To check all of this, run `stet prove --thorough` and then `stet test --thorough --scripts`.
