# lethe

A versioned store that can forget a person. It keeps every version of every field, and tracks where
each copied value came from. An erasure blanks one person's values and their copies in all history,
stops the transactions that could write them back, rewrites the files and issues a receipt. If it's
killed, the next run finishes it.

Build it with `stet build -o tmp/lethe`, and then try:

    tmp/lethe init tmp/db
    tmp/lethe run tmp/db demo/withdrawal.txt
    tmp/lethe erase tmp/db bob
    echo 'show at 1' | tmp/lethe run tmp/db

The demo erases Ada while Ben is copying her name, so its output includes:

    ben: stopped by the erasure
    receipt 1: erased ada: 2 versions (1 copy), 2 log entries, 1 file, 1 transaction stopped
    ben: refused: an erasure stopped this transaction
    moment 1
      ada/application.name = [erased]
      bob/application.name = "Bob Marsh"

## Scripts
A field is `OWNER/NAME`, in lower case. A value is a JSON string. Each commit makes the next *moment*,
counting from 1. A line that begins with `#` is a comment.

| Line | What it does |
|-|-|
| `SESSION: begin`, `commit` or `abort` | A transaction sees the moment at which it began. Of two that write one field, the first to commit wins |
| `SESSION: set FIELD "VALUE"` | Writes a value, which belongs to the field's owner |
| `SESSION: copy FIELD [at N] to FIELD` | Makes a tracked copy |
| `SESSION: compose FIELD "TEMPLATE"` | Builds a value from text and other fields, and tracks each part |
| `SESSION: delete FIELD` | Removes a field from now on, and keeps its history |
| `SESSION: savepoint NAME` | Marks the transaction's place |
| `SESSION: rollback to NAME` | Takes back every `set`, `copy`, `compose` and `delete` since that mark |
| `[SESSION:] get FIELD [at N]` | Prints a value, `[deleted]`, `[erased]` or `[unset]` |
| `show [OWNER] [at N]` | Prints a snapshot. For one owner, its time doesn't grow with other owners' fields |
| `history FIELD` | Prints every version of a field |
| `trace FIELD [at N]` | Follows a value back through its copies, and what it was built from |
| `erase PERSON` | Erases, and prints the receipt, which is the confirmation |
| `receipts` | Prints every receipt |

An `erase` line with no newline after it is a mistake, since it may have been cut short. Any other last
line can do without one.

A script in a file, named or given by `< FILE`, is read whole as the run begins, and is carried out as
it stood then, whatever happens to the file afterwards. So it has to fit in memory twice over, and to
be fully written before you start the run. If it changes during that first reading, the run says so and
exits with 2, before it runs any line. From a pipe or a terminal, each line is answered as it arrives,
so `cat FILE |` has no such protection.

The exit code is 1 if anything was refused or left uncommitted, 2 for a mistake in the command line or
the script, and 3 if the store is damaged, in use or can't be written. If the output can't be written,
the script may stop partway, with 141 for a closed pipe and otherwise 101.

An erasure that reports a failure prints no receipt. Either it has changed nothing, or its message gives
the cause and adds `the erasure of ada may have begun, and isn't confirmed, so ask for it again`.

## Letters and rotas
In demo/rota.txt, a rota is built from two names, and then Ada withdraws:

    ann: compose desk/rota "Mon: {ada/name}, Tue: {bob/name}"
    ann: commit
    erase ada
    trace desk/rota

The rota loses her name and keeps Bob's:

    desk/rota at 1 = "Mon: " [erased] ", Tue: Bob Marsh"
      built from ada/name at 1
      built from bob/name at 1

Each `{FIELD}` or `{FIELD at N}` is filled with what `copy` would read, and counts as a read. `{{` and
`}}` stand for braces, and any other brace is a mistake.

A value is a row of *parts*. `set` writes one. A composed value has one for each stretch of its own
text, and all the parts of what's filled in. An erasure blanks each part that's in the person's fields
or came through them, so a letter in one of Ada's own fields goes whole. A partly blank value can still
be copied and filled in, blanks and all. A receipt counts each version of which it blanked any part.

`compose` is refused if a reference can't be copied, or if the result would have over 1,000,000 bytes
or 1,000 parts. It then reads and writes nothing.

## Taking back a slip
Writing over a slip puts both versions in the history. A rollback leaves the slip out:

    ann: savepoint before-letter
    ann: compose desk/letter "Dear {bob/name}"
    ann: rollback to before-letter
    ann: compose desk/letter "Dear {ada/name}"

Neither line prints anything unless it's refused. The transaction carries on from the mark, and still
sees the moment at which it began. A write that's taken back makes no version and causes no conflict.

A savepoint is named as a session is, and ends with its transaction. Marking a name again drops its
earlier mark. A rollback keeps its own savepoint and drops those that were marked after it. One to a
name that isn't marked is refused, and changes nothing. The script goes on, so **a `commit` after a
refused rollback still commits the slip.**

A rollback hides nothing from an erasure. Ann has read Bob's name, so erasing Bob before she commits
stops her transaction. So it would if she had written to one of his fields and taken that back. A
stopped transaction can't roll back.

## The files
A store is a folder with a log in numbered files, of about `init --file-bytes N` each. An entry is one
line of checksummed JSON, so `grep -F` can confirm that a value is gone, if you spell it as `get`
prints it. A composed value is saved part by part, so search for one part at a time. Earlier releases
can't open a store that holds one.

An erasure rewrites only the files that it has to. A run holds the whole history in memory: a million
versions take about 350 MB, or 760 MB in a single commit, and about a second to open and erase from.

An erasure doesn't reach backups, hard links to log files, scripts, printed output, a value that
someone typed again by hand, or disk blocks that the file system has freed. Names of owners and fields
stay, as does the number of a value's parts. NOTES.md has the finer rules.

An erased copy still points to its original. If a text was copied or filled in from the desk's field to
Ada's, then after her erasure `trace` leads to the desk's text, and so shows what her field held.

A shortened log file hints at how much was erased. No marker tells how long its part was, but the
log isn't cut anew, so a file that was once full, and is now short, has lost at least the difference.

## If the log goes back in time
The folder's settings.json has a *checkpoint* of how far the log has gone. It holds counts and
receipts, and no values. `run` and `erase` refuse a store, before they answer anything, if:
- a log file that has held a commit or an erasure is gone, or has no whole entry left;
- the log no longer has an erasure whose receipt was printed, or holds a value that one erased;
- it has lost a commit from before its last file, or from before the latest receipt.

A refusal leaves the log as it was, and the store opens again once the right files are back. A store
from the first release gets its checkpoint when it's first opened, and that release can't open a store
that has one.

If the log's last entry has the right checksum and lacks only its newline, it's kept, and the newline is
put back. A last line that's cut short anywhere else, or has zeros in it, looks like a crash. So it's
dropped, with no copy kept and no change to the exit code, and a message gives the file, the bytes dropped
and the moment that's left. **Zeros can cover many confirmed commits,** and nothing tells how many. The
store is refused only if the loss is in the list above.

**Two things can still go unnoticed:**
- Commits that are cut from the end of the last file, after its first entry and the latest receipt. A
  commit saves the checkpoint only if it's the first entry in its file.
- A restore of the whole folder, since that takes settings.json back too. It can undo an erasure, so
  erase again after one.

## How sure it is
What happens in memory is proved, and so is the order of the main steps on disk. **What ends up in the
files is only tested,** including that none holds an erased value, or a write that was taken back. The
proofs don't rule out a panic.

**Proved of transactions,** in memory:
- A read finds the field's latest version at that moment, if it has one. Unless it names a moment, a
  transaction reads its own last write, or else the moment at which it began.
- A commit adds all of its writes as one new moment, or adds nothing. Earlier moments stay as they were.
- Unless an erasure has stopped it, a transaction's commit is refused exactly when a field that it
  writes has been committed since it began.
- A copy holds the value that its session sees. A composed value holds its template's text and the
  values that its session sees at the references, in order.
- Each part that's copied or filled in is linked to its original, and keeps that link when it's
  committed. A `set` or a `delete` has no link.
- In an open transaction, `compose` is refused for its leftmost reference that can't be copied, or else
  for being over a limit, and for nothing else. A refusal changes nothing. Counting a part's bytes is
  only tested.
- No step of one session changes another's transaction.

**Proved of savepoints,** in memory:
- A rollback leaves exactly the writes that the transaction had when that name was last marked, with
  their links. A write that's taken back can't be read, cause a conflict or be committed.
- A rollback keeps its savepoint and the earlier ones, drops the later ones, and changes nothing that's
  committed.
- In an open transaction, a rollback is refused exactly when the name isn't marked, and then changes
  nothing.
- A transaction begins with no savepoint, and marking one name leaves the others as they were.

**Proved of erasures,** in memory:
- An erasure blanks every part in the person's fields, at every moment, and every part that was copied
  or filled in from one, by any chain. Every other part keeps its text and its place, and every read
  finds the same version as before.
- Its receipt counts exactly the versions that lost a part. The receipt's other counts are only tested.
- Erasing two people, one straight after the other, leaves every part the same in either order.
- An erasure stops exactly the transactions that have read a value that it changes, or have written to
  the person's fields, even in a step that was taken back. Only a session's own `get`, `copy` and
  `compose` count as its reads.
- A stopped transaction stays stopped until it ends. Its commit is refused, and changes no history.

**Proved of the order of steps on disk:**
- A commit is confirmed only after its log entry is synced.
- An erasure is logged before it rewrites a file. It's confirmed only after it has rewritten the file of
  each version that it blanks, and it rewrites no other. Finding those files again in a later run is
  only tested.
- Each commit that an erasure prepares for a rewrite is whole, with just that erasure's parts newly
  blanked.
- If an unfinished erasure is found in the log, the store doesn't open until the rest is blanked and
  those files are rewritten. Only then is it confirmed, with the receipt that was logged.
- If an erasure fails once it has tried to write to the log, its failure is marked as unconfirmed, with
  the person's name. So is a failure while a later run finishes it. The message is only tested.
- `erase` gives no receipt until the folder has passed the check below. A repeated receipt is that
  person's own.
- A new log file or a new receipt goes into the checkpoint after its entry is synced, and before the
  store answers. A commit to a file that's counted already doesn't save the checkpoint.
- A store opens only if it has every receipt that was found in its checkpoint, and holds nothing that
  an erasure found in its log had to blank.

**Proved of scripts:** a line is parsed as an erasure only if it ends with a newline.

**Only tested:**
- Scripts: reading the lines as they stood, the rest of parsing, including templates, passing each line
  to the right step, and printing the answers, including all of `show`, `history` and `trace`.
- Writing the files: that a rewrite saves the prepared entries and nothing else, the order of the
  rewrites, that no value is left in a torn entry or a half-written file, and that a marker doesn't tell
  its part's length.
- Opening a store: that the whole log and the checkpoint read back as they were written. So it's only
  tested that a store is refused once it has lost a file, a commit or an erasure, and that opening it
  never deletes a whole entry.
- Crashes: that every confirmed commit and erasure survives one, and that the store then opens.
- That one run has the store at a time, and what the checks below notice.

**Checked each time a store is opened:** its checksums and order, that each copied or filled part holds
its source's text or a marker, that every marker is owed to an erasure, that each receipt's count of
versions matches its markers, that the log hasn't gone back, and that its folder has no other file.

**Before each confirmation,** even a repeated one, the folder is
checked again for other files, and each log file against the checksum that it had when this run last
read or wrote it.

**How it's tested:**
- Random interleaved sessions use every kind of line, on owners whose names begin alike, and are
  compared with a separate model. At each receipt, every part is counted in the files. The log is cut
  in four ways, from one entry in each file to one file in all.
- Commits and erasures meet a simulated kill, power cut and disk failure at each file operation, in
  each of those four layouts. So does an erasure from a store that has had others, and, in one layout,
  the run that finishes an erasure that was killed at any of four stages. Random stores meet a sample
  of those failures. An erasure that reports one has to leave the log alone, or say that it may have
  begun.
- The built program erases while its output can't be written.
- Entries are damaged and torn at random. Log files are copied, edited, removed and put back, during a
  run and between runs. Between runs they're also cut, emptied, and taken from another copy of the
  store.
- A log is cut in each kind of entry, with zeros or other bytes in place of the rest, and compared with
  one that has just the whole entries.
- After each simulated failure of a commit, an erasure or an older store's first opening, the log is
  taken back to before what was printed, and has to be refused.
- Scripts of erasures are cut at random, and one line at every byte, in a file and on standard input.
- A script's file is changed in six ways, at each file operation of its run. The built program has its
  script saved over too, as a named file and as standard input.
- Random stores have two people erased in both orders.
- The built program erases from a hundred values of the largest size, and traces one 20,000 levels deep.
- It rolls back through half a million savepoints, and no file holds what was taken back.
- It prints 20,000 forms within a limit on processor time, and reads one owner after each of 20,000
  commits.
- A real erasure from a million versions is killed twice.
