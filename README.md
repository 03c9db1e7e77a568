# lethe

A versioned store that can forget a person. It keeps every version of every field, and tracks where
each copied value came from. An erasure blanks one person's values and their copies in all history,
stops the transactions that could write them back, rewrites the files and issues a receipt. If it's
killed, the next run finishes it.

Build it with `stet build -o tmp/lethe`, and then try:

    tmp/lethe init tmp/db
    tmp/lethe run tmp/db demo/withdrawal.txt
    tmp/lethe erase tmp/db bob
    echo 'show at 1' | tmp/lethe run tmp/db

The demo erases Ada while Ben is copying her name, so its output includes:

    ben: stopped by the erasure
    receipt 1: erased ada: 2 versions (1 copy), 2 log entries, 1 file, 1 transaction stopped
    ben: refused: an erasure stopped this transaction
    moment 1
      ada/application.name = [erased]
      bob/application.name = "Bob Marsh"

## Scripts
A field is `OWNER/NAME`, in lower case. A value is a JSON string. Each commit makes the next *moment*,
counting from 1. A line that begins with `#` is a comment.

| Line | What it does |
|-|-|
| `SESSION: begin`, `commit` or `abort` | A transaction sees the moment at which it began. Of two that write one field, the first to commit wins |
| `SESSION: set FIELD "VALUE"` | Writes a value, which belongs to the field's owner |
| `SESSION: copy FIELD [at N] to FIELD` | Makes a tracked copy |
| `SESSION: compose FIELD "TEMPLATE"` | Builds a value from text and other fields, and tracks each part |
| `SESSION: delete FIELD` | Removes a field from now on, and keeps its history |
| `SESSION: savepoint NAME` | Marks the transaction's place |
| `SESSION: rollback to NAME` | Takes back every `set`, `copy`, `compose` and `delete` since that mark |
| `[SESSION:] get FIELD [at N]` | Prints a value, `[deleted]`, `[erased]` or `[unset]` |
| `show [OWNER] [at N]` | Prints a snapshot |
| `history FIELD` | Prints every version of a field |
| `trace FIELD [at N]` | Follows a value back through its copies, and what it was built from |
| `erase PERSON` | Erases, and prints the receipt, which is the confirmation |
| `receipts` | Prints every receipt |

An `erase` line with no newline after it is a mistake, since it may have been cut short. Any other last
line can do without one.

The exit code is 1 if anything was refused or left uncommitted, 2 for a mistake in the command line or
the script, and 3 if the store is damaged, in use or can't be written. If the output can't be written,
the script may stop partway, with 141 for a closed pipe and otherwise 101.

## Letters and rotas
In demo/rota.txt, a rota is built from two names, and then Ada withdraws:

    ann: compose desk/rota "Mon: {ada/name}, Tue: {bob/name}"
    ann: commit
    erase ada
    trace desk/rota

The rota loses her name and keeps Bob's:

    desk/rota at 1 = "Mon: " [erased] ", Tue: Bob Marsh"
      built from ada/name at 1
      built from bob/name at 1

Each `{FIELD}` or `{FIELD at N}` is filled with what `copy` would read, and counts as a read. `{{` and
`}}` stand for braces, and any other brace is a mistake.

A value is a row of *parts*. `set` writes one. A composed value has one for each stretch of its own
text, and all the parts of what's filled in. An erasure blanks each part that's in the person's fields
or came through them, so a letter in one of Ada's own fields goes whole. A partly blank value can still
be copied and filled in, blanks and all. A receipt counts each version of which it blanked any part.

`compose` is refused if a reference can't be copied, or if the result would have over 1,000,000 bytes
or 1,000 parts. It then reads and writes nothing.

## Taking back a slip
Writing over a slip puts both versions in the history. A rollback leaves the slip out:

    ann: savepoint before-letter
    ann: compose desk/letter "Dear {bob/name}"
    ann: rollback to before-letter
    ann: compose desk/letter "Dear {ada/name}"

Neither line prints anything unless it's refused. The transaction carries on from the mark, and still
sees the moment at which it began. A write that's taken back makes no version and causes no conflict.

A savepoint is named as a session is, and ends with its transaction. Marking a name again drops its
earlier mark. A rollback keeps its own savepoint and drops those that were marked after it. One to a
name that isn't marked is refused, and changes nothing.

A rollback hides nothing from an erasure. Ann has read Bob's name, so erasing Bob before she commits
stops her transaction. So it would if she had written to one of his fields and taken that back. A
stopped transaction can't roll back.

## The files
A store is a folder with a log in numbered files, of about `init --file-bytes N` each. An entry is one
line of checksummed JSON, so `grep -F` can confirm that a value is gone, if you spell it as `get`
prints it. A composed value is saved part by part, so search for one part at a time. Earlier releases
can't open a store that holds one.

An erasure rewrites only the files that it has to. A run holds the whole history in memory: a million
versions take about 320 MB, or 750 MB in a single commit, and about a second to open and erase from.

An erasure doesn't reach backups, hard links to log files, scripts, printed output, a value that
someone typed again by hand, or disk blocks that the file system has freed. Names of owners and fields
stay, as does the number of a value's parts. NOTES.md has the finer rules.

A shortened log file hints at how much was erased. No entry tells how long a blanked part was, but the
log isn't cut anew, so a file that was once full, and is now short, has lost at least the difference.

## If the log goes back in time
The folder's settings.json has a *checkpoint* of how far the log has gone. It holds counts and
receipts, and no values. `run` and `erase` refuse a store, before they answer anything, if:
- a log file that has held a commit or an erasure is gone;
- the log no longer has an erasure whose receipt was printed, or holds a value that one erased;
- it has lost a commit from before its last file, or from before the latest receipt.

A refusal leaves the log as it was, and the store opens again once the right files are back. A store
from the first release gets its checkpoint when it's first opened, and that release can't open a store
that has one.

**Two things can still go unnoticed:**
- Commits that are cut from the end of the last file, after the latest receipt. A commit saves the
  checkpoint only if it's the first entry in its file.
- A restore of the whole folder, since that takes settings.json back too. It can undo an erasure, so
  erase again after one.

## How sure it is
**Proved,** of the history and sessions in memory:
- A read finds the field's latest version at that moment, and none only if there is none. A
  transaction reads its own last write, or else the moment at which it began, unless it names a moment.
- A commit adds all of its writes as one new moment, or adds nothing, and leaves earlier moments as
  they were. One that hasn't been stopped is refused exactly when one of the fields that it writes has
  been committed since it began.
- A copy holds the value that its session sees, and is linked to that version. A composed value holds
  its template's texts and all the parts that its session sees at its references, in order, and each of
  those is linked to its original. A `set` or a `delete` has no link. No later step changes a link, and
  the commit records it, so an erasure that reaches a part reaches what was made from it.
- In an open transaction, `compose` is refused for its leftmost reference that can't be copied, or else
  for being over a limit, and for nothing else. A refusal leaves the transaction as it was.
- A rollback leaves exactly the writes that the transaction had when that name was last marked, with
  their links, and only those count from then on in its reads, its conflicts and its commit. It keeps
  that savepoint and the earlier ones, drops the later ones, and changes nothing that's committed.
- In an open transaction, a rollback is refused exactly when the name isn't marked, and then changes
  nothing. A transaction begins with no savepoint, and marking one name leaves the others as they were.
- An erasure blanks every part in the person's fields, and every part that's linked to one by any chain.
  Every other part keeps its text and its place. Its receipt's count of versions is exactly those that
  lost a part, and it changes no other version.
- Afterwards none of the person's fields has a part left at any moment, and every read of any field
  at any moment finds the same version as before.
- Erasing two people leaves every part of every version the same in either order.
- An erasure stops exactly the transactions that have read a value that it changes, or have written to
  the person's fields, even in a step that was taken back. A stopped one stays stopped until it ends, and
  its commit is refused and changes no history.
- Only `get`, `copy` and `compose` count as reads, and none is forgotten until its transaction ends. No
  step of one session changes another's transaction.

These stop at the engine's calls. Of scripts, it's proved that a line is parsed as an erasure only if it
ends with a newline. Reading the lines, the rest of parsing, including templates, passing each line to
the right call and printing the answers, including `show`, `history` and `trace`, are only tested.

**Proved,** of what the store writes:
- It returns a commit only after its entry is synced, and notes the file that took it.
- An erasure is logged before it rewrites a file. It's confirmed only after it has saved every file
  that's noted for a version that it blanks, and it rewrites no other file.
- Each commit that it writes back is whole, and has new markers for exactly the parts that it blanks.
- If replaying the log leaves an erasure unconfirmed, the store doesn't open until it has blanked the
  values that are left and saved every file that's noted for them. Only then does it confirm the
  erasure, with the receipt that was logged.
- `erase` gives no receipt until the check of the folder has passed, and a repeated receipt is that
  person's own. What the check notices is only tested.
- A new entry's file is counted in the checkpoint after the entry is synced, and before the store goes
  on. Logging an entry in a file that's counted already doesn't save the checkpoint.
- A new receipt goes into the checkpoint after its confirmation is synced, and before it's given.
- A store that opens has every receipt that its checkpoint had. For each erasure that was replayed, no
  version from before it holds a part that's in that person's fields or came through them.

These stop at the calls to the disk, and don't say what a file holds. So it's only tested that opening
a store replays every entry and notes the right file for it, that a rewrite saves each of the file's
entries and nothing else, that entries read back as they were written, and that no value is left in a
torn entry or a half-written file. So are what survives a crash, that a crash never gets a store
refused, noticing a lost file or commit, the order of the rewrites, the receipt's other counts, and
that no entry tells a blanked part's length.

**Checked each time a store is opened:** its checksums and order, that each copied or filled part holds
its source's text or a marker, that every marker is owed to an erasure, that each receipt's count of
versions matches its markers, that the log hasn't gone back, and that its folder has no other file.
**Before each confirmation,** even a repeated one, the folder is
checked again for other files, and each log file against the checksum that it had when this run last
read or wrote it.

**How it's tested:**
- Random interleaved sessions use every kind of line, on owners whose names begin alike, and are
  compared with a separate model. At each receipt, every part is counted in the files. The log is cut
  in four ways, from one entry in each file to one file in all.
- Commits and erasures meet a simulated kill, power cut and disk failure at each file operation, in
  each of those four layouts. So does an erasure from a store that has had others, and, in one layout,
  the run that finishes an erasure that was killed at any of four stages. Random stores meet a sample
  of those failures.
- Entries are damaged and torn at random. Log files are copied, edited, removed and put back, during a
  run and between runs. Between runs they're also cut, and taken from another copy of the store.
- After each simulated failure of a commit, an erasure or an older store's first opening, the log is
  taken back to before what was printed, and has to be refused.
- Scripts of erasures are cut at random, and one line at every byte, in a file and on standard input.
- Random stores have two people erased in both orders.
- The built program erases from a hundred values of the largest size, and traces one 20,000 levels deep.
- It rolls back through half a million savepoints, and no file holds what was taken back.
- A real erasure from a million versions is killed twice.
