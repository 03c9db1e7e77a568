# lethe

A versioned store that can forget a person. It keeps every version of every field, and tracks where
each copied value came from. An erasure blanks one person's values and their copies in all history,
stops the transactions that could write them back, rewrites the files and issues a receipt. If it's
killed, the next run finishes it.

Build it with `stet build -o tmp/lethe`, and then try:

    tmp/lethe init tmp/db
    tmp/lethe run tmp/db demo/withdrawal.txt
    tmp/lethe erase tmp/db bob
    echo 'show at 1' | tmp/lethe run tmp/db

The demo erases Ada while Ben is copying her name, so its output includes:

    ben: stopped by the erasure
    receipt 1: erased ada: 2 versions (1 copy), 2 log entries, 1 file, 1 transaction stopped
    ben: refused: an erasure stopped this transaction
    moment 1
      ada/application.name = [erased]
      bob/application.name = "Bob Marsh"

## Scripts
A field is `OWNER/NAME`, in lower case. A value is a JSON string. Each commit makes the next *moment*,
counting from 1. A line that begins with `#` is a comment.

| Line | What it does |
|-|-|
| `SESSION: begin`, `commit` or `abort` | A transaction sees the moment at which it began. Of two that write one field, the first to commit wins |
| `SESSION: set FIELD "VALUE"` | Writes a value, which belongs to the field's owner |
| `SESSION: copy FIELD [at N] to FIELD` | Makes a tracked copy |
| `SESSION: delete FIELD` | Removes a field from now on, and keeps its history |
| `[SESSION:] get FIELD [at N]` | Prints a value, `[deleted]`, `[erased]` or `[unset]` |
| `show [OWNER] [at N]` | Prints a snapshot |
| `history FIELD` | Prints every version of a field |
| `trace FIELD [at N]` | Follows a value back through its copies |
| `erase PERSON` | Erases, and prints the receipt, which is the confirmation |
| `receipts` | Prints every receipt |

The exit code is 1 if anything was refused or left uncommitted, 2 for a mistake in the command line or
the script, and 3 if the store is damaged, in use or can't be written.

## The files
A store is a folder with a log in numbered files, of about `init --file-bytes N` each. An entry is one
line of checksummed JSON, so `grep` can confirm that a value is gone. An erasure rewrites only the
files that it has to. A run holds the whole history in memory: a million versions take about 300 MB,
and about a second to open and erase from.

An erasure doesn't reach backups, scripts, printed output, a value that someone typed again by hand,
or disk blocks that the file system has freed. Names of owners and fields stay. NOTES.md has the finer
rules.

## How sure it is
**Proved,** of the history and sessions in memory:
- An erasure blanks every value in the person's fields, and every value that's linked to one by a
  chain of copies. It counts exactly those, and changes no other version.
- Afterwards none of the person's fields reads as a value at any moment, and every read of any field
  at any moment finds the same version as before.
- An erasure stops exactly the transactions that have read a value that it blanks, or have written to
  the person's fields. A stopped one stays stopped until it ends, and its commit is refused and changes
  no history.

**Proved,** of the order of writes: the store returns a commit only after its entry is synced. An
erasure is logged before it rewrites a file, and is confirmed only after each file on its list is saved.

**Checked on every call:** a copy holds its source's value, so an erased one can't be committed or
loaded as a copy. Each time a store is opened, its checksums and order are checked, and that its blank
markers add up to its receipts.

**Only tested:** that copies are linked to the right source, that a read finds the right version,
conflicts, which files an erasure lists and what it writes to them, the receipt's other counts,
recovery, and all parsing and printing. Random interleaved sessions are compared with a separate model,
including which values are in the files. Commits and erasures meet a simulated kill, power cut and disk
failure at each file operation, and a real erasure from a million versions is killed twice.
