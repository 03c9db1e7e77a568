# Notes

## Rules that must always hold
1. Once a receipt is printed, no file of the store and no past moment holds a part that was in the
   person's fields or came through them, and no putting back or removing of log files makes the store
   show one. Its original in someone else's field stays.
2. Nothing that's written in the files tells how long a blanked part was, apart from such an original.
3. Every other part reads exactly as before, in its place, at every past moment. Erasing two people, one
   straight after the other, leaves every field reading the same in either order.
4. A transaction can't commit if an erasure has blanked a part of a value since it read that value, or
   if it had written to the person's fields. No rollback changes that, before the erasure or after it.
5. An erasure that was cut short, however often, is finished before anyone reads the store again. Every
   receipt counts exactly what was removed.
6. An erasure that reports a failure prints no receipt. Either it has changed nothing, or it gives the
   cause and says that it may have begun.
7. A confirmed commit is never lost, and no commit is ever half kept. A store that has only met crashes
   always opens, and opening a store never deletes a whole entry.
8. A script that's cut short at any byte, or whose file changes while it runs, erases nobody whom the
   whole script, as it stood when the run began, wouldn't have erased.
9. A rollback leaves exactly the writes that the transaction had at the savepoint, each still tracked to
   its sources. What it takes back never reaches a file or a moment, and causes no conflict. It changes
   no other session's transaction, and nothing that's committed.

## Other rules
### Scripts
- A mistake in a line ends the script, and drops its open transactions. Messages about mistakes never
  repeat the line.
- An `erase` line with no newline is a mistake. Any other last line can do without one.
- If standard input is a file that's partly read, or open for writing too, a change while it's being
  read is noticed only by the file's size and time.
- A stray brace, or a bad field or moment between braces, is a mistake in the template.
- A savepoint is named as a session is. A name that's missing, quoted or of several words gets the
  message for a bad name. `savepoint` and `rollback to` print nothing unless they're refused.
- Half of a surrogate pair in a value, such as `"\ud800"`, is stored as U+FFFD.
- A snapshot is listed in order of owner and then name, without its deleted fields. The time of
  `show OWNER` doesn't grow with other owners' fields.
- An empty part that's kept is printed, even beside a blank one: `[erased] "" [erased]`.

### Transactions
- A transaction ends with its run. It can read earlier moments, but none after the one at which it began.
- `set` writes one part. A composed value has one for each stretch of its own text, and all the parts of
  what's filled in. A reference is filled with what `copy` would read, and counts as a read.
- A value can be copied or filled in, blanks and all, only if it has a part that isn't blank, even an
  empty one.
- `compose` is refused for its leftmost reference that can't be copied, or else for its size, even with no
  reference. It then reads and writes nothing. `set` and `copy` have no size limit.
- A savepoint ends with its transaction, and marking a name again drops its earlier mark. A rollback keeps
  its own savepoint and the moment that the transaction sees, and drops the savepoints that were marked
  after it. One to a name that isn't marked is refused, and changes nothing.
- A field that's written twice in one transaction keeps both versions, and reads find the second.
- An erasure, and a commit that wrote nothing, make no new moment.

### Erasures
- A letter in one of the person's own fields goes whole, as does whatever was copied from it.
- An erased person can come back. What's written afterwards is new, even by a transaction that was open
  and wasn't stopped, and it stays until the next erasure.
- A stopped session is refused until it commits or aborts, even for `savepoint` and `rollback to`.
  Deleting one of the person's fields gets it stopped. Reading a marker doesn't, and nor does `show`,
  which belongs to no session.
- Erasing someone of whom nothing is held is refused, since the name may be mistyped. If they were
  erased before, their latest receipt is printed again.
- A receipt's versions include its copies, which are those in other owners' fields. Its log entries are
  the commits that held them. Values that were never committed aren't counted, and nor is a blank that
  a version was written with.
- A run says that an erasure may have begun, and names its person, if it fails while it finishes an
  earlier one, or can't print a new receipt. In that last case the script stops with 141 or 101, as
  for any lost output. A store that can't be read, or a receipt that can't be repeated, gets just the
  cause.

### The files
- A store is a folder with a log in numbered files, of about `init --file-bytes N` each. Its settings.json
  has a *checkpoint* of how far the log has gone, with counts and receipts and no values. A commit saves
  the checkpoint only if it's the first entry in its file.
- One run has the store at a time, and another waits up to 10 seconds for it.
- Every run saves a new copy of the last log file, so even reading needs that much room on the disk.
- A store's files are private to their user. Any other file in its folder could be a copy, so the store
  won't open, or confirm an erasure, until it's moved out.
- If something else changes a log file during a run, that run prints no more receipts for `erase`, even
  for a repeated request.
- Only the log's last entry can do without its newline. It's kept even if a torn end follows it, and the
  newline is put back. A torn end is a last line that's cut short or has zeros in it. It's dropped, with a
  message that counts just its own bytes, unless that loss is in the list below. Any other bad line is
  damage, so one in which a power cut has left old bytes may have to be removed by hand.
- `run` and `erase` refuse a store before they answer anything, and leave its log as it was, for the first
  of these that applies. A file's name has quotes in the message, as in `"000003.log" is missing`.
  1. A log file that has held an entry is gone. It's known to have held one, even just the start of an
     erasure, if the checkpoint counts it or a later file exists.
  2. A line is damaged or out of order, or has a part that doesn't match its source.
  3. An erasure whose receipt was printed has lost either of its two entries. The message names the first
     such receipt and its person, and is added to one for damage.
  4. A commit from before the last file, or from before the latest receipt, is gone.
  5. The markers don't match the receipts, or an erased value is back.
  6. A log file that has held an entry has no whole one left.
- A store from the first release gets its checkpoint when it's first opened, and that release then can't
  open it. Releases from before `compose` can't open a store that holds a composed value.
