# Notes

## Rules that must always hold
1. Once a receipt is printed, no file of the store and no past moment holds a part that was in the
   person's fields or came through them, and no putting back or removing of log files makes the store
   show one. Its original in someone else's field stays.
2. Nothing that's written in the files tells how long a blanked part was, apart from such an original.
3. Every other part reads exactly as before, in its place, at every past moment. Erasing two people, one
   straight after the other, leaves every field reading the same in either order.
4. A transaction can't commit if an erasure has blanked a part of a value since it read that value, or
   if it had written to the person's fields. No rollback changes that, before the erasure or after it.
5. An erasure that was cut short, however often, is finished before anyone reads the store again. Every
   receipt counts exactly what was removed.
6. An erasure that reports a failure either has changed nothing, or says that it may have begun.
7. A confirmed commit is never lost, and no commit is ever half kept. A store that has only met crashes
   always opens, and opening a store never deletes a whole entry.
8. A script that's cut short at any byte, or whose file changes while it runs, erases nobody whom the
   whole script, as it stood when the run began, wouldn't have erased.
9. A rollback leaves exactly the writes that the transaction had at the savepoint, each still tracked to
   its sources. What it takes back never reaches a file or a moment, and causes no conflict. It changes
   no other session's transaction, and nothing that's committed.

## Other rules
### Scripts
- A refused line is reported, and the script goes on. A mistake in a line ends the script, and drops its
  open transactions. Messages about mistakes never repeat the line.
- If standard input is a file that's partly read, or open for writing too, a change while it's being
  read is noticed only by the file's size and time.
- A bad field or moment between a template's braces is a mistake in the template.
- A savepoint's name that's missing, quoted or of several words gets the message for a bad name.
- Half of a surrogate pair in a value, such as `"\ud800"`, is stored as U+FFFD.
- A snapshot is listed in order of owner and then name, without its deleted fields.
- An empty part that's kept is printed, even beside a blank one: `[erased] "" [erased]`.

### Transactions
- A transaction ends with its run. It can read earlier moments, but none after the one at which it began.
- A value can be copied or filled in only if it has a part that isn't blank, even an empty one.
- The size limit holds for every `compose`, even one with no reference. `set` and `copy` have none.
- A field that's written twice in one transaction keeps both versions, and reads find the second.
- An erasure, and a commit that wrote nothing, make no new moment.

### Erasures
- An erased person can come back. What's written afterwards is new, even by a transaction that was open
  and wasn't stopped, and it stays until the next erasure.
- A stopped session is refused until it commits or aborts, even for `savepoint` and `rollback to`.
  Deleting one of the person's fields gets it stopped. Reading a marker doesn't, and nor does `show`,
  which belongs to no session.
- Erasing someone of whom nothing is held is refused, since the name may be mistyped. If they were
  erased before, their latest receipt is printed again.
- A receipt's versions include its copies, which are those in other owners' fields. Its log entries are
  the commits that held them. Values that were never committed aren't counted, and nor is a blank that
  a version was written with.
- A run says that an erasure may have begun, and names its person, if it fails while it finishes an
  earlier one, or can't print a new receipt. In that last case the script stops with 141 or 101, as
  for any lost output. A store that can't be read, or a receipt that can't be repeated, gets just the
  cause.

### The files
- A run waits up to 10 seconds for another to finish with the store.
- Every run saves a new copy of the last log file, so even reading needs that much room on the disk.
- A store's files are private to their user. Any other file in its folder could be a copy, so the store
  won't open, or confirm an erasure, until it's moved out.
- If something else changes a log file during a run, that run prints no more receipts for `erase`, even
  for a repeated request.
- Only the log's last entry can do without its newline, and it's kept even if a torn end follows it. A
  torn end is a last line that's cut short or has zeros in it. It's dropped, with a message that counts
  just its own bytes, unless it confirmed a printed receipt. Any other bad line is damage, and gets the
  store refused, so one in which a power cut has left old bytes may have to be removed by hand.
- A log file is known to have held an entry, even just the start of an erasure, if the checkpoint counts
  it or a later file exists. A refusal names an emptied file only if there's no other reason to refuse.
- An erasure whose receipt was printed counts as lost if either of its two entries is gone. The message
  names the first such receipt and its person, and any damage too.
- A file's name has quotes in a refusal, as in `"000003.log" is missing`.
