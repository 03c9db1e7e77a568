# Notes

## Open questions
SPEC.md is a short brief, so these were decided here.

- **Which exit code has an erasure whose receipt can't be printed?** It stays 141 or 101, as for any lost
  output, and doesn't become 3, since the store is sound. The script stops there, and says that the
  erasure may have begun.
- **Which fields are a person's?** Each field's name begins with its owner, as in
  `ada/application.email`. Shared forms have an owner too, such as `desk`.
- **Is the person's name erased?** Values are. The names of owners and fields stay, as do the moments
  of each change and the record of what was copied where. So real people need ids such as `c1042`.
- **What is a tracked copy?** One that was made by `copy` or `compose`, through any number of other
  fields. Text that someone types by hand, in a template too, is new in the field that it's typed into.
- **Whose is a value that was copied from Ada's form to Bob's?** Erasing Ada removes both. Erasing Bob
  removes his copy, and what was copied from that, and leaves Ada's original.
- **Can an erased person come back?** Yes. What's written afterwards is new, and stays until the next
  erasure.
- **Can a transaction outlive its run?** No. One run has the store at a time, and its script
  interleaves any number of sessions. So an erasure knows of every open transaction.

## Rules that must always hold
1. Once an erasure is confirmed, no file of the store and no past moment holds a part that was in the
   person's fields or came through them. Its original in someone else's field stays.
2. A transaction can't commit if an erasure has blanked a part of a value since it read that value, or
   if it wrote to the person's fields. No rollback changes that, before the erasure or after it.
3. Every other part reads exactly as before, in its place, at every past moment.
4. An erasure that was cut short is finished before anyone reads the store again.
5. The receipt counts exactly what was removed, however often the erasure was cut short.
6. A confirmed commit is never lost, and no commit is ever half kept.
7. No script that's cut short, at any byte, erases someone whom the whole script wouldn't have erased.
8. A store that has only met crashes always opens, with every confirmed commit.
9. Once a receipt is printed, no putting back or removing of log files makes the store show a part
   that it erased.
10. Erasing two people, one straight after the other, leaves every field reading the same in either
    order.
11. Nothing that's written in the files tells how long a blanked part was. That doesn't cover an original
    that stays in another owner's field.
12. After a rollback, the transaction's writes are exactly those that it had at the savepoint, each still
    tracked to its sources.
13. A write that's taken back never reaches a file or a moment, and causes no conflict.
14. A rollback changes no other session's transaction, and nothing that's committed.
15. No change to a running script's file erases someone whom the script that the run began with wouldn't
    have erased.
16. Opening a store never deletes a whole entry.
17. An erasure that reports a failure either has changed nothing, or says that it may have begun.

## Other rules
- A refused line is reported, and the script goes on. A mistake in a line ends the script, and drops its
  open transactions. Messages about mistakes never repeat the line.
- If standard input is a file that's partly read, or open for writing too, it can be read only once. So
  a change during that reading is noticed only by the file's size and time.
- A transaction can read earlier moments, but none after the one at which it began. A value can be
  copied or filled in only if it has a part that isn't blank, even an empty one.
- A bad field or moment between a template's braces is a mistake in the template.
- The size limit holds for every `compose`, even one with no reference. `set` and `copy` have none.
- An empty part that's kept is printed, even beside a blank one: `[erased] "" [erased]`.
- A field that's written twice in one transaction keeps both versions, and reads find the second.
- A snapshot is listed in order of owner and then name, without its deleted fields.
- An erasure, and a commit that wrote nothing, make no new moment.
- A stopped session is refused until it commits or aborts, even for `savepoint` and `rollback to`.
  Reading a marker doesn't get it stopped, and deleting one of the person's fields does.
- `show` belongs to no session, so it isn't a read. A transaction that an erasure didn't stop can still
  write to that person afterwards.
- A savepoint's name that's missing, quoted or of several words gets the message for a bad name.
- Erasing someone of whom nothing is held is refused, since the name may be mistyped. If they were
  erased before, their latest receipt is printed again.
- Any run that fails while it finishes an earlier erasure says that this may have begun, and names its
  person. A store that can't be read, or a receipt that can't be repeated, gets just the cause.
- A receipt's versions include its copies, which are those in other owners' fields. Its log entries are
  the commits that held them. Values that were never committed aren't counted, and nor is a blank that
  a version was written with.
- A run waits up to 10 seconds for another to finish with the store.
- Every run saves a new copy of the last log file, so even reading needs that much room on the disk.
- A store's files are private to their user. Any other file in its folder could be a copy, so the store
  won't open, or confirm an erasure, until it's moved out.
- If something else changes a log file during a run, that run prints no more receipts for `erase`, even
  for a repeated request.
- A damaged store is refused, and its log is left as it was. But a last line that's cut short, or has
  zero bytes in it, looks like a crash, so it's dropped, with a message, unless it confirmed a printed
  receipt. On a file system that shows old bytes after a power cut, a torn line may be refused, and has
  to be removed by hand.
- If a dropped end begins with a whole entry, as when zeros start at its newline, that entry is kept,
  and only the bytes after it are counted as dropped.
- Only the log's last entry can do without its newline. In an earlier one that's damage.
- A store is refused if a log file that has held an entry, even just the start of an erasure, is gone or
  has no whole one. The message names an emptied file only if there's no other reason to refuse.
- A log file is known to have held an entry if the checkpoint counts it, or a later file exists.
- An erasure whose receipt was printed counts as lost if either of its two entries is gone. The message
  names the first such receipt and its person, and any damage too.
- A file's name has quotes in a refusal, as in `"000003.log" is missing`.
- Half of a surrogate pair in a value, such as `"\ud800"`, is stored as U+FFFD.
