# Reviews

## 2027-01-08, at 0daf894 (savepoints)
One bug, of speed. No wrong answer, lost commit or panic was seen, beyond the known gaps below.

### Bug: `show OWNER` for each candidate takes minutes
Make a store of 20,000 candidates with 10 fields each, and print each candidate's form:

    awk 'BEGIN { for (p = 0; p < 20000; p++) { print "s: begin"
      for (f = 0; f < 10; f++) printf "s: set c%d/field.%d \"v%d\"\n", p, f, f
      print "s: commit" } }' > load
    lethe init db && lethe run db load > /dev/null
    seq -f 'show c%g' 0 19999 > shows
    time lethe run db shows > /dev/null

- **Right:** a second or so. The same 200,000 fields take about 0.2 s as `get` lines, or as one plain
  `show`. The store is a fifth of the size that README.md quotes.
- **Seen:** 249 s, and 231 s on a second run. The fields that it printed were right.

### For the owner to decide
Each of these was seen, looks deliberate and could hurt a user.
1. **Should an erased copy still point to its original?** After these lines, `trace` prints
   `copied from desk/no at 1`, and `get desk/no at 1` gives Ada's verdict word for word:

       s: begin
       s: set desk/no "Failed the background check"
       s: copy desk/no to ada/verdict
       s: commit
       erase ada
       trace ada/verdict

   The link stays in the log too. You asked for originals and traces to stay, but also that nothing in
   the files tell how long a blanked part was (rule 11 in NOTES.md). Here the two disagree.
2. **Should a slip that was taken back still cost the whole form?** A clerk fills in Cy's form, sets
   `ada/name` by mistake and rolls back. `erase ada` then stops her transaction, though she read nothing
   of Ada's. This is an open question in NOTES.md.
3. **Should an emptied last log file be refused?** With `--file-bytes 1`, commit twice and then run
   `: > db/000002.log`. The next run confirms a different moment 2, with no warning and exit code 0.
   That's within the limit that you accepted, but settings.json does record that the file held an entry.
4. **Should a form that was open during an erasure be able to write to that person?** `s: begin`,
   `show ada`, `erase ada`, `s: set ada/name "Ada Quill"` and `s: commit` put her back. `show` belongs to
   no session, so it isn't a read, and typed text counts as new.
5. **Should one run be able to feed another on the same store?** On the store above,
   `echo show | lethe run db | sed … | lethe run db` waits 10 s and fails with
   `another run is using the store`. The same kind of pipe worked on a small store.

Two limits that you've settled behave as README.md says: a hard link keeps the erased values, and
restoring the whole folder brings them back with no warning.

### What else was tried
- 2,000 random stores, of four runs and 1,000 lines each, against a model written for this review.
  They mixed three sessions, savepoints, copies, templates, traces, odd text and 33,000 erasures. Every
  answer matched (a receipt's count of files wasn't compared), and the files held just the values that
  they should. Putting back older log files never showed an erased value.
- A kill, a full disk and a disk error at each write, sync and rename of a script that rolls back,
  commits and erases: 105 runs.
- A log file cut, linked from elsewhere, or replaced or removed during a run; a linked or replaced
  folder; a store inside a store; closed standard streams; and 40 runs at once.
- Both sides of the limits of `compose`, a value of 200 MB, 200,000 open sessions, 20,000 log files,
  1,000 erasures in one script (11 s), CRLF, and bad names, moments and templates.
