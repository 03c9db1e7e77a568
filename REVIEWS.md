# Reviews

Both bugs below have been mended, and so have the faults in questions 3, 7 and 9, though a damaged end
is still dropped. The owner has settled the other questions: what was seen stands.

## 2027-01-08, at 0daf894 (savepoints)
One bug, of speed. No wrong answer, lost commit or panic was seen, beyond the known gaps below.

### Bug: `show OWNER` for each candidate takes minutes
Make a store of 20,000 candidates with 10 fields each, and print each candidate's form:

    awk 'BEGIN { for (p = 0; p < 20000; p++) { print "s: begin"
      for (f = 0; f < 10; f++) printf "s: set c%d/field.%d \"v%d\"\n", p, f, f
      print "s: commit" } }' > load
    lethe init db && lethe run db load > /dev/null
    seq -f 'show c%g' 0 19999 > shows
    time lethe run db shows > /dev/null

- **Right:** a second or so. The same 200,000 fields take about 0.2 s as `get` lines, or as one plain
  `show`. The store is a fifth of the size that README.md quotes.
- **Seen:** 249 s, and 231 s on a second run. The fields that it printed were right.

### For the owner to decide
Each of these was seen, looks deliberate and could hurt a user.
1. **Should an erased copy still point to its original?** After these lines, `trace` prints
   `copied from desk/no at 1`, and `get desk/no at 1` gives Ada's verdict word for word:

       s: begin
       s: set desk/no "Failed the background check"
       s: copy desk/no to ada/verdict
       s: commit
       erase ada
       trace ada/verdict

   The link stays in the log too. You asked for originals and traces to stay, but also that nothing in
   the files tell how long a blanked part was (rule 11 in NOTES.md). Here the two disagree.
2. **Should a slip that was taken back still cost the whole form?** A clerk fills in Cy's form, sets
   `ada/name` by mistake and rolls back. `erase ada` then stops her transaction, though she read nothing
   of Ada's. This is an open question in NOTES.md.
3. **Should an emptied last log file be refused?** With `--file-bytes 1`, commit twice and then run
   `: > db/000002.log`. The next run confirms a different moment 2, with no warning and exit code 0.
   That's within the limit that you accepted, but settings.json does record that the file held an entry.
4. **Should a form that was open during an erasure be able to write to that person?** `s: begin`,
   `show ada`, `erase ada`, `s: set ada/name "Ada Quill"` and `s: commit` put her back. `show` belongs to
   no session, so it isn't a read, and typed text counts as new.
5. **Should one run be able to feed another on the same store?** On the store above,
   `echo show | lethe run db | sed … | lethe run db` waits 10 s and fails with
   `another run is using the store`. The same kind of pipe worked on a small store.

Two limits that you've settled behave as README.md says: a hard link keeps the erased values, and
restoring the whole folder brings them back with no warning.

### What else was tried
- 2,000 random stores, of four runs and 1,000 lines each, against a model written for this review.
  They mixed three sessions, savepoints, copies, templates, traces, odd text and 33,000 erasures. Every
  answer matched (a receipt's count of files wasn't compared), and the files held just the values that
  they should. Putting back older log files never showed an erased value.
- A kill, a full disk and a disk error at each write, sync and rename of a script that rolls back,
  commits and erases: 105 runs.
- A log file cut, linked from elsewhere, or replaced or removed during a run; a linked or replaced
  folder; a store inside a store; closed standard streams; and 40 runs at once.
- Both sides of the limits of `compose`, a value of 200 MB, 200,000 open sessions, 20,000 log files,
  1,000 erasures in one script (11 s), CRLF, and bad names, moments and templates.

## 2027-01-08, second review, at 2d3068e
The code is the same as above, so that bug and those questions are still open. One new bug, which loses
data.

### Bug: saving over a script while it runs erases someone whom no script named
Make the store of 20,000 candidates above. Start one list of withdrawals, and write the next to the same
file while the first is still running (it takes about 13 s):

    list() { echo "# withdrawn in $1"; seq -f 'erase c%g' $2 $3; }
    list 2025 1000 1499 > purge
    lethe run db purge > out &
    sleep 1; list 2026 2500 2999 > purge
    wait $!; echo $?; grep c1839 out

- **Right:** c1839 is in neither list, and keeps her fields. The run either carries out the list that it
  began with, or stops with an error. An erasure can't be undone, which is why rule 7 in NOTES.md rules
  out the same harm from a script that's cut short.
- **Seen,** in three runs of three, and with `< purge` too: exit code 0, no warning, and
  `receipt 340: erased c1839: 10 versions …`. Her values are gone from the files. The rest of the first
  list (c1339 to c1499) and the start of the second (c2500 to c2839) weren't erased.
- **Changing only the comment does it too.** With `list 25. 1000 1499` as the second list, it erased c139
  in place of c1339. With `list 2025. 1000 1499`, it erased c11339. Both runs went on to the end of the
  list, and only then exited with 2.

Replacing the script by `mv`, cutting it or adding to its end erased nobody wrongly.

### For the owner to decide
Each of these was seen, looks deliberate and could hurt a user. The numbers go on from those above.

6. **Should a form still commit after its rollback was refused?** `s: begin`, `s: savepoint before`,
   `s: set bob/name "Ada Quill"`, `s: rollback to befor` and `s: commit` report the refusal, and exit
   with 1. But the slip is committed, and erasing Ada doesn't reach it, since it was typed.
7. **Should a damaged end of the log be thrown away for good?** Make 100 small commits, and write zeros
   over the last 4,096 bytes of the log. The next run, even a `show`, opens at moment 59 and says that it
   dropped "an unfinished entry", though 41 confirmed commits are gone. And if just the file's last
   newline is removed, the last commit is deleted from the file, though it's whole and its checksum is
   right. Both are within the limit that you accepted, but the exit code is 0, and no copy is kept.
8. **Should a long list of erasures take minutes?** On a store of 100,000 candidates with 10 fields each,
   one erasure takes 1.4 s with the opening, and a script of 2,000 takes 169 s. Meanwhile every other run
   fails with `another run is using the store`. README.md does say that each receipt checks every file.
9. **Should an erasure that reports a failure still happen?** Create `db/.DS_Store` during a run, and then
   send `erase ada`. It exits with 3, and says only to move that file out. But Ada's values are gone
   already, and the next run confirms the erasure. The message doesn't say that it has begun.

### What else was tried
- Upgrades: 300 random stores went through three earlier releases (95bc2fd, 301e0ca and 4987be8) and this
  one, with 683 erasures that were killed and then finished, mostly by the next release. Every answer
  matched a store that only this release had written. Going back, a release either opened the store or
  refused it, and changed no file. Owners and sessions had names such as `at`, `to`, `erase` and `null`.
- The counts of versions, copies, log entries and files on 2,166 receipts, against what changed on disk.
- A script from a terminal (with Ctrl-D or a hang-up halfway through an `erase` line), from a program that
  waits for each answer, and through non-blocking pipes; and six signals halfway through a line.
- 28 odd paths for a store. Two that lead through a folder that isn't there yet, such as `new/../db`, are
  refused by `init`. An editor's files in the folder, a linked or missing settings.json, and
  a folder that's renamed during a run were refused too.
- Speed: 200,000 letters, rollbacks or chained copies in one transaction, names of 900 bytes, and rotas
  that grow to 999 parts. None took over 9 s.
