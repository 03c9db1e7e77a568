#!/bin/sh
# Erases Ada from a million versions, with a copy of a copy in every commit, and kills the erasure
# twice on the way.
set -e

awk 'BEGIN {
  print "a: begin\na: set ada/name \"Ada Quill\"\na: copy ada/name to desk/rota\na: commit"
  for (batch = 0; batch < 1000; batch++) {
    print "a: begin\na: copy desk/rota to desk/rota"
    for (i = 0; i < 1000; i++) printf "a: set p%d/field.%d \"%d-%d\"\n", batch % 100, i, batch, i
    print "a: commit"
  }
}' > load
"$PROGRAM" init db
"$PROGRAM" run db load > /dev/null
printf 'show at 1\nshow at 500\nshow\n' > look
"$PROGRAM" run db look | sed 's/"Ada Quill"/[erased]/' > expected
files=$(grep -l 'Ada Quill' db/*.log | wc -l)

# Kills an erasure once it has rewritten this file. What follows must hold wherever the kill lands.
kill_after() {
  "$PROGRAM" erase db ada > /dev/null &
  tries=0
  while grep -q 'Ada Quill' "$1" && [ $((tries += 1)) -lt 20000 ]; do :; done
  kill -9 $! 2> /dev/null || true
  wait $! || true
  if grep -q 'Ada Quill' "$1"; then echo "$1 wasn't rewritten"; exit 1; fi
}

kill_after db/000040.log
kill_after db/000020.log

"$PROGRAM" run db look | cmp - expected
if grep -rl 'Ada Quill' db; then exit 1; fi
echo receipts | "$PROGRAM" run db > out
echo "receipt 1: erased ada: 1,002 versions (1,001 copies), 1,001 log entries, $((files)) files," \
  "0 transactions stopped" | diff - out

# The store is refused without its last file, and with one that has lost the erasure.
expect_refusal() {
  code=0
  "$PROGRAM" run db look > out 2> err || code=$?
  test "$code" = 3
  test ! -s out
  grep -q "$1" err
}

last=$(ls db/*.log | tail -n 1)
mv "$last" kept
expect_refusal 'is missing'
grep -v erasure_ kept > "$last"
expect_refusal 'receipt 1'
mv kept "$last"
"$PROGRAM" run db look | cmp - expected
