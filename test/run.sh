#!/bin/sh
# Runs the demo through the built program, $PROGRAM, on a real disk. It starts in an empty folder.
set -e

"$PROGRAM" init db
code=0
"$PROGRAM" run db "$(dirname "$0")/../demo/withdrawal.txt" > out || code=$?
test "$code" = 1  # Ben's commit is refused.
diff - out <<'END'
ann: committed moment 1
ann: committed moment 2
ben: stopped by the erasure
receipt 1: erased ada: 2 versions (1 copy), 2 log entries, 1 file, 1 transaction stopped
ben: refused: an erasure stopped this transaction
moment 1
  ada/application.name = [erased]
  bob/application.name = "Bob Marsh"
moment 2
  ada/application.name = [erased]
  bob/application.name = "Bob Marsh"
  desk/badge.monday = [erased]
  desk/badge.tuesday = "Bob Marsh"
desk/badge.monday at 2 = [erased]
  copied from ada/application.name at 1
END

if grep -r 'Ada Quill' db; then exit 1; fi
grep -qr 'Bob Marsh' db
test "$(echo 'get bob/application.name' | "$PROGRAM" run db)" = 'bob/application.name = "Bob Marsh"'

"$PROGRAM" init rota
"$PROGRAM" run rota "$(dirname "$0")/../demo/rota.txt" > out
diff - out <<'END'
ann: committed moment 1
receipt 1: erased ada: 2 versions (1 copy), 1 log entry, 1 file, 0 transactions stopped
desk/rota at 1 = "Mon: " [erased] ", Tue: Bob Marsh"
  built from ada/name at 1
  built from bob/name at 1
END

if grep -r 'Ada Quill' rota; then exit 1; fi
