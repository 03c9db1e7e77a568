#!/bin/sh
# Runs the built program, $PROGRAM, on a real disk. It starts in an empty folder.
set -e

"$PROGRAM" init db
"$PROGRAM" run db > out <<'END'
ann: begin
ann: set ada/email "ada@example.org"
ann: commit
END
test "$(cat out)" = "ann: committed moment 1"
test "$(echo 'get ada/email' | "$PROGRAM" run db)" = 'ada/email = "ada@example.org"'
