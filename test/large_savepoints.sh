#!/bin/sh
# Gives one transaction half a million writes and savepoints. This would take far too long if marking
# or rolling back had to go through all of either.
set -e

awk 'BEGIN {
  count = 500000
  print "a: begin"
  for (i = 1; i <= count; i++) printf "a: savepoint p%d\n", i
  for (i = 1; i <= count; i++) printf "a: set desk/field.%d \"text %d\"\na: savepoint p%d\n", i, i, i
  for (i = count; i >= 2; i--) printf "a: set desk/field.1 \"slip\"\na: rollback to p%d\n", i
  print "a: commit\nshow\nhistory desk/field.1"
}' > load
"$PROGRAM" init db
"$PROGRAM" run db load > out
diff - out <<'END'
a: committed moment 1
moment 1
  desk/field.1 = "text 1"
  desk/field.2 = "text 2"
desk/field.1 at 1 = "text 1"
END

if grep -rlE 'slip|text 3' db; then exit 1; fi
