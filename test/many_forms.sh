#!/bin/sh
# Prints the forms of 20,000 candidates. This would take minutes if each went through all the fields.
set -e

# The limit is on processor time, so a slow disk or a busy machine doesn't count.
run() { (ulimit -t 30; "$PROGRAM" run db "$1"); }

awk 'BEGIN {
  for (p = 0; p < 20000; p++) {
    print "s: begin" > "load"
    print "show c" p > "forms"
    print "moment 20000" > "expected"
    for (f = 0; f < 10; f++) {
      printf "s: set c%d/field.%d \"v%d\"\n", p, 9 - f, p > "load"
      printf "  c%d/field.%d = \"v%d\"\n", p, f, p > "expected"
    }
    print "s: commit" > "load"
  }
}'
"$PROGRAM" init db
run load > /dev/null
run forms | cmp - expected
