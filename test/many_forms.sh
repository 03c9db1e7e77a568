#!/bin/sh
# Prints the forms of 20,000 candidates. This would take minutes if each went through all the fields.
set -e

# The limit is on processor time, so a slow disk or a busy machine doesn't count.
run() { (ulimit -t 30; "$PROGRAM" run db "$1"); }

awk 'BEGIN {
  for (p = 0; p < 20000; p++) {
    print "s: begin" > "load"
    print "show c" p > "forms"
    print "moment 20000" > "expected"
    for (f = 0; f < 10; f++) {
      printf "s: set c%d/field.%d \"v%d\"\n", p, 9 - f, p > "load"
      printf "  c%d/field.%d = \"v%d\"\n", p, f, p > "expected"
    }
    print "s: commit" > "load"
  }
}'
"$PROGRAM" init db
run load > /dev/null
run forms | cmp - expected

# So would any other line about one owner, even straight after a commit that gives them a new field.
awk 'BEGIN {
  for (p = 0; p < 20000; p++) {
    owner = "c" p "-referee"
    field = owner "/name"
    now = 20001 + p
    print "s: begin\ns: copy c" p "/field.0 to " field "\ns: commit" > "reads"
    print "show " owner "\nshow " owner " at " now - 1 > "reads"
    print "get " field "\nhistory " field "\ntrace " field "\nshow nobody" > "reads"

    value = " = \"v" p "\""
    print "s: committed moment " now > "expected"
    print "moment " now "\n  " field value "\nmoment " now - 1 > "expected"
    print field value "\n" field " at " now value "\n" field " at " now value > "expected"
    print "  copied from c" p "/field.0 at " p + 1 "\nmoment " now > "expected"
  }
}'
run reads | cmp - expected
