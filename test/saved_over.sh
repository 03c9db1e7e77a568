#!/bin/sh
# Saves one list of erasures over another that's running, for each way to give a run a file.
set -e

list() { seq -f 'show c%g' 1000 2999; seq -f 'erase c%g' "$1" "$2"; }

named() { "$PROGRAM" run db purge; }
redirected() { "$PROGRAM" run db < purge; }
open_for_writing() { "$PROGRAM" run db 0<> purge; }
partly_read() { { read -r heading; "$PROGRAM" run db; } < purge; }

awk 'BEGIN {
  print "s: begin"
  for (p = 1000; p < 3000; p++) printf "s: set c%d/name \"%01000d\"\n", p, p
  print "s: commit"
}' > load

for run in named redirected open_for_writing partly_read; do
  rm -rf db
  "$PROGRAM" init db
  "$PROGRAM" run db load > /dev/null
  list 1000 1009 > purge

  # The forms fill the pipe, so the run waits there while its script is saved over.
  { $run; echo $? > code; } | { read -r first_answer; list 2500 2509 > purge; cat > /dev/null; }
  test "$(cat code)" = 0
  rm code
  echo receipts | "$PROGRAM" run db | cut -d ' ' -f 4 > erased
  seq -f 'c%g:' 1000 1009 | diff - erased
done
