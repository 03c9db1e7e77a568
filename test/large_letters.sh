#!/bin/sh
# Builds the largest values that compose allows, and a deep chain of them, and erases from both.
set -e

awk 'function repeat(text, count,  all) { while (count-- > 0) all = all text; return all }
BEGIN {
  print "a: begin"
  print "a: set ada/name \"" repeat("Ada Quill ", 100) "\""
  print "a: set bob/name \"" repeat("Bob Marsh ", 100) "\""
  print "a: compose desk/rota \"" repeat("{ada/name}{bob/name}", 500) "\""
  print "a: compose desk/note \"{ada/name}!\"\na: commit"
  for (i = 0; i < 100; i++) print "a: begin\na: compose desk/rota \"{desk/rota}\"\na: commit"
  print "a: begin"
  for (i = 0; i < 20000; i++) print "a: compose desk/note \"{desk/note}\""
  print "a: commit"
}' > load
"$PROGRAM" init db
"$PROGRAM" run db load > /dev/null

# Filling this in would take 100 GB.
awk 'BEGIN {
  printf "a: begin\na: compose desk/all \""
  for (i = 0; i < 100000; i++) printf "{desk/rota}"
  print "\"\na: abort"
}' > huge
test "$("$PROGRAM" run db huge)" = 'a: refused: the value would be too large'

echo 'get desk/rota' | "$PROGRAM" run db |
  sed -E 's/(Ada Quill )+/" [erased] "/g; s/= "" /= /' > expected
"$PROGRAM" erase db ada | grep -qF '20,103 versions (20,102 copies), 102 log entries'
if grep -rl 'Ada Quill' db; then exit 1; fi
echo 'get desk/rota' | "$PROGRAM" run db | cmp - expected
test "$(echo 'trace desk/note' | "$PROGRAM" run db | wc -l)" -eq 20002
