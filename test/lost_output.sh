#!/bin/sh
# Erases while the output can't be written. The run has to leave Ada alone, or say that it may not have.
set -e

add_ada() { printf 's: begin\ns: set ada/name "Ada Quill"\ns: commit\n' | "$PROGRAM" run db > out; }

check() {
  test "$(cat code)" = "$1"
  echo 'get ada/name' | "$PROGRAM" run db | grep -q 'Ada Quill' ||
    grep -q "the erasure of ada may have begun, and isn't confirmed" err
}

# The second script's first answer is still buffered when it gets to the erasure.
for script in 'erase ada\n' 's: begin\ns: delete bob/name\ns: commit\nerase ada\n'; do
  printf "$script" > purge
  rm -rf db gone
  "$PROGRAM" init db

  add_ada
  mkfifo gone
  { read -r _ < gone; "$PROGRAM" run db purge 2> err || echo $? > code; } | { exec <&-; echo > gone; }
  check 141

  add_ada
  "$PROGRAM" run db purge >&- 2> err || echo $? > code
  check 101
done
