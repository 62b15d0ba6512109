#!/bin/sh
# Tests the output and exit codes of the built program, $PROGRAM. It runs in an empty folder.
set -eu

# Runs a command, saves what it prints in the files out and err, and checks its exit code.
expect_exit() {
  expected_code=$1
  shift
  code=0
  "$@" > out 2> err || code=$?
  if [ "$code" != "$expected_code" ]; then
    echo "$*: expected exit code $expected_code, but got $code: $(cat err)"
    exit 1
  fi
}

expect_text() {
  grep -qF -- "$2" "$1" || { echo "expected '$2' in $1, but got: $(cat "$1")"; exit 1; }
}

printf 'write log commit\nneed log before commit\nannounce done after commit\n' > protocol
expect_exit 0 "$PROGRAM" plan protocol
expect_text out '2 flushes, the fewest possible'

"$PROGRAM" plan protocol | expect_exit 0 "$PROGRAM" check protocol -
expect_text out 'Safe'

printf 'write log commit\nflush\nannounce done\n' > faulty
expect_exit 1 "$PROGRAM" check protocol faulty
expect_text out "Then commit is on the disk, but log isn't."

expect_exit 0 "$PROGRAM" revise protocol faulty
expect_text out '1 kept, 1 added, 0 removed'
mv out revised
expect_exit 0 "$PROGRAM" check protocol revised

expect_exit 3 sh -c '"$PROGRAM" plan protocol > /dev/full'
expect_text err 'the output is incomplete'

expect_exit 3 sh -c '"$PROGRAM" revise protocol faulty > /dev/full'
expect_text err 'the output is incomplete'

# A note that can't be written doesn't change the answer.
{ echo 'write log'; cat revised; } > resent
expect_exit 0 sh -c '"$PROGRAM" check protocol resent 2> /dev/full'
expect_text out 'Safe'

expect_exit 2 "$PROGRAM" plan missing
expect_text err 'no such file or folder'

expect_exit 0 "$PROGRAM" --help
expect_text out usage
