#!/bin/sh
# Runs the built program, $PROGRAM, on long logs in which some writes have several checksums on
# them. Each run needs a second or two, and is stopped if it takes quadratic time.
. "$(dirname "$0")/helpers.sh"
size=1000000

# Takes a protocol, how many flushes it needs, and how many lines of orderings it drops.
expect_answers() {
  expect_exit 0 plan "$1"
  expect_count 1 "^# $2 flushes, the fewest possible.$"
  expect_count "$3" '^#   [^ ]* before '
  mv out planned
  expect_exit 0 check "$1" planned
  expect_count 1 "^Safe: .* It has $2 flushes, the fewest possible.$"
  expect_exit 0 revise "$1" planned
  expect_count 1 " $2 kept, 0 added, 0 removed.$"
}

# A chained log, whose header has another checksum on it.
awk -v n=$size 'BEGIN {
  print "write header sb f0\nchecksum sb covers header\nchecksum f0 covers header"
  for (i = 1; i <= n; i++) print "write f" i "\nchecksum f" i " covers f" i - 1 "\nneed header before f" i
}' > frames
expect_answers frames 0 $size

# A chain of commits that each cover the header.
awk -v n=$size 'BEGIN {
  print "write header c0\nchecksum c0 covers header"
  for (i = 1; i <= n; i++) print "write c" i "\nchecksum c" i " covers header\nneed c" i - 1 " before c" i
}' > commits
expect_answers commits 1,000,000 0

# Unrelated transactions, each with two commit blocks.
awk -v n=$((size / 2)) 'BEGIN {
  for (i = 1; i <= n; i++) {
    print "write d" i " r" i " a" i " b" i "\nchecksum r" i " covers d" i
    print "checksum a" i " covers r" i "\nchecksum b" i " covers r" i
    print "need d" i " before a" i "\nneed d" i " before b" i
  }
}' > transactions
expect_answers transactions 0 $size
