#!/bin/sh
# Runs the built program on long logs with checksums, in shapes that could take quadratic time.
. "$(dirname "$0")/helpers.sh"
size=1000000

# Takes a protocol, how many flushes it needs, and how many lines of orderings it drops.
expect_answers() {
  expect_exit 0 plan "$1"
  expect_count 1 "^# $2 flushes, the fewest possible.$"
  expect_count "$3" '^#   [^ ]* before '
  mv out planned
  expect_exit 0 check "$1" planned
  expect_count 1 "^Safe: .* It has $2 flushes, the fewest possible.$"
  expect_exit 0 revise "$1" planned
  expect_count 1 " $2 kept, 0 added, 0 removed.$"
}

# Prints two chained logs that cover the same blocks. These checksums don't form trees.
mirrored_logs() {
  awk -v n=$((size / 30)) 'BEGIN {
    print "write d0 a0 b0\nchecksum a0 covers d0\nchecksum b0 covers d0"
    for (i = 1; i <= n; i++) {
      print "write d" i " a" i " b" i
      print "checksum a" i " covers d" i " a" i - 1 "\nneed d" i - 1 " before a" i
      print "checksum b" i " covers d" i " b" i - 1 "\nneed d" i - 1 " before b" i
    }
    print "announce ok after a" n " b" n
  }'
}

# A log with chained checksums, whose frames all have to follow its header.
chained_log() {
  awk -v n=$size 'BEGIN {
    print "write f0"
    for (i = 1; i <= n; i++) {
      print "write f" i "\nchecksum f" i " covers f" i - 1 "\nneed f0 before f" i
    }
    print "announce ok after f" n
  }' > log
  expect_exit 0 plan log
  expect_first_line '# 1 flush, the fewest possible.'
  expect_count $size 'f0 before'
}
run_case chained_log

# A chained log, whose header has another checksum on it.
shared_header() {
  awk -v n=$size 'BEGIN {
    print "write header sb f0\nchecksum sb covers header\nchecksum f0 covers header"
    for (i = 1; i <= n; i++) {
      print "write f" i "\nchecksum f" i " covers f" i - 1 "\nneed header before f" i
    }
  }' > frames
  expect_answers frames 0 $size
}
run_case shared_header

# A chain of commits that each cover the header.
commit_chain() {
  awk -v n=$size 'BEGIN {
    print "write header c0\nchecksum c0 covers header"
    for (i = 1; i <= n; i++) {
      print "write c" i "\nchecksum c" i " covers header\nneed c" i - 1 " before c" i
    }
  }' > commits
  expect_answers commits 1,000,000 0
}
run_case commit_chain

# Unrelated transactions, each with two commit blocks.
two_commit_blocks() {
  awk -v n=$((size / 2)) 'BEGIN {
    for (i = 1; i <= n; i++) {
      print "write d" i " r" i " a" i " b" i "\nchecksum r" i " covers d" i
      print "checksum a" i " covers r" i "\nchecksum b" i " covers r" i
      print "need d" i " before a" i "\nneed d" i " before b" i
    }
  }' > transactions
  expect_answers transactions 0 $size
}
run_case two_commit_blocks

mirrored() {
  mirrored_logs > mirrored
  expect_exit 0 plan mirrored
  expect_first_line '# 1 flush, the fewest possible.'
  expect_count $((size / 30 * 2)) '^#   d[0-9]* before'
}
run_case mirrored

# The same logs as a tangle, whose orderings reach too far back for a search, and so need sweeps.
tangle() {
  mirrored_logs | awk -v n=$((size / 30)) '
    { print }
    END { for (i = 1; i <= n; i++) print "need d" int(i / 2) " before b" i }
  ' > tangle
  expect_exit 0 plan tangle
  expect_first_line '# 1 flush, the fewest possible.'
  expect_count $((size / 30 * 3)) '^#   d[0-9]* before'
}
run_case tangle
