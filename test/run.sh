#!/bin/sh
# Tests the built program's exit codes, with real files, pipes and devices.
. "$(dirname "$0")/helpers.sh"

# Writes the files protocol and faulty, a schedule that lacks a flush.
write_samples() {
  printf 'write log commit\nneed log before commit\nannounce done after commit\n' > protocol
  printf 'write log commit\nflush\nannounce done\n' > faulty
}

piped_plan() {
  write_samples
  expect_exit 0 plan protocol
  expect_text out '2 flushes, the fewest possible'
  flushes plan protocol | expect_exit 0 check protocol -
  expect_text out 'Safe'
}
run_case piped_plan

faulty_schedule() {
  write_samples
  expect_exit 1 check protocol faulty
  expect_text out "Then commit is on the disk, but log isn't."
  expect_exit 0 revise protocol faulty
  expect_text out '1 kept, 1 added, 0 removed'
  mv out revised
  expect_exit 0 check protocol revised
}
run_case faulty_schedule

lost_output() {
  write_samples
  ln -s /dev/full out
  expect_exit 3 plan protocol
  expect_text err 'the output is incomplete'
  expect_exit 3 revise protocol faulty
  expect_text err 'the output is incomplete'
}
run_case lost_output

# A note that can't be written doesn't change the answer.
lost_note() {
  write_samples
  { echo 'write log'; flushes revise protocol faulty; } > resent
  ln -s /dev/full err
  expect_exit 0 check protocol resent
  expect_text out 'Safe'
}
run_case lost_note

missing_file() {
  expect_exit 2 plan missing
  expect_text err 'no such file or folder'
}
run_case missing_file

# This is one byte over the limit. It's sparse, so it takes no room on the disk.
oversized_file() {
  dd if=/dev/null of=huge bs=1 seek=$(((1 << 31) + 1)) 2> /dev/null
  expect_exit 2 plan huge
  expect_first_line ''
  expect_text err 'too large'
}
run_case oversized_file

usage() {
  expect_exit 0 --help
  expect_text out usage
}
run_case usage
