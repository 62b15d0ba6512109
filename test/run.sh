#!/bin/sh
# Tests the output and exit codes of the built program, $PROGRAM. It runs in an empty folder.
. "$(dirname "$0")/helpers.sh"

printf 'write log commit\nneed log before commit\nannounce done after commit\n' > protocol
expect_exit 0 plan protocol
expect_text out '2 flushes, the fewest possible'

flushes plan protocol | expect_exit 0 check protocol -
expect_text out 'Safe'

printf 'write log commit\nflush\nannounce done\n' > faulty
expect_exit 1 check protocol faulty
expect_text out "Then commit is on the disk, but log isn't."

expect_exit 0 revise protocol faulty
expect_text out '1 kept, 1 added, 0 removed'
mv out revised
expect_exit 0 check protocol revised

ln -sf /dev/full out
expect_exit 3 plan protocol
rm out
expect_text err 'the output is incomplete'

ln -sf /dev/full out
expect_exit 3 revise protocol faulty
rm out
expect_text err 'the output is incomplete'

# A note that can't be written doesn't change the answer.
{ echo 'write log'; cat revised; } > resent
ln -sf /dev/full err
expect_exit 0 check protocol resent
rm err
expect_text out 'Safe'

expect_exit 2 plan missing
expect_text err 'no such file or folder'

expect_exit 0 --help
expect_text out usage
