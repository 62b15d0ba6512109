#!/bin/sh
# Runs the built program, $PROGRAM, on protocols of up to a million writes, in shapes that would
# overflow a recursive search or make a careless one quadratic.
. "$(dirname "$0")/helpers.sh"
size=1000000

# One long chain.
awk -v n=$size 'BEGIN {
  for (i = n; i >= 1; i--) print "write w" i
  for (i = 2; i <= n; i++) print "need w" i - 1 " before w" i
  print "announce ok after w" n
}' > chain
expect_exit 0 plan chain
expect_first_line '# 1,000,000 flushes, the fewest possible.'
expect_count $size 'must be durable'
mv out planned
expect_exit 0 check chain planned
expect_first_line 'Safe: no crash can break a requirement. It has 1,000,000 flushes, the fewest possible.'
grep -vx 'flush  # 999999' planned > faulty
expect_exit 1 check chain faulty
expect_first_line 'Unsafe. The protocol says:'
expect_count 1 "Then w1000000 is on the disk, but w999999 isn't"
expect_exit 0 revise chain faulty
expect_first_line '# As written, the schedule is unsafe.'
expect_count 1 '^# 1,000,000 flushes, the fewest for this order: 999,999 kept, 1 added, 0 removed.$'
expect_count 1 '^flush  # 999999, added$'
expect_count 1 '^flush  # 1000000, kept (line 2000000)$'
expect_count $size 'must be durable'
{ grep '^write' chain; echo 'announce ok'; } > backward
expect_exit 1 revise chain backward
expect_first_line 'No flush can make this order safe. The protocol says:'
expect_count 1 'has w1000000 (line 1) ahead of w999999 (line 2)'

# A reader that stops early ends the program quietly, but not with success.
{ flushes plan chain 2> err || echo $? > code; } | head -n 1 > out
[ "$(cat code err)" = 141 ] || fail "a closed pipe gave: $(cat code err)"

# The same chain, closed into a ring.
{ cat chain; echo "need w$size before w1"; } > ring
expect_exit 1 plan ring
expect_first_line 'No schedule is possible, because these requirements form a cycle:'
expect_count $size 'must be durable'

# A log with chained checksums, whose frames all have to follow its header.
awk -v n=$size 'BEGIN {
  print "write f0"
  for (i = 1; i <= n; i++) print "write f" i "\nchecksum f" i " covers f" i - 1 "\nneed f0 before f" i
  print "announce ok after f" n
}' > log
expect_exit 0 plan log
expect_first_line '# 1 flush, the fewest possible.'
expect_count $size 'f0 before'

# Long stretches that overlap, in a schedule that flushes after every write but the middle one.
awk -v n=$size 'BEGIN {
  for (i = 1; i <= n; i++) print "write w" i
  for (i = 1; i <= n / 2; i++) print "need w" i " before w" i + n / 2
}' > wide
grep '^write' wide | awk -v n=$size '{ print } NR != n / 2 { print "flush" }' > wasteful
expect_exit 0 revise wide wasteful
expect_first_line '# As written, the schedule is safe.'
expect_count 1 '^# 1 flush, the fewest for this order: 0 kept, 1 added, 999,999 removed.$'

# Two chains that could share their flushes, written one after the other on a single line.
awk -v n=$size 'BEGIN {
  for (i = 1; i <= n; i++) print "write w" i
  for (i = 2; i <= n; i++) if (i != n / 2 + 1) print "need w" i - 1 " before w" i
}' > twins
awk -v n=$size 'BEGIN { printf "write"; for (i = 1; i <= n; i++) printf " w%d", i }' > line
expect_exit 0 revise twins line
expect_first_line '# As written, the schedule is unsafe.'
expect_count 1 '^# 999,998 flushes, the fewest for this order: 0 kept, 999,998 added, 0 removed.$'
expect_count 1 '^# In another order, 499,999 would do.$'

# A million attempts of one write, with a flush after each but the last.
printf 'write a b\nneed a before b\n' > pair
awk -v n=$size 'BEGIN { for (i = 1; i < n; i++) print "write a\nflush"; print "write a b" }' > retried
expect_exit 1 check pair retried
expect_first_line 'Unsafe. The protocol says:'
expect_count 1 'just after line 1999999 of'
expect_count 1 '^  lost from the cache: a$'
expect_exit 0 revise pair retried
expect_first_line '# As written, the schedule is unsafe.'
expect_count 1 '^# 1 flush, the fewest for this order: 0 kept, 1 added, 999,999 removed.$'
expect_count $size '^write a$'

# The long chain on a single line, with each write sent twice.
awk -v n=$size 'BEGIN {
  printf "write"
  for (i = 1; i <= n; i++) printf " w%d w%d", i, i
  print "\nannounce ok"
}' > doubled
expect_exit 0 revise chain doubled
expect_first_line '# As written, the schedule is unsafe.'
[ "$(tail -n +11 err)" = 'flushes: doubled: note: and 999,990 more' ] ||
  fail "a million repeats gave: $(tail -n 1 err)"
[ "$(awk '$1 == "write" && NF == 3 && $2 == $3' out | wc -l)" -eq $size ] ||
  fail "a revision didn't keep each write's two attempts together"
mv out revised
expect_exit 0 check chain revised
expect_first_line 'Safe: no crash can break a requirement. It has 1,000,000 flushes, the fewest possible.'

# Two chained logs that cover the same blocks. These checksums don't form trees.
awk -v n=$((size / 30)) 'BEGIN {
  print "write d0 a0 b0\nchecksum a0 covers d0\nchecksum b0 covers d0"
  for (i = 1; i <= n; i++) {
    print "write d" i " a" i " b" i
    print "checksum a" i " covers d" i " a" i - 1 "\nneed d" i - 1 " before a" i
    print "checksum b" i " covers d" i " b" i - 1 "\nneed d" i - 1 " before b" i
  }
  print "announce ok after a" n " b" n
}' > mirrored
expect_exit 0 plan mirrored
expect_first_line '# 1 flush, the fewest possible.'
expect_count $((size / 30 * 2)) '^#   d[0-9]* before'

# The same logs as a tangle, whose orderings reach too far back for a search, and so need sweeps.
awk -v n=$((size / 30)) '
  { print }
  END { for (i = 1; i <= n; i++) print "need d" int(i / 2) " before b" i }
' mirrored > tangle
expect_exit 0 plan tangle
expect_first_line '# 1 flush, the fewest possible.'
expect_count $((size / 30 * 3)) '^#   d[0-9]* before'

# A file that's one byte over the limit. It's sparse, so it takes no room on the disk.
dd if=/dev/null of=huge bs=1 seek=$(((1 << 31) + 1)) 2> /dev/null
expect_exit 2 plan huge
expect_first_line ''
expect_text err 'too large'
