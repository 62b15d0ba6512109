#!/bin/sh
# Runs the built program on protocols of up to a million writes, in shapes that would
# overflow a recursive search or make a careless one quadratic.
. "$(dirname "$0")/helpers.sh"
size=1000000

# Prints a protocol in which each write waits for the one before. They're declared last to first.
long_chain() {
  awk -v n=$size 'BEGIN {
    for (i = n; i >= 1; i--) print "write w" i
    for (i = 2; i <= n; i++) print "need w" i - 1 " before w" i
    print "announce ok after w" n
  }'
}

# The chain's plan is safe, and a flush that's taken out of it is missed and put back.
chain() {
  long_chain > chain
  expect_exit 0 plan chain
  expect_first_line '# 1,000,000 flushes, the fewest possible.'
  expect_count $size 'must be durable'
  mv out planned
  expect_exit 0 check chain planned
  expect_first_line 'Safe: no crash can break a requirement. It has 1,000,000 flushes, the fewest possible.'

  grep -vx 'flush  # 999999' planned > faulty
  expect_exit 1 check chain faulty
  expect_first_line 'Unsafe. The protocol says:'
  expect_count 1 "Then w1000000 is on the disk, but w999999 isn't"
  expect_exit 0 revise chain faulty
  expect_first_line '# As written, the schedule is unsafe.'
  expect_count 1 '^# 1,000,000 flushes, the fewest for this order: 999,999 kept, 1 added, 0 removed.$'
  expect_count 1 '^flush  # 999999, added$'
  expect_count 1 '^flush  # 1000000, kept (line 2000000)$'
  expect_count $size 'must be durable'
}
run_case chain

backward_chain() {
  long_chain > chain
  { grep '^write' chain; echo 'announce ok'; } > backward
  expect_exit 1 revise chain backward
  expect_first_line 'No flush can make this order safe. The protocol says:'
  expect_count 1 'has w1000000 (line 1) ahead of w999999 (line 2)'
}
run_case backward_chain

# The long chain on a single line, with each write sent twice.
doubled_chain() {
  long_chain > chain
  awk -v n=$size 'BEGIN {
    printf "write"
    for (i = 1; i <= n; i++) printf " w%d w%d", i, i
    print "\nannounce ok"
  }' > doubled
  expect_exit 0 revise chain doubled
  expect_first_line '# As written, the schedule is unsafe.'
  [ "$(tail -n +11 err)" = 'flushes: doubled: note: and 999,990 more' ] ||
    fail "a million repeats gave: $(tail -n 1 err)"
  [ "$(awk '$1 == "write" && NF == 3 && $2 == $3' out | wc -l)" -eq $size ] ||
    fail "a revision didn't keep each write's two attempts together"
  mv out revised
  expect_exit 0 check chain revised
  expect_first_line 'Safe: no crash can break a requirement. It has 1,000,000 flushes, the fewest possible.'
}
run_case doubled_chain

ring() {
  { long_chain; echo "need w$size before w1"; } > ring
  expect_exit 1 plan ring
  expect_first_line 'No schedule is possible, because these requirements form a cycle:'
  expect_count $size 'must be durable'
}
run_case ring

# A reader that stops early ends the program quietly, but not with success.
closed_pipe() {
  long_chain > chain
  { flushes plan chain 2> err || echo $? > code; } | head -n 1 > out
  [ "$(cat code err)" = 141 ] || fail "a closed pipe gave: $(cat code err)"
}
run_case closed_pipe

# Long stretches that overlap, in a schedule that flushes after every write but the middle one.
overlapping_stretches() {
  awk -v n=$size 'BEGIN {
    for (i = 1; i <= n; i++) print "write w" i
    for (i = 1; i <= n / 2; i++) print "need w" i " before w" i + n / 2
  }' > wide
  grep '^write' wide | awk -v n=$size '{ print } NR != n / 2 { print "flush" }' > wasteful
  expect_exit 0 revise wide wasteful
  expect_first_line '# As written, the schedule is safe.'
  expect_count 1 '^# 1 flush, the fewest for this order: 0 kept, 1 added, 999,999 removed.$'
}
run_case overlapping_stretches

# Two chains that could share their flushes, written one after the other on a single line.
twin_chains() {
  awk -v n=$size 'BEGIN {
    for (i = 1; i <= n; i++) print "write w" i
    for (i = 2; i <= n; i++) if (i != n / 2 + 1) print "need w" i - 1 " before w" i
  }' > twins
  awk -v n=$size 'BEGIN { printf "write"; for (i = 1; i <= n; i++) printf " w%d", i }' > line
  expect_exit 0 revise twins line
  expect_first_line '# As written, the schedule is unsafe.'
  expect_count 1 '^# 999,998 flushes, the fewest for this order: 0 kept, 999,998 added, 0 removed.$'
  expect_count 1 '^# In another order, 499,999 would do.$'
}
run_case twin_chains

# A million attempts of one write, with a flush after each but the last.
many_attempts() {
  printf 'write a b\nneed a before b\n' > pair
  awk -v n=$size 'BEGIN {
    for (i = 1; i < n; i++) print "write a\nflush"
    print "write a b"
  }' > retried
  expect_exit 1 check pair retried
  expect_first_line 'Unsafe. The protocol says:'
  expect_count 1 'just after line 1999999 of'
  expect_count 1 '^  lost from the cache: a$'
  expect_exit 0 revise pair retried
  expect_first_line '# As written, the schedule is unsafe.'
  expect_count 1 '^# 1 flush, the fewest for this order: 0 kept, 1 added, 999,999 removed.$'
  expect_count $size '^write a$'
}
run_case many_attempts
