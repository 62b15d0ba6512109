#!/bin/sh
# Has the built program, $PROGRAM, plan long logs of random transactions. Each needs a second or two,
# and is stopped if it takes quadratic time.
. "$(dirname "$0")/helpers.sh"
size=2000000

# Prints a log that repeats one transaction, which is drawn from a seed. Each of its writes covers
# and waits for others of that transaction, of the one before, or the header. A seal at the end
# waits for a write of each transaction.
random_log() {
  awk -v n=$size -v seed="$1" '
    function below(limit) { seed = seed * 48271 % 2147483647; return int(seed / 7) % limit }

    # How far back a write reaches from this slot of its transaction, or 0 for the header.
    function reach(slot) { return below(4) ? below(slot + is_chained * width + 1) : 0 }
    function name(at, back) { return back && back <= at ? "w" at - back : "header" }

    BEGIN {
      width = 4 + below(5); is_chained = below(4) > 0; turn = below(width)
      for (slot = 0; slot < width; slot++) {
        covered[slot] = below(3)
        for (k = 0; k < covered[slot]; k++) covers[slot, k] = reach(slot)
        needs[slot] = reach(slot)
      }

      print "write header"
      for (start = 0; start < n; start += width) {
        for (slot = 0; slot < width; slot++) print "write w" start + (slot + turn) % width
        for (slot = 0; slot < width; slot++) {
          at = start + slot
          for (k = 0; k < covered[slot]; k++) print "checksum w" at " covers " name(at, covers[slot, k])
          print "need " name(at, needs[slot]) " before w" at
        }
      }

      print "write seal\nchecksum seal covers w" at
      for (start = 0; start < n; start += width) print "need w" start + turn " before seal"
    }'
}

for seed in 1 2 3 4 5 6; do
  random_log $seed > seed-$seed
  expect_exit 0 plan seed-$seed
  rm seed-$seed
done
