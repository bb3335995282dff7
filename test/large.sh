#!/bin/sh
# Runs the built program on large traces whose answers can be worked out by hand.
set -eu

expect_line() {
  grep -qE -- "^ *$1\$" out || { echo "expected the line '$1' in: $(cat out)"; exit 1; }
}

# Ten million accesses. In each round, eight threads each write their own counter, which all share
# a line. They also write one lock and a buffer of their own, and read one table.
awk 'BEGIN {
  for (t = 0; t < 8; t++) print "alloc main counter" t, "counter 8 8"
  print "alloc main lock lock 64 64"
  print "alloc main table table 4096 64"
  for (t = 0; t < 8; t++) print "alloc", t, "buffer" t, "buffer 4096 64"
  for (round = 0; round < 312500; round++) for (t = 0; t < 8; t++) {
    print "write", t, "counter" t, "0 8"
    print "write", t, "lock 0 4"
    print "write", t, "buffer" t, round % 4000, 96
    print "read", t, "table", round % 4000, 8
  }
}' > trace
"$PROGRAM" --budget 448 trace > out
expect_line 'Trace: 10,000,000 accesses, 18 blocks, 4 labels, 9 threads'
expect_line '2,499,999  placement: separate blocks on one line'
expect_line '2,499,999  the same bytes'
expect_line '1\. +2,499,999 +448  counter  pad to whole lines'
expect_line '2,499,999  in all'

# A file is read in ranges on all cores, and a pipe in order.
cat trace | "$PROGRAM" --budget 448 | cmp - out

# Just the minimum is enough, and one less isn't.
"$PROGRAM" --min-saving 2499999 trace > out
expect_line '1\. +2,499,999 +448  counter  pad to whole lines'
"$PROGRAM" --min-saving 2500000 trace > out
expect_line 'No recommendations: none that was found within 4,096 extra bytes saves at least 2,500,000 changes\.'

# A mistake in the last range gets its line's number, and no report.
echo 'read 0 table 4096 1' >> trace
status=0
"$PROGRAM" trace > out 2> errors || status=$?
rm trace
[ "$status" = 1 ] && [ ! -s out ] && grep -q '^falseshare: line 10000019: ' errors ||
  { echo "expected line 10000019 to be refused, but got $status: $(cat errors)"; exit 1; }

# A million live blocks, which two threads take turns to allocate and write. There are four to a
# line, so each line changes its owner three times, and a pool for each thread costs nothing.
awk 'BEGIN {
  for (b = 0; b < 1000000; b++) { print "alloc", b % 2, b, "node 16"; print "write", b % 2, b, "0 16" }
  for (b = 0; b < 1000000; b++) print "free", b
}' | "$PROGRAM" --budget 0 > out
expect_line 'Blocks that fight over a line \(the worst 10 of 750,000\)'
expect_line '1\. +750,000 +0  node +a pool per thread'

# Large accesses that add up to just the limit, and then one that isn't large.
awk 'BEGIN {
  print "alloc main buf buffer 134217728 64"
  for (n = 0; n < 16; n++) print "write main buf 0 134217728"
  print "read w1 buf 0 16777216"
}' | "$PROGRAM" --line-size 1024 > out
cmp - out <<'END'
Trace: 17 accesses, 1 block, 1 label, 2 threads
Heap: 134,217,728 bytes, in 1024-byte lines

Ownership changes
       0  placement: separate blocks on one line
       0  different bytes of one block
  16,384  the same bytes
  16,384  in all

No recommendations: placement causes no changes.
END

# At real addresses, 100,000 arenas that are each a terabyte from the next. Two threads take turns
# to write two counters on one line of each, ten times, and a pool for each thread frees those lines.
awk 'BEGIN {
  for (a = 0; a < 100000; a++) for (t = 0; t < 2; t++) printf "alloc %d 0x%x00000000%d0 counter 8\n", t, a, t
  for (n = 0; n < 1000000; n++) for (t = 0; t < 2; t++) printf "write %d 0x%x00000000%d0 0 8\n", t, n % 100000, t
}' > trace
"$PROGRAM" --real-addresses --budget 0 trace > out
expect_line 'Heap: 6,400,000 bytes at real addresses, in 64-byte lines'
expect_line '19  0x10000000000 +0x10000000000@3 \(counter\) +0 +0x10000000010@4 \(counter\) +1'
expect_line '1\. +1,900,000 +-3,200,000  counter  a pool per thread'
cat trace | "$PROGRAM" --real-addresses --budget 0 | cmp - out
"$PROGRAM" --real-addresses --budget 0 --min-saving 1900001 trace > out
expect_line 'No recommendations: none that was found within 0 extra bytes saves at least 1,900,001 changes\.'

echo 'alloc 0 0x1869f0000000017 late 1 1' >> trace
status=0
"$PROGRAM" --real-addresses trace > out 2> errors || status=$?
rm trace
[ "$status" = 1 ] && grep -q '^falseshare: line 2200001: .* 0x1869f0000000010@200000$' errors ||
  { echo "expected line 2200001 to be refused, but got $status: $(cat errors)"; exit 1; }
