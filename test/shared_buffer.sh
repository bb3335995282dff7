#!/bin/bash
# Checks that with a buffer that two threads share, eight labels take at most twice as long as one,
# and get the advice that they do with a small buffer. The argument is the buffer's size.
set -eu

size=${1:-67108864}
TIMEFORMAT='%3U %3S'

# Takes the buffer's size and the number of labels. Each has two counters that fight.
write_trace() {
  awk -v size="$1" -v n="$2" 'BEGIN {
    print "alloc main 0x10000000 buffer", size
    for (i = 0; i < 2 * n; i++) printf "alloc main 0x%x0 site%d 8\n", i, i % n
    print "write t0 0x10000000 0", size "\nread t1 0x10000000 0", size
    for (r = 0; r < 10; r++) for (i = 0; i < 2 * n; i++) printf "write t%d 0x%x0 0 8\n", i, i
  }' > trace
}

# Prints the best of three runs, in milliseconds of processor time, which other work affects least.
time_trace() {
  for _ in 1 2 3; do
    { time "$PROGRAM" "$@" trace > out; } 2>&1 || return 1
  done > times
  awk '{ print int(1000 * ($1 + $2)) }' times | sort -n | head -1
}

advice() { sed -n '/^Recommendations/,/in all/p' | grep .; }

for option in '' --real-addresses; do
  write_trace "$size" 1
  one=$(time_trace $option)
  write_trace "$size" 8
  eight=$(time_trace $option)
  echo "$eight ms with eight labels, and $one ms with one $option"
  [ "$eight" -le $((2 * one)) ] || { echo "that's more than twice as long"; exit 1; }

  write_trace 4096 8
  "$PROGRAM" $option trace | advice > expected
  advice < out | cmp - expected
done
