#!/bin/sh
# Runs hundreds of labels, each with two blocks that fight. The argument is how many seconds a run
# may take, which by default leaves room for a slow machine.
set -eu

seconds=${1:-120}

# Takes the number of labels, the totals that it has to recommend, and the whole report's cksum.
check() {
  awk -v n="$1" 'BEGIN {
    for (i = 0; i < n; i++) print "alloc main a" i, "site" i, "8\nalloc main b" i, "site" i, 8
    for (r = 0; r < 10; r++) for (i = 0; i < n; i++) print "write t1 a" i, "0 8\nwrite t2 b" i, "0 8"
  }' > trace
  timeout "$seconds" "$PROGRAM" --budget 1000000 --labels "$1" trace > out ||
    { echo "$1 labels failed, or took over $seconds s"; exit 1; }
  grep -qE "^ +$2  in all\$" out && [ "$(cksum < out)" = "$3" ] ||
    { echo "unexpected report for $1 labels: $(cat out)"; exit 1; }
}

check 100 '1,950 +9,608' '1069006023 7763'
check 400 '7,800 +38,408' '2538241943 27065'
