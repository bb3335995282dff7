#!/bin/sh
# Checks that an untouched arena, or a few early frees, at most double the server trace's time.
# It takes about two minutes, on an idle machine. Run it after `stet build`.
. "$(dirname "$0")/common.sh"

python3 "$project/bench/server_trace.py" > plain
plain=$(time_trace plain)
echo "$plain ms: the plain trace"

# Puts some events, which are separated by semicolons, before a line of the trace.
check() {
  awk -v at="$1" -v events="$2" 'NR == at { gsub("; ", "\n", events); print events } 1' \
    plain > trace
  took=$(time_trace trace)
  echo "$took ms: at line $1, $2"
  [ "$took" -le $((2 * plain)) ] || { echo "that's more than twice as long"; exit 1; }
}

check 1 'alloc main arena arena 1073741824'
check 1 'alloc main arena arena 68719476736'
check 500 'alloc main arena conn.c:40 1099511627776 2097152'
check 3000000 'alloc main arena arena 4000000000000000008'
check 1 'alloc main arena arena 68719476736; free arena'

# These slots go to a cache entry, the lock, many requests, a buffer and nothing.
check 1 'alloc main tmp args 32; free tmp'
check 1 'alloc main tmp args 8; write main tmp 0 8; free tmp'
check 1 'alloc main tmp args 104; write main tmp 0 104; free tmp'
check 1 'alloc main tmp args 16384; write main tmp 0 16384; free tmp'
check 1 'alloc main tmp args 1000; write main tmp 0 1000; free tmp'
check 1 'alloc main a args 8; alloc main b args 88; alloc main c args 200; free a; free b; free c'
