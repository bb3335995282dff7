#!/bin/sh
# Checks that --real-addresses at most triples the server trace's time, with one arena or with one
# for each thread. It takes about a minute, on an idle machine. Run it after `stet build`.
. "$(dirname "$0")/common.sh"

for arenas in '' --arenas; do
  python3 "$project/bench/server_trace.py" $arenas > trace
  for labels in 8 16; do
    plain=$(time_trace trace --labels $labels)
    real=$(time_trace trace --labels $labels --real-addresses)
    echo "$real ms with the option, and $plain ms without: --labels $labels $arenas"
    [ "$real" -le $((3 * plain)) ] || { echo "that's more than three times as long"; exit 1; }
  done
done
