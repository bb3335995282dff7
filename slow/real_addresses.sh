#!/bin/sh
# Checks that --real-addresses at most triples the server trace's time, with one arena or with one
# for each thread. It takes about a minute, on an idle machine. Run it after `stet build`.
set -eu

project=$(cd "$(dirname "$0")/.." && pwd)
program=${PROGRAM:-$project/tmp/main}
folder=$(mktemp -d)
trap 'rm -rf "$folder"' EXIT
cd "$folder"

# Prints the best of three runs with these options, in milliseconds.
time_trace() {
  for _ in 1 2 3; do
    start=$(date +%s%N)
    "$program" --budget 65536 "$@" trace > out || return 1
    echo $((($(date +%s%N) - start) / 1000000))
  done > times
  sort -n times | head -1
}

for arenas in '' --arenas; do
  python3 "$project/bench/server_trace.py" $arenas > trace
  for labels in 8 16; do
    plain=$(time_trace --labels $labels)
    real=$(time_trace --labels $labels --real-addresses)
    echo "$real ms with the option, and $plain ms without: --labels $labels $arenas"
    [ "$real" -le $((3 * plain)) ] || { echo "that's more than three times as long"; exit 1; }
  done
done
