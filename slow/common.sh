# What the scripts here share. Each reads this first, and is then in a temporary folder.
set -eu

project=$(cd "$(dirname "$0")/.." && pwd)
export PROGRAM="${PROGRAM:-$project/tmp/main}"
folder=$(mktemp -d)
trap 'rm -rf "$folder"' EXIT
cd "$folder"

# Takes a trace and any options, and prints the best of three runs, in milliseconds.
time_trace() {
  for _ in 1 2 3; do
    start=$(date +%s%N)
    "$PROGRAM" --budget 65536 "$@" > out || return 1
    echo $((($(date +%s%N) - start) / 1000000))
  done > times
  sort -n times | head -1
}
