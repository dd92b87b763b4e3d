#!/bin/sh
# Checks that the workers of the built program, $PROGRAM, really run at once. If they didn't, each
# test that their number makes no difference would compare one worker with one worker.
set -eu
here=$(dirname "$0")

[ -d /proc/self/task ] || { echo "this needs /proc to look at threads" > "$SKIP_FILE"; exit 0; }

# Counts the threads that have done a fifth of a second's work, and are ready to do more. That
# doesn't depend on how many cores this machine has, or on how busy they are.
count_busy() {
  cat /proc/"$1"/task/*/stat | sed 's/.*) //' |
    awk -v ticks="$(getconf CLK_TCK)" '$1 == "R" && $12 >= ticks / 5 { n++ } END { print n + 0 }'
}

# Starts a run that would take minutes, and stops it once exactly $1 threads are busy.
expect_busy() {
  wanted=$1
  shift
  STET_CORES=2 "$PROGRAM" --cells 200000 "$@" > /dev/null &
  pid=$!
  trap 'kill $pid' EXIT

  # Several looks in a row have to agree, so that any extra thread has time to show.
  looks=0 streak=0
  while [ $streak -lt 4 ]; do
    busy=$(count_busy $pid)
    if [ "$busy" = "$wanted" ]; then streak=$((streak + 1)); else streak=0; fi
    looks=$((looks + 1))
    [ $looks -le 300 ] || { echo "$busy threads were busy, not $wanted, with: $*"; exit 1; }
    sleep 0.1
  done

  trap - EXIT
  kill $pid
  wait $pid 2> /dev/null || true
}

harbor=$here/../examples/harbor.json
expect_busy 1 "$harbor" --workers 1
expect_busy 3 "$harbor" --workers 3
expect_busy 2 "$harbor"  # By default there's one for each core.

# Whatever makes a study large, the workers share that work, and don't queue for the ledger.
grid() { awk -v n="$1" -v pairs="$2" -v side="$3" -f "$here/studies/grid.awk"; }
grid 40 1 1 > many-links.json
grid 5 5000 1 > many-pairs.json
grid 23 400 22 > long-routes.json
grid 23 5000 8 > many-long-routes.json
grid 5 5000 1 | sed 's/"storms"/"r001_mm_per_h": 42, &/' > many-yearly-figures.json
grid 8 400 2 | sed 's/"storms"/"area_km": 0.01, &/' > small-areas.json
grid 8 400 2 | sed 's/"min": 15, "max": 60/"min": 1, "max": 2/' > slow-cells.json
for study in *.json; do expect_busy 3 "$study" --workers 3; done
