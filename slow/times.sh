#!/bin/sh
# Times the built program, $PROGRAM, on the studies in README.md's table of run times, and checks
# that a short run foretells a long one. It takes about ten minutes on four idle cores, and writes
# its studies in the folder that it starts in.
set -eu
here=$(dirname "$0")

seconds() {
  start=$(date +%s.%N)
  "$PROGRAM" "$1" --cells "$2" > /dev/null
  awk -v start="$start" -v end="$(date +%s.%N)" 'BEGIN { printf "%.1f", end - start }'
}

cp "$here/../examples/harbor.json" harbor.json
sed 's/"min": 15, "max": 60/"min": 1, "max": 2/' harbor.json > slow-cells.json
awk -v n=23 -v pairs=400 -v side=3 -f "$here/../test/studies/grid.awk" > grid.json
sed 's/"min": 1, "max": 5/"min": 40, "max": 60/' grid.json > wide-cells.json
awk -f "$here/hubs.awk" > hubs.json

for study in harbor slow-cells grid hubs; do
  short=$(seconds $study.json 200)
  long=$(seconds $study.json 2000)
  echo "$study: 200 cells in $short s, and 2,000 in $long s"
  awk -v guess="$short" -v long="$long" 'BEGIN { exit !(5 * guess <= long && long <= 15 * guess) }'
done

short=$(seconds wide-cells.json 200)
echo "wide-cells: 200 cells in $short s"
