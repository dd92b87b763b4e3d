#!/bin/sh
# Runs the built program, $PROGRAM, on real threads. It starts in an empty folder.
set -eu
here=$(dirname "$0")

"$PROGRAM" "$here/studies/town.json" --cells 8 --areas 2 | diff "$here/expected/town.txt" -

# The town's trials are so short that the workers are always competing for the ledger.
"$PROGRAM" "$here/studies/town.json" --cells 20000 --json --workers 1 > alone
grep -q '"cells": 20000,' alone
for workers in 2 7 256; do
  "$PROGRAM" "$here/studies/town.json" --cells 20000 --json --workers $workers | diff alone -
done

# That goes for the last digit of each yearly figure too.
sed 's/"storms"/"r001_mm_per_h": 42, &/' "$here/studies/town.json" > rated.json
"$PROGRAM" rated.json --cells 20000 --json --workers 1 > alone
grep -q '"high_minutes"' alone
for workers in 2 7 256; do
  "$PROGRAM" rated.json --cells 20000 --json --workers $workers | diff alone -
done

code=0
"$PROGRAM" "$here/studies/town.json" --cells 1 > /dev/full 2> err || code=$?
[ "$code" = 3 ] || { echo "lost output gave exit code $code: $(cat err)"; exit 1; }
