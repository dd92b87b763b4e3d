#!/bin/sh
# Runs the built program, $PROGRAM, on a large mesh and on thousands of cells.
set -eu
here=$(dirname "$0")

"$PROGRAM" "$here/../examples/harbor.json" --cells 5000 | grep '^5,000 cells'

# A grid of 23 by 23 sites has 1,012 radio links.
awk -v n=23 -v pairs=400 -v side=3 -f "$here/studies/grid.awk" > grid.json

"$PROGRAM" grid.json --cells 60 --json --workers 1 > alone
"$PROGRAM" grid.json --cells 60 --json --workers 8 | cmp alone -
[ "$(grep -c '"joint_cells"' alone)" = 400 ]
grep -q '"nearest_site"' alone

# However large the mesh is, the text report has a row for every link and pair.
"$PROGRAM" grid.json --cells 2 > text
[ "$(sed -n '/^Link /,$p' text | grep -c '^[en][0-9]')" = 1012 ]
[ "$(sed -n '/^Pair .*Overlap/,/^$/p' text | grep -c '^[0-9]')" = 400 ]

# With a rate and promises, every pair has a verdict and every link its minutes.
sed -e 's/"storms"/"r001_mm_per_h": 1, &/' -e 's/"primary"/"promise_percent": 99.99, &/' grid.json |
  "$PROGRAM" - --cells 300 > text
[ "$(grep -Ec ' 99.99%  (kept|broken|unsure)$' text)" = 400 ]
[ "$(grep -Ec '^[en][0-9].*% +[<0-9,.]+$' text)" = 1012 ]
