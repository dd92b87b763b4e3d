#!/bin/sh
# Runs the built program, $PROGRAM, on a large mesh and on thousands of cells.
set -eu
here=$(dirname "$0")

"$PROGRAM" "$here/../examples/harbor.json" --cells 5000 | grep '^5,000 cells'

# With no options, the example gives the lines that README.md shows, and three areas for a pair.
"$PROGRAM" "$here/../examples/harbor.json" > harbor
sed -n '/^The first run/,/^\*Cells\*/s/^    //p' "$here/../README.md" | tr -s ' ' > shown
[ "$(wc -l < shown)" -ge 10 ]
tr -s ' ' < harbor | grep -Fx -f shown | diff shown -
[ "$(grep -c '^Bank .* + ' harbor)" = 3 ]

# The same goes for the example of promises.
"$PROGRAM" "$here/../examples/promises.json" > promises
sed -n '/^The default 2,000/,/^\*Primary\*/s/^    //p' "$here/../README.md" > shown
[ "$(wc -l < shown)" -ge 6 ]
grep -Fx -f shown promises | diff shown -

# A few cells that stall don't get a broken promise called kept. A long run gives School 4.33
# minutes, where it's promised 3.68.
sed -e 's/"min": 40, "max": 80/"min": 0.1, "max": 60/' -e '/"School", "primary"/s/99.999/99.9993/' \
  "$here/../examples/promises.json" | "$PROGRAM" - --seed 136 > stalling
grep -E '^School .* 3.58 +2.80 +4.60 .* 99.9993%  unsure$' stalling

# A site that's 400 km away on fiber only adds its link's row to the example's report.
sed -e 's/"sites": \[/&{"name": "Far", "x_km": 400, "y_km": 0},/' \
  -e 's/"links": \[/&{"name": "haul", "from": "Exchange", "to": "Far", "kind": "fiber"},/' \
  "$here/../examples/harbor.json" | "$PROGRAM" - > far
grep -q '^haul ' far
grep -v '^haul ' far | diff harbor -

# On a circle of its own, a new radio site only adds its link's row. Without one, it would move the
# circle and change every figure.
sed -e 's/"storms"/"r001_mm_per_h": 42, "circle": {"x_km": 0, "y_km": 0, "radius_km": 9}, &/' \
  -e 's/"primary"/"promise_percent": 99.995, &/' "$here/../examples/harbor.json" > fixed.json
"$PROGRAM" fixed.json > fixed
radio='"kind": "radio", "ghz": 38, "margin_db": 35'
sed -e 's/"sites": \[/&{"name": "New", "x_km": -7, "y_km": -4},/' \
  -e 's/"links": \[/&{"name": "spur", "from": "New", "to": "Ridge Mast", '"$radio"'},/' \
  fixed.json | "$PROGRAM" - > grown
grep -q '^spur ' grown
grep -v '^spur ' grown | diff fixed -

# The widest circle's trials take days.
sed 's/"radius_km": 9}/"radius_km": 1000}/' fixed.json | "$PROGRAM" - --cells 100 |
  grep -E '^100 cells, [0-9]{2},[0-9]{3},[0-9]{3} trial seconds'

# A grid of 23 by 23 sites has 1,012 radio links.
awk -v n=23 -v pairs=400 -v side=3 -f "$here/studies/grid.awk" > grid.json

"$PROGRAM" grid.json --cells 60 --json --workers 1 > alone
"$PROGRAM" grid.json --cells 60 --json --workers 8 | cmp alone -
[ "$(grep -c '"joint_cells"' alone)" = 400 ]
grep -q '"nearest_site"' alone

# However large the mesh is, the text report has a row for every link and pair.
"$PROGRAM" grid.json --cells 2 > text
[ "$(sed -n '/^Link /,$p' text | grep -c '^[en][0-9]')" = 1012 ]
[ "$(sed -n '/^Pair .*Overlap/,/^$/p' text | grep -c '^[0-9]')" = 400 ]

# With a rate and promises, every pair has a verdict and every link its minutes.
sed -e 's/"storms"/"r001_mm_per_h": 1, &/' -e 's/"primary"/"promise_percent": 99.99, &/' grid.json |
  "$PROGRAM" - --cells 300 > text
[ "$(grep -Ec ' 99.99%  (kept|broken|unsure)$' text)" = 400 ]
[ "$(grep -Ec '^[en][0-9].*% +[<0-9,.]+$' text)" = 1012 ]
