#!/bin/sh
# Checks, on full runs of the built program, $PROGRAM, that a new site doesn't move the circle, and
# that the widest circle can be crossed.
set -eu
here=$(dirname "$0")

"$PROGRAM" "$here/../examples/harbor.json" > harbor

# A site that's 400 km away on fiber only adds its link's row to the example's report.
sed -e 's/"sites": \[/&{"name": "Far", "x_km": 400, "y_km": 0},/' \
  -e 's/"links": \[/&{"name": "haul", "from": "Exchange", "to": "Far", "kind": "fiber"},/' \
  "$here/../examples/harbor.json" | "$PROGRAM" - > far
grep -q '^haul ' far
grep -v '^haul ' far | diff harbor -

# On a circle of its own, a new radio site only adds its link's row. Without one, it would move the
# circle and change every figure.
sed -e 's/"storms"/"r001_mm_per_h": 42, "circle": {"x_km": 0, "y_km": 0, "radius_km": 9}, &/' \
  -e 's/"primary"/"promise_percent": 99.995, &/' "$here/../examples/harbor.json" > fixed.json
"$PROGRAM" fixed.json > fixed
radio='"kind": "radio", "ghz": 38, "margin_db": 35'
sed -e 's/"sites": \[/&{"name": "New", "x_km": -7, "y_km": -4},/' \
  -e 's/"links": \[/&{"name": "spur", "from": "New", "to": "Ridge Mast", '"$radio"'},/' \
  fixed.json | "$PROGRAM" - > grown
grep -q '^spur ' grown
grep -v '^spur ' grown | diff fixed -

# The widest circle's trials take days.
sed 's/"radius_km": 9}/"radius_km": 1000}/' fixed.json | "$PROGRAM" - --cells 100 |
  grep -E '^100 cells, [0-9]{2},[0-9]{3},[0-9]{3} trial seconds'
