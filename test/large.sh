#!/bin/sh
# Runs the built program, $PROGRAM, on a large mesh and on thousands of cells.
set -eu
here=$(dirname "$0")

"$PROGRAM" "$here/../examples/harbor.json" --cells 5000 | grep '^5,000 cells'

# With no options, the example gives the lines that README.md shows, and three areas for a pair.
"$PROGRAM" "$here/../examples/harbor.json" > harbor
sed -n '/^The first run/,/^\*Cells\*/s/^    //p' "$here/../README.md" | tr -s ' ' > shown
[ "$(wc -l < shown)" -ge 10 ]
tr -s ' ' < harbor | grep -Fx -f shown | diff shown -
[ "$(grep -c '^Bank .* + ' harbor)" = 3 ]

# A grid of 23 by 23 sites has 1,012 radio links. Each of the 400 pairs goes both ways around a
# block of three by three.
awk -v n=23 '
  function item(text) { printf "%s%s\n", comma, text; comma = "," }
  function list(name) { printf "], \"%s\": [\n", name; comma = "" }
  function link(way, x, y, x2, y2) {
    item(sprintf("{\"name\": \"%s%d_%d\", \"from\": \"%d_%d\", \"to\": \"%d_%d\", %s}",
      way, x, y, x, y, x2, y2, "\"kind\": \"radio\", \"ghz\": 80, \"margin_db\": 25"))
  }
  function east(x, y) { return sprintf("\"e%d_%d\", \"e%d_%d\", \"e%d_%d\"", x, y, x+1, y, x+2, y) }
  function north(x, y) { return sprintf("\"n%d_%d\", \"n%d_%d\", \"n%d_%d\"", x, y, x, y+1, x, y+2) }
  BEGIN {
    print "{\"storms\": {\"radius_km\": {\"min\": 1, \"max\": 5},"
    print "\"core_mm_per_h\": {\"min\": 30, \"max\": 160},"
    print "\"speed_km_per_h\": {\"min\": 15, \"max\": 60}}, \"sites\": ["
    for (x = 0; x < n; x++) for (y = 0; y < n; y++)
      item(sprintf("{\"name\": \"%d_%d\", \"x_km\": %d, \"y_km\": %d}", x, y, x, y))
    list("links")
    for (x = 0; x < n; x++) for (y = 0; y < n; y++) {
      if (x + 1 < n) link("e", x, y, x + 1, y)
      if (y + 1 < n) link("n", x, y, x, y + 1)
    }
    list("pairs")
    for (x = 0; x + 3 < n; x++) for (y = 0; y + 3 < n; y++)
      item(sprintf("{\"name\": \"%d_%d\", \"primary\": [%s, %s], \"backup\": [%s, %s]}",
        x, y, east(x, y), north(x + 3, y), north(x, y), east(x, y + 3)))
    print "]}"
  }' > grid.json

"$PROGRAM" grid.json --cells 60 --json --workers 1 > alone
"$PROGRAM" grid.json --cells 60 --json --workers 8 | cmp alone -
[ "$(grep -c '"joint_cells"' alone)" = 400 ]
grep -q '"nearest_site"' alone

# However large the mesh is, the text report has a row for every link and pair.
"$PROGRAM" grid.json --cells 2 > text
[ "$(sed -n '/^Link /,$p' text | grep -c '^[en][0-9]')" = 1012 ]
[ "$(sed -n '/^Pair .*Overlap/,/^$/p' text | grep -c '^[0-9]')" = 400 ]
