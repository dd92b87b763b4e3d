#!/bin/sh
# Checks that the built program, $PROGRAM, prints what README.md's examples show.
set -eu
here=$(dirname "$0")

# The study that's written out there is accepted.
sed -n '/^    {$/,/^    }$/p' "$here/../README.md" | "$PROGRAM" - --cells 20 | grep -q '^Surgery '

# With no options, the example gives the lines that README.md shows, and three areas for a pair.
"$PROGRAM" "$here/../examples/harbor.json" > harbor
sed -n '/^The first run/,/^\*Cells\*/s/^    //p' "$here/../README.md" | tr -s ' ' > shown
[ "$(wc -l < shown)" -ge 10 ]
tr -s ' ' < harbor | grep -Fx -f shown | diff shown -
[ "$(grep -c '^Bank .* + ' harbor)" = 3 ]

# The same goes for the example of promises.
"$PROGRAM" "$here/../examples/promises.json" > promises
sed -n '/^The default 2,000/,/^\*Primary\*/s/^    //p' "$here/../README.md" > shown
[ "$(wc -l < shown)" -ge 6 ]
grep -Fx -f shown promises | diff shown -
