#!/bin/sh
# Runs the built program, $PROGRAM, on a study in which a few of the 2,000 cells stall.
set -eu
here=$(dirname "$0")

# They don't get a broken promise called kept. A long run gives School 4.33 minutes, where it's
# promised 3.68.
sed -e 's/"min": 40, "max": 80/"min": 0.1, "max": 60/' -e '/"School", "primary"/s/99.999/99.9993/' \
  "$here/../examples/promises.json" | "$PROGRAM" - --seed 136 > stalling
grep -E '^School .* 3.58 +2.80 +4.60 .* 99.9993%  unsure$' stalling
