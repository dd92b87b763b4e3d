# Notes

## Rules that must always hold
1. A route is down in a second exactly when at least one of its links is faded past its margin in
   that second.
2. A joint outage is counted exactly when both routes are down in the same second. So a pair's joint
   seconds, and its joint minutes a year, never exceed either route's own.
3. Every trial second is counted exactly once, and every joint outage second is charged to exactly
   one shared area.
4. Results for a given seed are the same, to the last digit, whatever the number of workers.
5. In every study that's accepted, each pair's two routes join the same two different sites.
6. Every radio link lies inside the circle that the cells cross.
7. Two runs with the same circle, storms, seed and number of cells drive the same cells. So a link or
   a pair that's the same in both has the same outage seconds in both reports.
8. No count of seconds or cells depends on the rate or the promises. If a study has a radio link,
   adding a fiber link, or a site with no radio link, changes none either.
9. Listing a route from its other end, or swapping a link's `from` and `to`, changes nothing in the
   report.
10. A pair's joint minutes a year lie between Low and High. Its promise is called kept only if that
    whole range is within it, and broken only if none of the range is.
11. A cell counts for as much in the minutes a year at any speed, but for rounding to whole seconds.

## Other rules

### The study
- Each link of a route has to go on from the one before, in either direction. A route may pass
  through a site twice.
- Sites go by name, so routes that end at two sites in one place don't meet.
- A pair may have a link on both routes. The report says so, and that link's outages are joint ones.
- A study is refused if it has an unknown field, a blank or repeated name, a radio link whose ends
  are in the same place, or a fiber link with a frequency or a polarization.
- Pairs are checked one at a time, so the first pair with a mistake of any kind is reported. A promise
  with no rate is such a mistake, even a promise of 0. If routes don't meet, or one ends where it
  began, the message gives the ends of both.
- A study's own `circle` is used as given, even if there's no radio link. It's checked after the pairs,
  and has to hold even a radio link that's on no route. An end on its edge is inside. The message
  names the first link that's outside, and how far it reaches from the center.
- These bounds keep the counts from overflowing and the formulas in their range: coordinates within
  20,000 km of the origin, 1 to 1,000 GHz, radii and area sides of 0.01 to 1,000 km, speeds of 0.1 to
  1,000 km/h, core rates up to 10,000 mm/h, headings within 360 degrees of north, a billion cells and
  256 workers.

### Trials and fades
- A trial has the seconds in which its cell touches the circle.
- A run with more cells begins with the same ones.
- A loss that equals a link's margin isn't past it. A link recovers in the first second that it's
  within its margin again.
- A fiber link may state a margin, which is ignored.

### Places and blame
- Edges and ties between places are settled to the nearest millimeter.
- The shared areas are the squares of a grid. One is centered on the origin, wherever the circle is,
  and each includes its west and south edges.
- A hot spot is placed to within a meter. Very rarely a narrow peak of rain is missed, and the hot
  spot is at one that's almost as high.
- Two radio links between the same two sites have the same hot spot.
- In a tie for blame, the rain on the two hot spots is added together, roughness included. If that
  ties too, blame goes to the primary link that's first in the study's list of links, and then to the
  backup link that is.
- Any site can be named as an area's nearest, even one with no radio link. If two are equally near,
  the first in the study is named.

### Yearly figures
- A trial's g is its seconds with rain on the gauge strictly above `r001_mm_per_h`, roughness
  included, and its cell is wet if g isn't 0. Its weight for storms, u, is the circle's radius plus
  the cell's. Its weight for minutes, w, is u times the cell's speed.
- For a link, a route or a pair that's down s seconds in a trial, q = Σ(w·s) / Σ(w·g) over all trials,
  wet or not. Its minutes a year are 52.56 × q. A pair's storms a year are 3,153.6 × Σ(u·s) / Σ(u·g),
  with s as 1 if the cell caused a joint outage.
- With e = 1.96 × 52.56 × √(Σ(w·s − q·w·g)²) / Σ(w·g), Low is the joint minutes less e. High is the
  minutes plus e, plus 3 × 52.56 / the wet cells. If either route has no radio link, High is 0.
- Minutes, Low and High are then held between 0 and 525,600. Storms a year aren't held.
- A promise allows (100 − promise) × 5,256 minutes, by its decimal digits. So a High that just equals
  that is `kept`, and a Low that just equals it isn't `broken`. Verdicts use unrounded figures.

### The report
- Pairs that tie on joint seconds go by the number of cells that caused them. Pairs that tie on both,
  and links that tie on seconds, stay in the study's order.
- Areas that tie go from west to east, and then from south to north. An area's causes that tie go by
  the study's order of their primary links, and then of their backup links.
- In the text, a share that's above 0 but under 0.01% is shown as `<0.01%`, and one that's over 99.99%
  but short of the whole as `>99.99%`. Minutes and storms that are above 0 but under 0.01 are shown as
  `<0.01`, and availability is rounded down to four decimals.
- The rate and the promises are shown with the fewest digits that give the same float, with no
  exponent, so any number of up to 15 digits keeps them all.
- A study with a rate and no pairs has no yearly table, but still gets its links' minutes, or the line
  that says that there are too few wet cells.
