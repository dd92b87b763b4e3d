# Reviews

## 2027-01-07, independent review
**Tried, and found nothing wrong:** a study that's cut short, doubled, empty, in UTF-16, behind a
byte-order mark, a link or a pipe; repeated, null and unknown fields; control characters in names;
the report piped back in; a closed output; the extreme seed, rain, speed and radius; 256 workers; the
example moved 19,000 km, and with every list and link reversed; and two minutes of generated and
damaged input. Outage seconds are within 0.2% of those from pieces 64 times shorter.

### Bugs, all since fixed
1. **The wrong area is blamed when the links are short beside the cells.** Take examples/harbor.json
   with `radius_km` of 40 to 60 and `--cells 300`. NOTES.md puts a hot spot where the rain on the link
   is hardest, and looking along the links closely gives Bank four areas, led by (3, 3) with 31%. The
   program gives (2, 3) 100%. The example's own storms do it too, over a mesh with a tenth of its
   distances, margins and `area_km`: the area that's third, with 24%, is reported first, with 80%.
2. **With many pairs, a run takes minutes and more workers hardly help.** Take the grid of
   test/large.sh, with 5,000 pairs. README.md gives about 30 seconds for that mesh, but it took 258.
   With routes of 16 links, 100 cells took 42 seconds on one worker and 38 on four.
3. **Edges and ties go the wrong way when the kilometers have decimals.** With `area_km` of 0.2, two
   links along x = 0.3 are charged to the square at 0.2. NOTES.md says that a square includes its west
   edge, so it should be 0.4. With `area_km` of 0.1, an area at x = 0.3 names a site at 0.4 as its
   nearest though one at 0.2 comes first in the study, and the JSON gives it as 0.30000000000000004.

### For the owner to decide
The first two have since been decided, both with a yes.

- **Should a pair be refused if its routes don't meet?** Today a route that stops short, or that's
  another customer's, is accepted without a word and can look safer. In the example, giving Bank the
  backup `["port-stadium"]` takes it from the worst pair to no joint outage. Giving Campus
  `["campus-ridge"]`, or that link twice, takes a quarter off its joint seconds. Requiring the same two
  ends would catch these, but would refuse a customer who's served from two hubs.
- **Should cells be aimed only at the radio links?** Today they're aimed at every site. One fiber link
  to a site 400 km from the example leaves 3 to 9 cells behind each pair's figure, down from 85 to
  199, and at 100 km Port and Campus change places. A mesh of 1,000 links takes about four times as
  long. Aiming at the radio links would mend both, but editing a link could then change a seed's cells.
- **The P.838-3 coefficients still need comparing with a published copy.** There was none to hand.

## 2027-01-07, second review, after yearly figures and `circle`
**No bug found.** I tried:
- The edges of `circle`, the rate, promises and margins: missing, null, repeated, mistyped, tiny and
  huge, and a radio link a millimeter either side of the circle. Also odd names and options, and a
  full or closed output.
- About 2,700 made-up studies with a circle. None crashed, the workers changed nothing, the yearly
  table matched the JSON, and each verdict matched exact arithmetic. Adding a radio site, shuffling
  every list and reversing every link changed no other link's or pair's seconds or yearly figures.
- examples/promises.json against a separate calculation that has no circle, tracks or weights. On
  three circles, 100,000 cells gave the links' and pairs' minutes to within 3%.
- How often the range holds a long run's figure, over 100 or 200 seeds. On examples/circle.json it's
  94% or more, and also with a 40 km circle or with speeds of 1 to 60 km/h.
- The harbor with 10,000 more fiber links (7 s), and the grid of test/large.sh with 10 m areas (28 s)
  and on a 100 km circle (51 s).

### For the owner to decide
The first three have since been decided. A trial's weight now has its cell's speed in it, the circle
is rightly refused, and README.md gives measured times in place of more speed.

- **Should there be a warning when a few very slow cells decide the range?** They can get a broken
  promise called `kept`. In examples/promises.json, set `speed_km_per_h` to 0.1 to 60, and School's
  promise to 99.9993, which allows 3.68 minutes. School's true figure is about 4.4, and
  `--cells 100000` says `broken`. But the default 2,000 cells with `--seed 136` give 1.01 to 2.72 and
  `kept`, as 5 of the first 200 seeds do. The "95% range" missed on 32 of them, and was too low on 30.
  It's your formula, so I don't count it as a bug. But 0.1 is what an engineer will write for cells
  that stall, since 0 is refused.
- **Should a circle be allowed to leave out a radio link?** The ticket says "wherever the sites are",
  but examples/circle.json with a `radius_km` of 2 exits with 1, naming the link. That keeps your
  earlier rule, and gives no wrong figure.
- **Do wide storms over a large mesh need to be faster?** README.md gives about a minute for 2,000
  cells over 1,000 links. With `radius_km` of 40 to 60, the grid of test/large.sh took 25 s and 1.5 GB
  for 100 cells on four workers, so 2,000 would take about eight minutes. At 5 to 10 km/h, 8 cells
  took 18 s and 2.3 GB.
- **The P.838-3 coefficients still need comparing with a published copy.**

## 2027-01-07, third review, where the second didn't look
**No bug found.** I tried:
- A run that's interrupted, killed, or paused for 40 s while its study is replaced. Also a study
  that's a folder, arrives 45 s late, nests a million deep or has a file name that isn't UTF-8.
  None gave a partial or changed report.
- Changes with a known answer. Turning the harbor and its smooth storms by 90 degrees changes no
  outage seconds, nor does doubling every length, speed and margin, or adding 360 to the headings. More
  margin never adds outage, from 1 to 1,000 GHz. Seeds from -2 to 3 don't repeat each other's first
  cells.
- Blame where routes cross, share links, follow the same masts or lie far apart, with routes listed
  from either end and with primary and backup swapped.
- How often the range holds a long run's figure, over 200 seeds of examples/promises.json. It's 94% or
  more with barely 30 wet cells, a roughness of 1, radii of 0.1 to 15 km, one heading, a rate of 120,
  or a radio link 150 km away.
- A ring of 200 links with 199 pairs (26 s), 10,000 pairs (2 s for 200 cells), 300,000 cells (92 s, and
  under 20 MB), and the harbor typed in meters (48 s).

### For the owner to decide
The second review's four points still stood, and these were new. All three have since been decided.
Ties now go by the rain, README.md gives measured times, and the midway rule stays.

- **Should a tie in blame be shared out?** Where two routes follow the same masts, most joint seconds
  can be ties, so the end that a route is listed from decides which area looks worst. Take the harbor's
  storms, and sites A, B, C and D at x = 0, 1, 2 and 3 on y = 0. Give each of the three hops an 80 GHz
  link for the primary and a 38 GHz link for the backup, all with 15 dB. Listed from A, the primary has
  60% of the blame on A-B and 20% on C-D, and the worst areas are at x = 1 and 0. Listed from D, it's
  22% and 58%, and they're at x = 2 and 3. The two end hops are alike, so an engineer could rebuild one
  for no reason. NOTES.md gives ties to the first link, so I don't count it as a bug.
  - Such a tie can also be lost to rounding. Put A, B and C at (0, 0), (2, 1) and (4, 0), with two
    38 GHz, 15 dB links on each hop, one for each route. The primary's A-B is blamed for all its 391,982
    seconds, but for 388,348 if the backup's is written from B to A. Moving B by under a millimeter
    brings them back, so that's within the meter that NOTES.md allows a hot spot.
- **Is "about a minute" for 1,000 radio links a promise?** The grid of test/large.sh takes 46 s, but a
  denser mesh takes far longer, even with the harbor's own storms. Put 500 customers on a 25 by 20
  grid, 0.3 km apart and centered on the origin, each with a link to hubs at (-1, 0) and (1, 0). On
  four cores, 2,000 cells took 167 s at 23 GHz and 35 dB, and 385 s at 38 GHz and 30 dB. All four were
  busy, and I can't show that seconds would do, but README.md's figure will mislead.
- **Should an area be named where neither faded link runs?** With storms of 4 to 10 km radius, take one
  80 GHz, 20 dB link from (0, -3) to (2, -3) and another from (0, 3) to (2, 3), on the two routes of a
  pair. Every joint second goes to a square on y = 0, 3 km from both, and the report names a site at
  (1, 0) that has no link. That's the midway rule in NOTES.md, and the links that it blames are right.
