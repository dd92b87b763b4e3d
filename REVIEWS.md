# Reviews

## 2027-01-07, independent review
**Tried, and found nothing wrong:** a study that's cut short, doubled, empty, in UTF-16, behind a
byte-order mark, a link or a pipe; repeated, null and unknown fields; control characters in names;
the report piped back in; a closed output; the extreme seed, rain, speed and radius; 256 workers; the
example moved 19,000 km, and with every list and link reversed; and two minutes of generated and
damaged input. Outage seconds are within 0.2% of those from pieces 64 times shorter.

### Bugs, all since fixed
1. **The wrong area is blamed when the links are short beside the cells.** Take examples/harbor.json
   with `radius_km` of 40 to 60 and `--cells 300`. NOTES.md puts a hot spot where the rain on the link
   is hardest, and looking along the links closely gives Bank four areas, led by (3, 3) with 31%. The
   program gives (2, 3) 100%. The example's own storms do it too, over a mesh with a tenth of its
   distances, margins and `area_km`: the area that's third, with 24%, is reported first, with 80%.
2. **With many pairs, a run takes minutes and more workers hardly help.** Take the grid of
   test/large.sh, with 5,000 pairs. README.md gives about 30 seconds for that mesh, but it took 258.
   With routes of 16 links, 100 cells took 42 seconds on one worker and 38 on four.
3. **Edges and ties go the wrong way when the kilometers have decimals.** With `area_km` of 0.2, two
   links along x = 0.3 are charged to the square at 0.2. NOTES.md says that a square includes its west
   edge, so it should be 0.4. With `area_km` of 0.1, an area at x = 0.3 names a site at 0.4 as its
   nearest though one at 0.2 comes first in the study, and the JSON gives it as 0.30000000000000004.

### For the owner to decide
The first two have since been decided, both with a yes.

- **Should a pair be refused if its routes don't meet?** Today a route that stops short, or that's
  another customer's, is accepted without a word and can look safer. In the example, giving Bank the
  backup `["port-stadium"]` takes it from the worst pair to no joint outage. Giving Campus
  `["campus-ridge"]`, or that link twice, takes a quarter off its joint seconds. Requiring the same two
  ends would catch these, but would refuse a customer who's served from two hubs.
- **Should cells be aimed only at the radio links?** Today they're aimed at every site. One fiber link
  to a site 400 km from the example leaves 3 to 9 cells behind each pair's figure, down from 85 to
  199, and at 100 km Port and Campus change places. A mesh of 1,000 links takes about four times as
  long. Aiming at the radio links would mend both, but editing a link could then change a seed's cells.
- **The P.838-3 coefficients still need comparing with a published copy.** There was none to hand.

## 2027-01-07, second review, after yearly figures and `circle`
**No bug found.** I tried:
- The edges of `circle`, the rate, promises and margins: missing, null, repeated, mistyped, tiny and
  huge, and a radio link a millimeter either side of the circle. Also odd names and options, and a
  full or closed output.
- About 2,700 made-up studies with a circle. None crashed, the workers changed nothing, the yearly
  table matched the JSON, and each verdict matched exact arithmetic. Adding a radio site, shuffling
  every list and reversing every link changed no other link's or pair's seconds or yearly figures.
- examples/promises.json against a separate calculation that has no circle, tracks or weights. On
  three circles, 100,000 cells gave the links' and pairs' minutes to within 3%.
- How often the range holds a long run's figure, over 100 or 200 seeds. On examples/circle.json it's
  94% or more, and also with a 40 km circle or with speeds of 1 to 60 km/h.
- The harbor with 10,000 more fiber links (7 s), and the grid of test/large.sh with 10 m areas (28 s)
  and on a 100 km circle (51 s).

### For the owner to decide
- **Should there be a warning when a few very slow cells decide the range?** They can get a broken
  promise called `kept`. In examples/promises.json, set `speed_km_per_h` to 0.1 to 60, and School's
  promise to 99.9993, which allows 3.68 minutes. School's true figure is about 4.4, and
  `--cells 100000` says `broken`. But the default 2,000 cells with `--seed 136` give 1.01 to 2.72 and
  `kept`, as 5 of the first 200 seeds do. The "95% range" missed on 32 of them, and was too low on 30.
  It's your formula, so I don't count it as a bug. But 0.1 is what an engineer will write for cells
  that stall, since 0 is refused.
- **Should a circle be allowed to leave out a radio link?** The ticket says "wherever the sites are",
  but examples/circle.json with a `radius_km` of 2 exits with 1, naming the link. That keeps your
  earlier rule, and gives no wrong figure. It's still the open question in NOTES.md.
- **Do wide storms over a large mesh need to be faster?** README.md gives about a minute for 2,000
  cells over 1,000 links. With `radius_km` of 40 to 60, the grid of test/large.sh took 25 s and 1.5 GB
  for 100 cells on four workers, so 2,000 would take about eight minutes. At 5 to 10 km/h, 8 cells
  took 18 s and 2.3 GB.
- **The P.838-3 coefficients still need comparing with a published copy.**
