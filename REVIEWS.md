# Reviews

## 2027-01-07, independent review
**Tried, and found nothing wrong:** a study that's cut short, doubled, empty, in UTF-16, behind a
byte-order mark, a link or a pipe; repeated, null and unknown fields; control characters in names;
the report piped back in; a closed output; the extreme seed, rain, speed and radius; 256 workers; the
example moved 19,000 km, and with every list and link reversed; and two minutes of generated and
damaged input. Outage seconds are within 0.2% of those from pieces 64 times shorter.

### Bugs, all since fixed
1. **The wrong area is blamed when the links are short beside the cells.** Take examples/harbor.json
   with `radius_km` of 40 to 60 and `--cells 300`. NOTES.md puts a hot spot where the rain on the link
   is hardest, and looking along the links closely gives Bank four areas, led by (3, 3) with 31%. The
   program gives (2, 3) 100%. The example's own storms do it too, over a mesh with a tenth of its
   distances, margins and `area_km`: the area that's third, with 24%, is reported first, with 80%.
2. **With many pairs, a run takes minutes and more workers hardly help.** Take the grid of
   test/large.sh, with 5,000 pairs. README.md gives about 30 seconds for that mesh, but it took 258.
   With routes of 16 links, 100 cells took 42 seconds on one worker and 38 on four.
3. **Edges and ties go the wrong way when the kilometers have decimals.** With `area_km` of 0.2, two
   links along x = 0.3 are charged to the square at 0.2. NOTES.md says that a square includes its west
   edge, so it should be 0.4. With `area_km` of 0.1, an area at x = 0.3 names a site at 0.4 as its
   nearest though one at 0.2 comes first in the study, and the JSON gives it as 0.30000000000000004.

### For the owner to decide
The first two have since been decided, both with a yes.

- **Should a pair be refused if its routes don't meet?** Today a route that stops short, or that's
  another customer's, is accepted without a word and can look safer. In the example, giving Bank the
  backup `["port-stadium"]` takes it from the worst pair to no joint outage. Giving Campus
  `["campus-ridge"]`, or that link twice, takes a quarter off its joint seconds. Requiring the same two
  ends would catch these, but would refuse a customer who's served from two hubs.
- **Should cells be aimed only at the radio links?** Today they're aimed at every site. One fiber link
  to a site 400 km from the example leaves 3 to 9 cells behind each pair's figure, down from 85 to
  199, and at 100 km Port and Campus change places. A mesh of 1,000 links takes about four times as
  long. Aiming at the radio links would mend both, but editing a link could then change a seed's cells.
- **The P.838-3 coefficients still need comparing with a published copy.** There was none to hand.
