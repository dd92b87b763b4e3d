# Diverse Route Storm Trials

`storm-trials` is for network engineers who promise a customer two physically diverse routes. It shows
how often heavy rain takes out both routes at once, which customers are worst off, and where.

You describe your mesh of radio and fiber links, and your city's storms, in a file called a *study*.
The program then makes up thousands of *cells*, which are round patches of heavy rain, and drives each
across the mesh, second by second. One cell's crossing is a *trial*.

Rain weakens a radio signal. A link's *margin* is the loss, in decibels, that it can take and still
work, and the link is *faded* while its loss is past that. Rain never fades fiber. A route is down
while any of its links is faded. A customer's two routes are a *pair*, which has a *joint outage* in
each second that both are down.

## The study file
A study is JSON. In this one, a clinic has two routes to the East hub. One is a direct radio link, and
the other goes by radio to the West hub, and on by fiber.

    {
      "sites": [
        {"name": "Clinic", "x_km": 0, "y_km": 0},
        {"name": "East", "x_km": 2, "y_km": 1},
        {"name": "West", "x_km": -1.5, "y_km": 1.5}
      ],
      "links": [
        {"name": "to-east", "from": "Clinic", "to": "East", "kind": "radio", "ghz": 38, "margin_db": 25},
        {"name": "to-west", "from": "Clinic", "to": "West", "kind": "radio", "ghz": 80, "margin_db": 30},
        {"name": "hubs", "from": "West", "to": "East", "kind": "fiber"}
      ],
      "pairs": [
        {"name": "Surgery", "primary": ["to-east"], "backup": ["to-west", "hubs"]}
      ],
      "storms": {
        "radius_km": {"min": 2, "max": 5},
        "core_mm_per_h": {"min": 60, "max": 160},
        "speed_km_per_h": {"min": 40, "max": 80},
        "heading_degrees": {"min": -30, "max": 30}
      }
    }

| Field | Holds |
|-|-|
| `sites` | Each has a `name`, and `x_km` and `y_km`, east and north of any origin |
| `links` | Each has a `name`, the sites `from` and `to`, and a `kind` of `radio` or `fiber`. A radio link has its frequency in `ghz`, its margin in `margin_db` and a `polarization` of `horizontal` (the default) or `vertical` |
| `pairs` | Each has a `name`, and a `primary` and a `backup` route, which list their links in order. It may have a `promise_percent` of 0 to 100, if the study has `r001_mm_per_h` |
| `storms` | A cell's `radius_km`, `core_mm_per_h` (the rain at its center), `speed_km_per_h` and `heading_degrees` each have a `min` and a `max`, between which it's drawn evenly. The headings can be left out, and cells then go any way. `roughness` says how patchy the rain is, from 0 to 1, and is 0.5 by default |
| `area_km` | The side of the squares in which the report places outages, 1 by default |
| `r001_mm_per_h` | The rain rate that the city exceeds for 0.01% of a year, above 0 and at most 10,000. Without it there are no yearly figures |
| `circle` | The circle that the cells cross. It needs `x_km` and `y_km` for its center, each within 20,000 of the origin, and a `radius_km` of 0.01 to 1,000. Without it the circle is worked out from the sites |

A heading is the way that a cell travels, so 0 goes north and 90 goes east. A `min` can't be above its
`max`, so write headings across north as -30 to 30, and not as 330 to 30.

A pair's two routes must run between the same two different sites, or the study is refused. Either
may be listed from either end. If a customer is served from two hubs, put a fiber link between the
hubs and add it to one route, as above.

## Running a study
Build the program, and give it your study. [examples/harbor.json](examples/harbor.json) has four
customers.

    stet build -o tmp/storm-trials
    tmp/storm-trials examples/harbor.json
    tmp/storm-trials examples/harbor.json --cells 5000 --seed 7 --workers 2 --json

The *seed* chooses the cells, so the same seed gives the same report. *Workers* run the trials in
parallel, and by default there's one for each core.

The first run takes about two seconds, and prints these among its tables:

    2,000 cells, 3,392,309 trial seconds, seed 1

    Outage seconds by pair, worst first
    Pair       Joint  Of trials  Cells  Primary   Backup  Overlap
    Bank      59,783      1.76%    199  129,307  105,514   56.66%
    Campus    21,822      0.64%     95   90,491   95,447   24.12%
    Port      19,051      0.56%     85   71,606   52,312   36.42%
    Hospital       0      0.00%      0        0  141,709        -

    Shared areas behind the joint outages, in 1 km squares
    Pair     Joint   Share  Center (km)  Nearest site  Links most to blame
    Bank    19,409  32.47%  2.00, 4.00   Bank          bank-hub + bank-silo

The pairs are ranked by their *Joint* outage seconds, and *Primary* and *Backup* are each route's own.
*Cells* is how many of the cells caused a joint outage. *Overlap* is the share of the better route's
outage in which the other was down too, so 100% means that the worse route never helped. *Of trials*
is a share of the time that a cell was near the mesh, and isn't a yearly availability. For that, see
[Minutes a year, and promises](#minutes-a-year-and-promises).

A faded link's *hot spot* is where the rain on it is hardest. Each joint second is blamed on the two
links, one from each route, whose hot spots are nearest each other, and a tie goes to the two with the
most rain. Its *shared area* is the square that lies midway between those hot spots. So neither route
need pass through that square, and its nearest site may be on neither. To find what to rebuild, go by
the links most to blame.

`--help` lists the options. The exit code is 1 for a mistake in the study, 2 for a wrong option or a
file that can't be read, and 3 if the report couldn't be written. Before you run a large mesh, see
[Time and memory](#time-and-memory).

## The model
In each trial one cell crosses a circle, in a straight line. That's the study's `circle`, or else the
circle around the radio sites. Those are the sites at an end of any radio link, even one that's on no
route. If there's no `circle` and no radio link, the circle is around all the sites.

A cell's rain is a dome that falls from the core rate to nothing at its edge, and Perlin noise moves
that up or down by at most the fraction `roughness`. A radio link's loss is added up along its
path, by the ITU-R P.838-3 formula for rain.

If a study has a radio link and no `circle`, a seed gives the same cells for the same radio sites and
storms, whatever else differs. So to try fiber in place of a radio link on the same cells, either give
a `circle`, or leave the radio link in the study and take it off the route.

## Minutes a year, and promises
Give the study `r001_mm_per_h`, the rain rate that your city exceeds for 0.01% of a year, and the
report scales the trials to a year. Give a pair a `promise_percent`, and it's judged too.

    tmp/storm-trials examples/promises.json

The default 2,000 cells add this table to the report, and a last column of minutes for the links:

    Outage minutes a year, from 645 wet cells at 42 mm/h
    Pair      Primary  Backup  Joint    Low   High  Storms a year  Availability  Promise  Verdict
    Surgery     46.96   58.99  24.77  23.29  26.49          10.07      99.9952%  99.999%  broken
    Pharmacy    46.96   58.99  24.77  23.29  26.49          10.07      99.9952%   99.99%  kept
    School      13.88   12.86   4.29   3.46   5.36           2.74      99.9991%  99.999%  unsure
    Library     12.86   13.88   4.29   3.46   5.36           2.74      99.9991%        -  -

*Primary*, *Backup* and *Joint* are minutes a year, and *Low* to *High* is a 95% range for the joint
minutes. *Storms a year* counts those that take out both routes at once. A promise of 99.999% allows
5.256 minutes. It's `kept` if High is at most that, `broken` if Low is above it, and otherwise
`unsure`. A verdict never changes the exit code.

More cells narrow the range. With `--cells 20000`, School's is 4.22 to 4.79, and its promise is kept.

**The range covers luck alone.** It doesn't cover storm parameters that are unlike your city's rain,
or any fault in the model. So check the links' minutes a year against their link budgets before you
rely on a verdict.

A cell is *wet* if it rains harder than the rate on a gauge at the center of the circle. The gauge's
seconds above the rate stand for 52.56 minutes a year, and outages are scaled to match, by the
formulas in [NOTES.md](NOTES.md). A cell counts for as much in the minutes at any speed, so a
few that stall don't decide them. With fewer than 30 wet cells there are no figures or verdicts, so
run more cells, and check that your storms can exceed the rate.

With the rate, the JSON gains `wet_cells`, each link's `yearly_minutes` and each pair's `yearly`. That
holds `primary_minutes`, `backup_minutes`, `joint_minutes`, `low_minutes`, `high_minutes`, `storms`,
`availability_percent` and `verdict`, which is null without a promise. Its numbers aren't rounded.
With too few wet cells, `yearly` and `yearly_minutes` are null.

## Comparing two versions of a mesh
The cells cross a circle that's worked out from the radio sites. So one new radio customer can move
it, which redraws every cell and changes everyone else's figures. To stop that, give the study a
circle of its own, as [examples/circle.json](examples/circle.json) does:

    "circle": {"x_km": 0.5, "y_km": -0.25, "radius_km": 4}

1. Choose a circle that holds every radio link of both versions. A study with a radio link outside its
   circle is refused, since that link would miss storms and look safer than it is. Fiber may lie
   outside.
2. Give both studies that circle and the same `storms`.
3. Run both with the same `--seed` and `--cells`.

Both runs then drive the same cells. A link or a pair that's the same in both has the same outage
seconds, so any that differ come from your change.

A wider circle needs more cells for as narrow a range, as more of them miss the mesh and the gauge.
Each also takes longer to cross. So leave room for the sites that you plan, but not much more.

## Time and memory
The number of links alone doesn't tell you how long a run takes. Most of the work is measuring each
radio link that's under heavy rain, in every second. So these make a run slow:

- **Many radio links under one cell,** from a dense mesh, long links or wide cells.
- **Links that fade easily,** at a high frequency or with little margin.
- **Many seconds in a trial,** from slow cells, wide cells or a wide circle. Half the speed takes
  twice the time.
- **Thousands of pairs,** most of all if their routes are long or follow the same masts.

Each worker holds all of one trial's faded links, for every second in which they or their hot spots
change. So memory grows with the workers, and with cells that are wide or slow over many links. Fewer
`--workers` need less.

These were measured on four cores, with four workers:

| Study | Radio links | 200 cells | 2,000 cells | Most memory |
|-|-:|-:|-:|-:|
| examples/harbor.json | 8 | 0.3 s | 2.4 s | 15 MB |
| The same, with cells at 1 to 2 km/h | 8 | 6 s | 53 s | 19 MB |
| 23 by 23 sites, 1 km apart, with 400 pairs and cells of 1 to 5 km radius | 1,012 | 6 s | 60 s | 38 MB |
| The same, with cells of 40 to 60 km radius | 1,012 | 140 s | not run | 1.6 GB |
| 500 customers, 0.3 km apart, each with links to two hubs, under the harbor's storms | 1,000 | 27 s | 195 s | 94 MB |

[slow/times.sh](slow/times.sh) makes those studies, and times them on your machine.

**To estimate a long run,** time your own study with `--cells 200`, and the same seed and workers.
Time goes with the number of cells, so 2,000 take about ten times as long. Above, it was seven to ten
times. If 200 are too slow, start with 20, but that guess can be out by a factor of two.

Don't multiply the memory, which mostly depends on the largest trials and not on how many there are.
But leave room, since a longer run meets larger ones. If your cells can stall, a short run may miss
the slowest, and promise too little of both time and memory. To see the worst, also run a few cells
with the speed's `max` set to its `min`.

## How sure it is
These are proved, for any run that finishes. No proof rules out a crash. Each rule is proved of one step
of the program. Some of the code that joins the steps is only tested, such as handing the checked mesh
to the trials.

- **The study.** Each link has the ends, radio and margin that you gave it, and each route has the
  links that you named. In a study that's accepted, each pair's routes join the same two different
  sites, and there's no promise without the rate. The trials get the `storms`, `area_km`, `circle`,
  rate and promises that were read from the file.
- **The cells.** A cell depends only on the circle, the storm parameters, the seed and the trial's
  number, and it has your roughness.
- **The circle.** Both ends of every radio link are inside it, to the nearest millimeter. If there's a
  radio link, adding a fiber link or a site with no radio link doesn't move it.
- **Two versions of a mesh.** Under the same cell, a link, a route or a pair that you haven't changed
  is down for the same number of seconds in both.
- **Fades.** A link is faded exactly when its loss is past its margin. This assumes that two shortcuts
  are safe, which skip the link where it's dry and when the rain is plainly too light.
- **Outages.** Each second of a trial is counted once. A route is down exactly when one of its links
  is faded, and a joint outage is counted exactly when both routes are down in the same second. So a
  pair's joint seconds never exceed either route's own.
- **The workers.** Each trial is handed out once, and the worker that gets it adds its seconds to the
  totals once. The order in which they do that changes no count of seconds.
- **Blame.** Each joint second is charged to one faded link from each route. They're the two whose
  hot spots are nearest each other. A tie goes to the two with the most rain in that second, and then
  by the study's order of links.
- **How it's written.** Swapping a radio link's `from` and `to` gives the trials the same link. The
  order of a route's links changes no second's blame, assuming that no distance or rain is a NaN.
- **The ranking.** Every link and pair is listed with its own seconds, worst first. A pair's areas are
  worst first too, and add up to its joint seconds.
- **Yearly figures.** The gauge counts exactly the seconds with rain on it above the rate. Trials are
  added up with no rounding. Every pair gets figures if there's a rate and at least 30 wet cells, and
  otherwise none does. A pair's joint minutes lie between Low and High.
- **Verdicts.** Each pair is judged on its own promise. That's `kept` exactly when High is at most the
  minutes that it allows, and `broken` exactly when Low is above them. That doesn't prove a verdict
  right, since the arithmetic behind those three figures isn't proved.

Every run also checks that no pair's joint minutes exceed either route's own, and stops if they do.

These are only tested:

- **The workers' totals.** The proofs cover each worker's steps, but can't follow the totals from one
  thread to another. So tests check that a seed gives the same report, to the last digit, for any
  number of workers, in simulated orders and on real threads. On Linux, a script checks that the
  workers really do run at once. Every run also checks that it counted as many trials as you asked
  for, and stops if not.
- **Reading a study.** Tests check that a good file is read and accepted, and that mistakes other than
  those above are refused.
- **The physics and the geometry.** That's a worked-out circle's exact center and size, that cells
  keep to your storm parameters, their tracks and their rain, and a link's length and loss per
  kilometer. Fades are compared with a plain version that has no shortcuts, on cells of every size and
  speed, and the two shortcuts are also tried directly.
- **Where an outage happened.** Hot spots are compared with the rain at a thousand places on the link.
  Other tests cover the square between them, its nearest site, and that two links between the same
  sites have the same hot spot.
- **The yearly arithmetic.** The minutes, Low, High, the wet cells, the storms a year and the
  availability are compared with the formulas in plain floats, on small made-up studies. Other tests
  cover the minutes that a promise allows, a range that ties with it, and that a cell counts for as
  much at any speed.
- **What doesn't change the finished report.** Made-up studies are run twice, and compared. The counts
  stay the same with a rate and promises, with more fiber, or with a site that has no radio link. On
  the same circle, what two meshes share has the same figures. Listing a route from its other end, or
  swapping a link's ends, changes nothing.
- **The rest of the report.** That's the links listed for an area, shared links, most ties, and the
  printing. The whole JSON is compared with a second-by-second model, on small made-up studies, and
  the counts also for 5,000 cells and for cells that take hours. The model uses the program's own
  cells and hot spots, but works out its own circle.

**The P.838-3 coefficients haven't been compared with a published copy,** nor the model with real rain.

## Where the tests are
`stet prove` checks the proofs, and `stet test --scripts` runs the tests. A module's tests are beside
it in src/, and those of the whole command are in src/command/, one subject to a file. The scripts in
test/ run the built program. The tests' studies are in test/studies/, and each report in
test/expected/ is named for the study that gives it.
