# Diverse Route Storm Trials

`storm-trials` shows how often heavy rain takes out both of a customer's diverse routes at once.
Parallel workers drive synthetic rain cells across your mesh, second by second. The report ranks the
pairs of routes by their joint outage seconds, and shows the shared areas behind them.

    stet build -o tmp/storm-trials
    tmp/storm-trials examples/harbor.json
    tmp/storm-trials examples/harbor.json --cells 5000 --seed 7 --workers 2 --json

The first run takes about two seconds, and prints these among its tables:

    2,000 cells, 3,392,309 trial seconds, seed 1

    Outage seconds by pair, worst first
    Pair       Joint  Of trials  Cells  Primary   Backup  Overlap
    Bank      59,783      1.76%    199  129,307  105,514   56.66%
    Campus    21,822      0.64%     95   90,491   95,447   24.12%
    Port      19,051      0.56%     85   71,606   52,312   36.42%
    Hospital       0      0.00%      0        0  141,709        -

    Shared areas behind the joint outages, in 1 km squares
    Pair     Joint   Share  Center (km)  Nearest site  Links most to blame
    Bank    19,409  32.47%  2.00, 4.00   Bank          bank-hub + bank-silo

*Cells* is how many of the cells caused a joint outage. *Overlap* is the share of the better route's
outage in which the other was down too, so 100% means that the worse route never helped. *Of trials*
is a share of the time that a cell was over the city, and isn't a yearly availability. For that, see
[Minutes a year, and promises](#minutes-a-year-and-promises).

A shared area lies midway between the two routes' nearest *hot spots*, where the rain on a faded link
is hardest. So neither route need pass through it, and its nearest site may be on neither. To find
what to rebuild, go by the links most to blame.

`--help` lists the options. The exit code is 1 for a mistake in the study, 2 for a wrong option or a
file that can't be read, and 3 if the report couldn't be written. Before you run a large mesh, see
[Time and memory](#time-and-memory).

## Minutes a year, and promises
Give the study `r001_mm_per_h`, the rain rate that your city exceeds for 0.01% of a year, and the
report scales the trials to a year. Give a pair a `promise_percent`, and it's judged too.

    tmp/storm-trials examples/promises.json

The default 2,000 cells add this table to the report, and a last column of minutes for the links:

    Outage minutes a year, from 645 wet cells at 42 mm/h
    Pair      Primary  Backup  Joint    Low   High  Storms a year  Availability  Promise  Verdict
    Surgery     46.96   58.99  24.77  23.29  26.49          10.07      99.9952%  99.999%  broken
    Pharmacy    46.96   58.99  24.77  23.29  26.49          10.07      99.9952%   99.99%  kept
    School      13.88   12.86   4.29   3.46   5.36           2.74      99.9991%  99.999%  unsure
    Library     12.86   13.88   4.29   3.46   5.36           2.74      99.9991%        -  -

*Primary*, *Backup* and *Joint* are minutes a year, and *Low* to *High* is a 95% range for the joint
minutes. *Storms a year* counts those that take out both routes at once. A promise of 99.999% allows
5.256 minutes. It's `kept` if High is at most that, `broken` if Low is above it, and otherwise
`unsure`. A verdict never changes the exit code.

More cells narrow the range. With `--cells 20000`, School's is 4.22 to 4.79, and its promise is kept.

**The range covers luck alone.** It doesn't cover storm parameters that are unlike your city's rain,
or any fault in the model. So check the links' minutes a year against their link budgets before you
rely on a verdict.

A cell is *wet* if it rains harder than the rate on a gauge at the center of the circle that's
described below. The gauge's seconds stand for 52.56 minutes a year, and outages are scaled to match,
by the formulas in [NOTES.md](NOTES.md). A cell counts for as much in the minutes at any speed, so a
few that stall don't decide them. With fewer than 30 wet cells there are no figures or verdicts, so
run more cells, and check that your storms can exceed the rate.

With the rate, the JSON gains `wet_cells`, each link's `yearly_minutes` and each pair's `yearly`. That
holds `primary_minutes`, `backup_minutes`, `joint_minutes`, `low_minutes`, `high_minutes`, `storms`,
`availability_percent` and `verdict`, which is null without a promise. Its numbers aren't rounded.
With too few wet cells, `yearly` and `yearly_minutes` are null.

## Comparing two versions of a mesh
The cells cross a circle that's worked out from the radio sites. So one new radio customer can move
it, which redraws every cell and changes everyone else's figures. To stop that, give the study a
circle of its own, as [examples/circle.json](examples/circle.json) does:

    "circle": {"x_km": 0.5, "y_km": -0.25, "radius_km": 4}

1. Choose a circle that holds every radio link of both versions. A study with a radio link outside its
   circle is refused, since that link would miss storms and look safer than it is. Fiber may lie
   outside.
2. Give both studies that circle and the same `storms`.
3. Run both with the same `--seed` and `--cells`.

Both runs then drive the same cells. A link or a pair that's the same in both has the same outage
seconds, so any that differ come from your change.

A wider circle needs more cells for as narrow a range, as more of them miss the mesh and the gauge.
Each also takes longer to cross. So leave room for the sites that you plan, but not much more.

## Time and memory
The number of links alone doesn't tell you how long a run takes. Most of the work is measuring each
radio link that's under heavy rain, in every second. So these make a run slow:

- **Many radio links under one cell,** from a dense mesh, long links or wide cells.
- **Links that fade easily,** at a high frequency or with little margin.
- **Many seconds in a trial,** from slow cells, wide cells or a wide circle. Half the speed takes
  twice the time.
- **Thousands of pairs,** most of all if their routes are long or follow the same masts.

Each worker holds all of one trial's faded links, for every second in which they or their hot spots
change. So memory grows with the workers, and with cells that are wide or slow over many links. Fewer
`--workers` need less.

These were measured on four cores, with four workers:

| Study | Radio links | 200 cells | 2,000 cells | Most memory |
|-|-:|-:|-:|-:|
| examples/harbor.json | 8 | 0.3 s | 2.4 s | 15 MB |
| The same, with cells at 1 to 2 km/h | 8 | 6 s | 53 s | 19 MB |
| 23 by 23 sites, 1 km apart, with 400 pairs and cells of 1 to 5 km radius | 1,012 | 6 s | 60 s | 38 MB |
| The same, with cells of 40 to 60 km radius | 1,012 | 140 s | not run | 1.6 GB |
| 500 customers, 0.3 km apart, each with links to two hubs, under the harbor's storms | 1,000 | 27 s | 195 s | 94 MB |

[slow/times.sh](slow/times.sh) makes those studies, and times them on your machine.

**To estimate a long run,** time your own study with `--cells 200`, and the same seed and workers.
Time goes with the number of cells, so 2,000 take about ten times as long. Above, it was seven to ten
times. If 200 are too slow, start with 20, but that guess can be out by a factor of two.

Don't multiply the memory, which mostly depends on the largest trials and not on how many there are.
But leave room, since a longer run meets larger ones. If your cells can stall, a short run may miss
the slowest, and promise too little of both time and memory. To see the worst, also run a few cells
with the speed's `max` set to its `min`.

## The study file
It's JSON, as in [examples/harbor.json](examples/harbor.json).

| Field | Holds |
|-|-|
| `sites` | Each has a `name`, and `x_km` and `y_km`, east and north of any origin |
| `links` | Each has a `name`, the sites `from` and `to`, and a `kind` of `radio` or `fiber`. A radio link has `ghz`, `margin_db` and a `polarization` of `horizontal` (the default) or `vertical` |
| `pairs` | Each has a `name`, and a `primary` and a `backup` route, which list their links in order. It may have a `promise_percent` of 0 to 100, if the study has `r001_mm_per_h` |
| `storms` | `radius_km`, `core_mm_per_h`, `speed_km_per_h` and `heading_degrees` each have a `min` and a `max`, between which a cell draws evenly. A heading of 90 goes east, and by default cells go any way. `roughness` is 0 to 1, or 0.5 by default |
| `area_km` | The side of a shared area's square, 1 by default |
| `r001_mm_per_h` | The rain rate that the city exceeds for 0.01% of a year, above 0 and at most 10,000. Without it there are no yearly figures |
| `circle` | The circle that the cells cross. It needs `x_km` and `y_km` for its center, each within 20,000 of the origin, and a `radius_km` of 0.01 to 1,000. Without it the circle is worked out from the sites |

A pair's two routes must run between the same two different sites, or the study is refused. Either
may be listed from either end. If a customer is served from two hubs, put a fiber link between the
hubs and add it to one route, as in [test/studies/clinic.json](test/studies/clinic.json).

## The model
In each trial one cell crosses a circle, in a straight line. That's the study's `circle`, or else the
circle around the radio sites. Those are the sites at an end of any radio link, even one that's on no
route. If there's no `circle` and no radio link, the circle is around all the sites.

A cell's rain is a dome that falls from the core rate to nothing at its edge, and Perlin noise moves
that up or down by at most the fraction `roughness`. A radio link's fade is the ITU-R P.838-3 loss
added up along its path.

If a study has a radio link and no `circle`, a seed gives the same cells for the same radio sites and
storms, whatever else differs. So to try fiber in place of a radio link on the same cells, either give
a `circle`, or leave the radio link in the study and take it off the route.

## How sure it is
These are proved, for any run that finishes. No proof rules out a crash. Each rule is proved of one step
of the program. Some of the code that joins the steps is only tested, such as handing the checked mesh
to the trials.

- **The study.** Each link has the ends, radio and margin that you gave it, and each route has the
  links that you named. In a study that's accepted, each pair's routes join the same two different
  sites, and there's no promise without the rate. The trials get the `storms`, `area_km`, `circle`,
  rate and promises that were read from the file.
- **The cells.** A cell depends only on the circle, the storm parameters, the seed and the trial's
  number, and it has your roughness.
- **The circle.** Both ends of every radio link are inside it, to the nearest millimeter. If there's a
  radio link, adding a fiber link or a site with no radio link doesn't move it.
- **Two versions of a mesh.** Under the same cell, a link, a route or a pair that you haven't changed
  is down for the same number of seconds in both.
- **Fades.** A link is faded exactly when its loss is past its margin. This assumes that two shortcuts
  are safe, which skip the link where it's dry and when the rain is plainly too light.
- **Outages.** Each second of a trial is counted once. A route is down exactly when one of its links
  is faded, and a joint outage is counted exactly when both routes are down in the same second. So a
  pair's joint seconds never exceed either route's own.
- **The workers.** Each trial is handed out once, and the worker that gets it adds its seconds to the
  totals once. The order in which they do that changes no count of seconds.
- **Blame.** Each joint second is charged to one faded link from each route. They're the two whose
  hot spots are nearest each other. A tie goes to the two with the most rain in that second, and then
  by the study's order of links.
- **How it's written.** Swapping a radio link's `from` and `to` gives the trials the same link. The
  order of a route's links changes no second's blame, assuming that no distance or rain is a NaN.
- **The ranking.** Every link and pair is listed with its own seconds, worst first. A pair's areas are
  worst first too, and add up to its joint seconds.
- **Yearly figures.** The gauge counts exactly the seconds with rain on it above the rate. Trials are
  added up with no rounding. Every pair gets figures if there's a rate and at least 30 wet cells, and
  otherwise none does. A pair's joint minutes lie between Low and High.
- **Verdicts.** Each pair is judged on its own promise. That's `kept` exactly when High is at most the
  minutes that it allows, and `broken` exactly when Low is above them.

That doesn't prove a verdict right. Turning outage seconds into minutes a year, Low and High is only
tested, and so is working out the minutes that a promise allows.

Every run checks that no pair's joint minutes exceed either route's own, and stops if they do.

These are only tested:

- That the totals hold every trial once, so that a seed gives the same report for any number of
  workers. The proofs cover each worker's steps, but can't follow the totals from one thread to
  another. Every run also checks that it counted as many trials as you asked for, and stops if not.
- Reading the study's file, accepting a good one, and refusing mistakes other than those above.
- The physics and the geometry: a worked-out circle's exact center and size, that cells keep to your
  storm parameters, their tracks and their rain, a link's length and loss per kilometer, and the two
  shortcuts.
- That on the same circle, what two meshes share has the same figures in their finished reports.
- That adding a fiber link, or a site with no radio link, changes no count in the finished report.
- That listing a route from its other end, or swapping a link's ends, changes nothing in the
  finished report.
- The count of wet cells, the storms a year and the availability.
- That a cell counts for as much in the minutes a year at any speed.
- That the rate and the promises change no count in the finished report.
- Where an outage happened: the hot spots, the square between them and its nearest site. That
  includes two links between the same sites having the same hot spot.
- The rest of the report: the links listed for an area, shared links, most ties, and the printing.

The main tests are these:

- Whether a link is past its margin is compared with a plain version that has no shortcuts, on cells
  of every size and speed. The shortcuts are also tried directly, and hot spots are compared with the
  rain at a thousand places on the link.
- The whole JSON report is compared with a second-by-second model, on small made-up studies. The
  counts are also compared for 5,000 cells, and for cells that take hours. Both use the program's own
  cells and hot spots, which have separate tests, but the model works out its own circle.
- Small made-up studies are written down twice, with each link and route either way around, and the
  two reports are compared.
- The yearly figures are compared with the formulas in plain floats, on small made-up studies. Ties
  between a range and a promise have their own tests.
- A seed's results are the same for different numbers of workers, to the last digit of every yearly
  figure, in simulated orders and on real threads. On Linux, a script checks that the workers really
  do run at once, on large studies too.

The P.838-3 coefficients haven't been compared with a published copy, nor the model with real rain.
