# Diverse Route Storm Trials

`storm-trials` shows how often heavy rain takes out both of a customer's diverse routes at once.
Parallel workers drive synthetic rain cells across your mesh, second by second. The report ranks the
pairs of routes by their joint outage seconds, and shows the shared areas behind them.

    stet build -o tmp/storm-trials
    tmp/storm-trials examples/harbor.json
    tmp/storm-trials examples/harbor.json --cells 5000 --seed 7 --workers 2 --json

The first run takes about two seconds, and prints these among its tables:

    2,000 cells, 3,392,309 trial seconds, seed 1

    Outage seconds by pair, worst first
    Pair       Joint  Of trials  Cells  Primary   Backup  Overlap
    Bank      59,783      1.76%    199  129,307  105,514   56.66%
    Campus    21,822      0.64%     95   90,491   95,447   24.12%
    Port      19,051      0.56%     85   71,606   52,312   36.42%
    Hospital       0      0.00%      0        0  141,709        -

    Shared areas behind the joint outages, in 1 km squares
    Pair     Joint   Share  Center (km)  Nearest site  Links most to blame
    Bank    19,409  32.47%  2.00, 4.00   Bank          bank-hub + bank-silo

*Cells* is how many of the cells caused a joint outage. *Overlap* is the share of the better route's
outage in which the other was down too, so 100% means that the worse route never helped. *Of trials*
is a share of the time that a cell was over the city, and isn't a yearly availability.

`--help` lists the options. The exit code is 1 for a mistake in the study, 2 for a wrong option or a
file that can't be read, and 3 if the report couldn't be written. On four cores, 2,000 cells over a
mesh of 1,000 radio links take about a minute.

## The study file
It's JSON, as in [examples/harbor.json](examples/harbor.json).

| Field | Holds |
|-|-|
| `sites` | Each has a `name`, and `x_km` and `y_km`, east and north of any origin |
| `links` | Each has a `name`, the sites `from` and `to`, and a `kind` of `radio` or `fiber`. A radio link has `ghz`, `margin_db` and a `polarization` of `horizontal` (the default) or `vertical` |
| `pairs` | Each has a `name`, and a `primary` and a `backup` route, which list their links in order |
| `storms` | `radius_km`, `core_mm_per_h`, `speed_km_per_h` and `heading_degrees` each have a `min` and a `max`, between which a cell draws evenly. A heading of 90 goes east, and by default cells go any way. `roughness` is 0 to 1, or 0.5 by default |
| `area_km` | The side of a shared area's square, 1 by default |

A pair's two routes must run between the same two different sites, or the study is refused. Either
may be listed from either end. If a customer is served from two hubs, put a fiber link between the
hubs and add it to one route, as in [test/clinic.json](test/clinic.json).

## The model
In each trial one cell crosses, in a straight line, the circle around the radio sites. Those are the
sites at an end of any radio link, even one that's on no route. If there's no radio link, the circle
is around all the sites.

A cell's rain is a dome that falls from the core rate to nothing at its edge, and Perlin noise moves
that up or down by at most the fraction `roughness`. A radio link's fade is the ITU-R P.838-3 loss
added up along its path.

If a study has a radio link, a seed gives the same cells for the same radio sites and storms, whatever
else differs. So to try fiber in place of a radio link on the same cells, leave the radio link in the
study and take it off the route.

## How sure it is
These are proved, for any run that finishes. No proof rules out a crash.

- **The study.** Each link has the ends, radio and margin that you gave it, and each route has the
  links that you named. In a study that's accepted, each pair's routes join the same two different
  sites. The trials get the `storms` and `area_km` that were read from the file.
- **The cells.** A cell's size, core rate, speed and heading come from the storm parameters, the seed
  and the trial's number, and it has your roughness. No radio link has an end outside the circle that
  the cells are aimed at. If there's a radio link, adding a fiber link or a site with no radio link
  doesn't move that circle.
- **Fades.** A link is faded exactly when its loss is past its margin. This assumes that two shortcuts
  are safe, which skip the link where it's dry and when the rain is plainly too light.
- **Outages.** Each second of a trial is counted once. A route is down exactly when one of its links
  is faded, and a joint outage is counted exactly when both routes are down in the same second. So a
  pair's joint seconds never exceed either route's own.
- **The workers.** Each trial is handed out once, and the worker that gets it adds its seconds to the
  totals once. The order in which they do that changes no count of seconds.
- **Blame.** Each joint second is charged to one faded link from each route. They're the two whose
  hot spots, where the rain on them is hardest, are nearest each other.
- **The ranking.** Every link and pair is listed with its own seconds, worst first. A pair's areas are
  worst first too, and add up to its joint seconds.

These are only tested:

- That the totals hold every trial once, so that a seed gives the same report for any number of
  workers. The proofs cover each worker's steps, but can't follow the totals from one thread to
  another. Every run also checks that it counted as many trials as you asked for, and stops if not.
- Reading the study's file, accepting a good one, and refusing one for any mistake but routes that
  don't meet.
- The physics and the geometry: the circle's exact center and size, that cells keep to your storm
  parameters, their tracks and their rain, a link's length and loss per kilometer, and the two
  shortcuts.
- That adding a fiber link, or a site with no radio link, changes no count in the finished report.
- Where an outage happened: the hot spots, the square between them and its nearest site.
- The rest of the report: the links listed for an area, shared links, most ties, and the printing.

The main tests are these:

- Whether a link is past its margin is compared with a plain version that has no shortcuts, on cells
  of every size and speed. The shortcuts are also tried directly, and hot spots are compared with the
  rain at a thousand places on the link.
- The whole JSON report is compared with a second-by-second model, on small made-up studies. The
  counts are also compared for 5,000 cells, and for cells that take hours. Both use the program's own
  cells and hot spots, which have separate tests, but the model works out its own circle.
- A seed's results are the same for different numbers of workers, in simulated orders and on real
  threads. On Linux, a script checks that the workers really do run at once, on large studies too.

The P.838-3 coefficients haven't been compared with a published copy, nor the model with real rain.
