# Diverse Route Storm Trials

`storm-trials` shows how often heavy rain takes out both of a customer's diverse routes at once.
Parallel workers drive synthetic rain cells across your mesh, second by second. The report ranks the
pairs of routes by their joint outage seconds, and shows the shared areas behind them.

    stet build -o tmp/storm-trials
    tmp/storm-trials examples/harbor.json
    tmp/storm-trials examples/harbor.json --cells 5000 --seed 7 --workers 2 --json

The first run takes about two seconds, and prints these among its tables:

    2,000 cells, 3,392,309 trial seconds, seed 1

    Outage seconds by pair, worst first
    Pair       Joint  Of trials  Cells  Primary   Backup  Overlap
    Bank      59,783      1.76%    199  129,307  105,514   56.66%
    Campus    21,822      0.64%     95   90,491   95,447   24.12%
    Port      19,051      0.56%     85   71,606   52,312   36.42%
    Hospital       0      0.00%      0        0  141,709        -

    Shared areas behind the joint outages, in 1 km squares
    Pair     Joint   Share  Center (km)  Nearest site  Links most to blame
    Bank    19,409  32.47%  2.00, 4.00   Bank          bank-hub + bank-silo

*Cells* is how many of the cells caused a joint outage. *Overlap* is the share of the better route's
outage in which the other was down too, so 100% means that the worse route never helped. *Of trials*
is a share of the time that a cell was over the city, and isn't a yearly availability.

`--help` lists the options. The exit code is 1 for a mistake in the study, 2 for a wrong option or a
file that can't be read, and 3 if the report couldn't be written. On four cores, 2,000 cells over a
mesh of 1,000 radio links take about a minute.

## The study file
It's JSON, as in [examples/harbor.json](examples/harbor.json).

| Field | Holds |
|-|-|
| `sites` | Each has a `name`, and `x_km` and `y_km`, east and north of any origin |
| `links` | Each has a `name`, the sites `from` and `to`, and a `kind` of `radio` or `fiber`. A radio link has `ghz`, `margin_db` and a `polarization` of `horizontal` (the default) or `vertical` |
| `pairs` | Each has a `name`, and a `primary` and a `backup` route, which list their links in order |
| `storms` | `radius_km`, `core_mm_per_h`, `speed_km_per_h` and `heading_degrees` each have a `min` and a `max`, between which a cell draws evenly. A heading of 90 goes east, and by default cells go any way. `roughness` is 0 to 1, or 0.5 by default |
| `area_km` | The side of a shared area's square, 1 by default |

## The model
In each trial one cell crosses, in a straight line, a circle that holds every site. Its rain is a dome
that falls from the core rate to nothing at its edge, and Perlin noise moves that up or down by at
most the fraction `roughness`. A radio link's fade is the ITU-R P.838-3 loss added up along its path.

## How sure it is
The proofs follow a run in stages. Each says what holds if its stage finishes, and none rules out a
crash.

| Stage | Proved | Where the proof stops |
|-|-|-|
| The study | If it's accepted, each link has the ends, radio and margin that its entry gives, and each route has the links that it names | Reading the JSON, and which studies are refused |
| The cells | A cell's radius, core rate, speed, heading and noise seed are drawn from the random stream of the whole seed and the trial's number | Where it starts, how long it lasts, how hard it rains inside, and that the draws are even and within their spreads |
| Fades | A link is faded in a second exactly when its loss, added up over its whole length, is past its margin | This assumes that two shortcuts are safe: there's no loss outside the stretch under the cell, and no more than a quick ceiling inside it. The link's length, its P.838-3 coefficients and its hot spot aren't proved |
| A trial | Each second is counted once. A route is down exactly when one of its links is faded, and a joint outage is counted exactly when both routes are down in the same second | |
| The workers | As many are started as were asked for. Each trial's number is handed out once, and the worker that gets it records that trial's own cell, once. The shared tally's seconds for each link, route and pair are the sum of what was recorded, in any order | The prover can't follow the tally from one thread to another. So these parts are proved, but not the sentence that they add up to: that the totals are those of every trial, once each, for any number of workers |
| The tally | A pair's joint seconds never exceed either route's own, and no link is down for longer than the trials lasted. Each joint second is charged to one cause: the faded link from each route whose hot spots are nearest each other | Which square holds the point midway between them |
| The findings | Every link and pair is listed with its own seconds under its own name, worst first. A pair's areas add up to its joint seconds, and each has what was charged to its square. Areas go worst first, then west to east, then south to north | The causes listed in an area, its center and nearest site, the shared links, the order of other ties, and printing as text or JSON |

Every run checks that it entered as many trials as were asked for, and stops if it didn't.

All that's in the last column is only tested:
- Whether a link is past its margin is compared with a plain version that has no shortcuts, on cells
  of every size and speed. The shortcuts are also tried directly, and hot spots are compared with the
  rain at a thousand places on the link.
- The whole JSON report is compared with a second-by-second model, on small made-up studies. The
  counts are also compared for 5,000 cells, and for cells that take hours. Both use the program's own
  cells and hot spots, which have separate tests.
- A seed's results are the same for different numbers of workers, in simulated orders and on real
  threads. On Linux, a script checks that the workers really do run at once.

The P.838-3 coefficients haven't been compared with a published copy, nor the model with real rain.
