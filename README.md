# Diverse Route Storm Trials

`storm-trials` shows how often heavy rain takes out both of a customer's diverse routes at once.
Parallel workers drive synthetic rain cells across your mesh, second by second. The report ranks the
pairs of routes by their joint outage seconds, and shows the shared areas behind them.

    stet build -o tmp/storm-trials
    tmp/storm-trials examples/harbor.json
    tmp/storm-trials examples/harbor.json --cells 5000 --seed 7 --workers 2 --json

The first run takes about a second, and prints these among its tables:

    2,000 cells, 3,392,309 trial seconds, seed 1

    Outage seconds by pair, worst first
    Pair       Joint  Of trials  Cells  Primary   Backup  Overlap
    Bank      59,783      1.76%    199  129,307  105,514   56.66%
    Campus    21,822      0.64%     95   90,491   95,447   24.12%
    Port      19,051      0.56%     85   71,606   52,312   36.42%
    Hospital       0      0.00%      0        0  141,709        -

    Shared areas behind the joint outages, in 1 km squares
    Pair     Joint   Share  Center (km)  Nearest site  Links most to blame
    Bank    19,384  32.42%  2.00, 4.00   Bank          bank-hub + bank-silo

*Cells* is how many of the cells caused a joint outage. *Overlap* is the share of the better route's
outage in which the other was down too, so 100% means that the worse route never helped. *Of trials*
is a share of the time that a cell was over the city, and isn't a yearly availability.

`--help` lists the options. The exit code is 1 for a mistake in the study, 2 for a wrong option or a
file that can't be read, and 3 if the report couldn't be written. On four cores, 2,000 cells over a
mesh of 1,000 radio links take about 30 seconds.

## The study file
It's JSON, as in [examples/harbor.json](examples/harbor.json).

| Field | Holds |
|-|-|
| `sites` | Each has a `name`, and `x_km` and `y_km`, east and north of any origin |
| `links` | Each has a `name`, the sites `from` and `to`, and a `kind` of `radio` or `fiber`. A radio link has `ghz`, `margin_db` and a `polarization` of `horizontal` (the default) or `vertical` |
| `pairs` | Each has a `name`, and a `primary` and a `backup` route, which list their links in order |
| `storms` | `radius_km`, `core_mm_per_h`, `speed_km_per_h` and `heading_degrees` each have a `min` and a `max`, between which a cell draws evenly. A heading of 90 goes east, and by default cells go any way. `roughness` is 0 to 1, or 0.5 by default |
| `area_km` | The side of a shared area's square, 1 by default |

## The model
In each trial one cell crosses, in a straight line, a circle that holds every site. Its rain is a dome
that falls from the core rate to nothing at its edge, and Perlin noise moves that up or down by at
most the fraction `roughness`. A radio link's fade is the ITU-R P.838-3 loss added up along its path.

## How sure it is
Proved:
- In the tally, a pair's joint seconds never exceed either route's own, and no link is down for
  longer than the trials lasted.
- Given which links are past their margins, a route's outage grows exactly when one of its links is,
  and the joint outage exactly when both routes are down in the same second.
- Each trial is handed out once, and the worker that gets it runs it once. A trial's seconds are
  split into runs with no gap or overlap, and recording a run adds just its seconds.
- The seconds that the tally charges to a pair's areas add up to its joint seconds. The two links that
  are picked as a second's cause are faded, and are one from each route.
- Ranking keeps every pair, and puts those with more joint seconds first.

Only tested:
- The cells, and whether a link is past its margin, which is compared with a plain version. The
  P.838-3 coefficients haven't been compared with a published copy, nor the model with real rain.
- That the proved steps are joined up rightly, against a plain second-by-second count.
- That a seed's results are the same for any number of workers, in simulated orders and on real
  threads.
- Reading the study, counting cells, which area a second is charged to, and printing the report.
