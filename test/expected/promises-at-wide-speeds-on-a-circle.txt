400 cells, 306,670 trial seconds, seed 2

Outage seconds by pair, worst first
Pair      Joint  Of trials  Cells  Primary  Backup  Overlap
Surgery   4,494      1.47%     47   11,123  10,047   44.73%
Pharmacy  4,494      1.47%     47   11,123  10,047   44.73%
School      908      0.30%     10    2,163   1,955   46.45%
Library     908      0.30%     10    1,955   2,163   46.45%

Outage minutes a year, from 88 wet cells at 42 mm/h
Pair      Primary  Backup  Joint    Low   High  Storms a year  Availability   Promise  Verdict
Surgery     48.08   60.20  26.32  21.73  32.71          14.36      99.9949%   99.999%  broken
Pharmacy    48.08   60.20  26.32  21.73  32.71          14.36      99.9949%    99.99%  kept
School      10.52   12.36   4.03   1.51   8.35           3.38      99.9992%  99.9993%  unsure
Library     12.36   10.52   4.03   1.51   8.35           3.38      99.9992%         -  -

Shared areas behind the joint outages, in 10 km squares
Pair      Joint    Share  Center (km)  Nearest site  Links most to blame
Surgery   4,494  100.00%  0.00, 0.00   Clinic        clinic-east + clinic-west
Pharmacy  4,494  100.00%  0.00, 0.00   Clinic        clinic-east + clinic-west
School      908  100.00%  0.00, 0.00   Clinic        school-east + school-west
Library     908  100.00%  0.00, 0.00   Clinic        school-west + school-east

Outage seconds by link, worst first
Link         Outage  Of trials  Minutes a year
clinic-east  11,123      3.63%           48.08
clinic-west  10,047      3.28%           60.20
school-east   2,163      0.71%           10.52
school-west   1,955      0.64%           12.36
hubs              0      0.00%            0.00
