200 cells, 138,522 trial seconds, seed 1

Outage seconds by pair, worst first
Pair     Joint  Of trials  Cells  Primary  Backup  Overlap
Surgery  4,760      3.44%     27    8,794   9,782   54.13%
Depot    4,022      2.90%     28   10,248   5,914   68.01%
School   1,140      0.82%     10    3,421   3,259   34.98%

Outage minutes a year, from 49 wet cells at 42 mm/h
Pair     Primary  Backup  Joint    Low   High  Storms a year  Availability  Promise  Verdict
Surgery    43.85   49.16  24.38  18.96  33.02           8.02      99.9953%  99.999%  broken
Depot      50.67   29.54  20.65  13.69  30.83           8.19      99.9960%   99.99%  kept
School     17.16   16.54   5.95   2.75  12.36           3.05      99.9988%  99.999%  unsure

Shared areas behind the joint outages, in 10 km squares
Pair     Joint    Share  Center (km)  Nearest site  Links most to blame
Surgery  4,760  100.00%  0.00, 0.00   Clinic        clinic-east + clinic-west
Depot    4,022  100.00%  0.00, 0.00   Clinic        depot-east + depot-school
School   1,140  100.00%  0.00, 0.00   Clinic        school-east + school-west

Outage seconds by link, worst first
Link          Outage  Of trials  Minutes a year
depot-east    10,248      7.40%           50.67
clinic-west    9,782      7.06%           49.16
clinic-east    8,794      6.35%           43.85
depot-school   5,914      4.27%           29.54
school-east    3,421      2.47%           17.16
school-west    3,259      2.35%           16.54
hubs               0      0.00%            0.00
school-duct        0      0.00%            0.00
