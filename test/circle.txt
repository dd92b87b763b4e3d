200 cells, 138,522 trial seconds, seed 1

Outage seconds by pair, worst first
Pair     Joint  Of trials  Cells  Primary  Backup  Overlap
Surgery  4,760      3.44%     27    8,794   9,782   54.13%
School   1,140      0.82%     10    3,421   3,259   34.98%

Outage minutes a year, from 49 wet cells at 42 mm/h
Pair     Primary  Backup  Joint    Low   High  Storms a year  Availability  Promise  Verdict
Surgery    43.85   49.16  24.38  18.96  33.02           8.02      99.9953%  99.999%  broken
School     17.16   16.54   5.95   2.75  12.36           3.05      99.9988%  99.999%  unsure

Shared areas behind the joint outages, in 10 km squares
Pair     Joint    Share  Center (km)  Nearest site  Links most to blame
Surgery  4,760  100.00%  0.00, 0.00   Clinic        clinic-east + clinic-west
School   1,140  100.00%  0.00, 0.00   Clinic        school-east + school-west

Outage seconds by link, worst first
Link         Outage  Of trials  Minutes a year
clinic-west   9,782      7.06%           49.16
clinic-east   8,794      6.35%           43.85
school-east   3,421      2.47%           17.16
school-west   3,259      2.35%           16.54
hubs              0      0.00%            0.00
