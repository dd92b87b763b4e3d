200 cells, 138,522 trial seconds, seed 1

Outage seconds by pair, worst first
Pair     Joint  Of trials  Cells  Primary  Backup  Overlap
Surgery  4,760      3.44%     27    8,794   9,782   54.13%
School   1,140      0.82%     10    3,421   3,259   34.98%

Outage minutes a year, from 49 wet cells at 42 mm/h
Pair     Primary  Backup  Joint    Low   High  Storms a year  Availability  Promise  Verdict
Surgery    44.00   49.15  23.49  18.04  32.15           8.02      99.9955%  99.999%  broken
School     16.57   15.12   5.20   2.34  11.27           3.05      99.9990%  99.999%  unsure

Shared areas behind the joint outages, in 10 km squares
Pair     Joint    Share  Center (km)  Nearest site  Links most to blame
Surgery  4,760  100.00%  0.00, 0.00   Clinic        clinic-east + clinic-west
School   1,140  100.00%  0.00, 0.00   Clinic        school-east + school-west

Outage seconds by link, worst first
Link         Outage  Of trials  Minutes a year
clinic-west   9,782      7.06%           49.15
clinic-east   8,794      6.35%           44.00
school-east   3,421      2.47%           16.57
school-west   3,259      2.35%           15.12
hubs              0      0.00%            0.00
