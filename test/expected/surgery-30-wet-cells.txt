76 cells, 40,288 trial seconds, seed 3

Outage seconds by pair, worst first
Pair     Joint  Of trials  Cells  Primary  Backup  Overlap
Surgery  2,343      5.82%     15    4,607   6,140   50.86%

Outage minutes a year, from 30 wet cells at 42 mm/h
Pair     Primary  Backup  Joint    Low   High  Storms a year  Availability  Promise  Verdict
Surgery    46.02   64.40  24.21  17.76  35.93           8.93      99.9953%  99.999%  broken

Shared areas behind the joint outages, in 10 km squares
Pair     Joint    Share  Center (km)  Nearest site  Links most to blame
Surgery  2,343  100.00%  0.00, 0.00   Clinic        clinic-east + clinic-west

Outage seconds by link, worst first
Link         Outage  Of trials  Minutes a year
clinic-west   6,140     15.24%           64.40
clinic-east   4,607     11.44%           46.02
hubs              0      0.00%            0.00
