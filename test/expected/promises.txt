150 cells, 81,904 trial seconds, seed 1

Outage seconds by pair, worst first
Pair      Joint  Of trials  Cells  Primary  Backup  Overlap
Surgery   5,121      6.25%     28   10,038   9,957   51.43%
Pharmacy  5,121      6.25%     28   10,038   9,957   51.43%
School    1,224      1.49%     14    4,191   3,512   34.85%
Library   1,224      1.49%     14    3,512   4,191   34.85%

Outage minutes a year, from 50 wet cells at 42 mm/h
Pair      Primary  Backup  Joint    Low   High  Storms a year  Availability  Promise  Verdict
Surgery     45.95   45.85  23.36  18.08  31.80           7.73      99.9955%  99.999%  broken
Pharmacy    45.95   45.85  23.36  18.08  31.80           7.73      99.9955%   99.99%  kept
School      19.52   15.80   5.41   2.69  11.28           4.08      99.9989%  99.999%  unsure
Library     15.80   19.52   5.41   2.69  11.28           4.08      99.9989%        -  -

Shared areas behind the joint outages, in 10 km squares
Pair      Joint    Share  Center (km)  Nearest site  Links most to blame
Surgery   5,121  100.00%  0.00, 0.00   Clinic        clinic-east + clinic-west
Pharmacy  5,121  100.00%  0.00, 0.00   Clinic        clinic-east + clinic-west
School    1,224  100.00%  0.00, 0.00   Clinic        school-east + school-west
Library   1,224  100.00%  0.00, 0.00   Clinic        school-west + school-east

Outage seconds by link, worst first
Link         Outage  Of trials  Minutes a year
clinic-east  10,038     12.26%           45.95
clinic-west   9,957     12.16%           45.85
school-east   4,191      5.12%           19.52
school-west   3,512      4.29%           15.80
hubs              0      0.00%            0.00
