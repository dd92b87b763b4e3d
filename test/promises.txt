150 cells, 81,904 trial seconds, seed 1

Outage seconds by pair, worst first
Pair      Joint  Of trials  Cells  Primary  Backup  Overlap
Surgery   5,121      6.25%     28   10,038   9,957   51.43%
Pharmacy  5,121      6.25%     28   10,038   9,957   51.43%
School    1,224      1.49%     14    4,191   3,512   34.85%
Library   1,224      1.49%     14    3,512   4,191   34.85%

Outage minutes a year, from 50 wet cells at 42 mm/h
Pair      Primary  Backup  Joint    Low   High  Storms a year  Availability  Promise  Verdict
Surgery     46.18   46.75  24.57  19.34  32.94           7.73      99.9953%  99.999%  broken
Pharmacy    46.18   46.75  24.57  19.34  32.94           7.73      99.9953%   99.99%  kept
School      20.11   17.08   6.12   3.09  12.30           4.08      99.9988%  99.999%  unsure
Library     17.08   20.11   6.12   3.09  12.30           4.08      99.9988%        -  -

Shared areas behind the joint outages, in 10 km squares
Pair      Joint    Share  Center (km)  Nearest site  Links most to blame
Surgery   5,121  100.00%  0.00, 0.00   Clinic        clinic-east + clinic-west
Pharmacy  5,121  100.00%  0.00, 0.00   Clinic        clinic-east + clinic-west
School    1,224  100.00%  0.00, 0.00   Clinic        school-east + school-west
Library   1,224  100.00%  0.00, 0.00   Clinic        school-west + school-east

Outage seconds by link, worst first
Link         Outage  Of trials  Minutes a year
clinic-east  10,038     12.26%           46.18
clinic-west   9,957     12.16%           46.75
school-east   4,191      5.12%           20.11
school-west   3,512      4.29%           17.08
hubs              0      0.00%            0.00
