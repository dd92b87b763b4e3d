300 cells, 753,687 trial seconds, seed 54

Outage seconds by pair, worst first
Pair       Joint  Of trials  Cells  Primary  Backup  Overlap
Surgery   25,073      3.33%     56   48,464  86,754   51.74%
Pharmacy  25,073      3.33%     56   48,464  86,754   51.74%
School       865      0.11%      9   13,362   6,124   14.12%
Library      865      0.11%      9    6,124  13,362   14.12%

Outage minutes a year, from 84 wet cells at 42 mm/h
Pair      Primary  Backup  Joint    Low   High  Storms a year  Availability   Promise  Verdict
Surgery     49.35   62.48  25.77  21.96  31.45           3.09      99.9950%   99.999%  broken
Pharmacy    49.35   62.48  25.77  21.96  31.45           3.09      99.9950%    99.99%  kept
School      13.35    8.11   2.24   0.58   5.77           0.54      99.9995%  99.9993%  unsure
Library      8.11   13.35   2.24   0.58   5.77           0.54      99.9995%         -  -

Shared areas behind the joint outages, in 10 km squares
Pair       Joint    Share  Center (km)  Nearest site  Links most to blame
Surgery   25,073  100.00%  0.00, 0.00   Clinic        clinic-east + clinic-west
Pharmacy  25,073  100.00%  0.00, 0.00   Clinic        clinic-east + clinic-west
School       865  100.00%  0.00, 0.00   Clinic        school-east + school-west
Library      865  100.00%  0.00, 0.00   Clinic        school-west + school-east

Outage seconds by link, worst first
Link         Outage  Of trials  Minutes a year
clinic-west  86,754     11.51%           62.48
clinic-east  48,464      6.43%           49.35
school-east  13,362      1.77%           13.35
school-west   6,124      0.81%            8.11
hubs              0      0.00%            0.00
