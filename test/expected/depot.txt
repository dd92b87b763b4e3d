150 cells, 75,279 trial seconds, seed 2

Outage seconds by pair, worst first
Pair    Joint  Of trials  Cells  Primary  Backup  Overlap
Kiosk   8,345     11.09%     47    8,345   8,345  100.00%
Depot       0      0.00%      0        0       0        -
Stores      0      0.00%      0        0       0        -
Vault       0      0.00%      0        0       0        -

Outage minutes a year, from 57 wet cells at 37.5 mm/h
Pair    Primary  Backup  Joint    Low   High  Storms a year  Availability   Promise  Verdict
Kiosk     44.77   44.77  44.77  37.43  54.88          14.70      99.9914%   99.995%  broken
Depot      0.00    0.00   0.00   0.00   2.77           0.00     100.0000%  99.9999%  unsure
Stores     0.00    0.00   0.00   0.00   2.77           0.00     100.0000%   99.999%  kept
Vault      0.00    0.00   0.00   0.00   0.00           0.00     100.0000%      100%  kept

Pairs whose routes aren't diverse
Pair   Links on both routes
Kiosk  clinic-east

Shared areas behind the joint outages, in 10 km squares
Pair   Joint    Share  Center (km)  Nearest site  Links most to blame
Kiosk  8,345  100.00%  0.00, 0.00   Clinic        clinic-east + clinic-east

Outage seconds by link, worst first
Link         Outage  Of trials  Minutes a year
clinic-west  10,983     14.59%           59.70
clinic-east   8,345     11.09%           44.77
hubs              0      0.00%            0.00
depot-east        0      0.00%            0.00
depot-west        0      0.00%            0.00
depot-duct        0      0.00%            0.00
