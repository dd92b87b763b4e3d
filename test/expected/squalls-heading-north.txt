8 cells, 1,931 trial seconds, seed 4

Outage seconds by pair, worst first
Pair     Joint  Of trials  Cells  Primary  Backup  Overlap
Surgery    149      7.72%      2      221     440   67.42%

Shared areas behind the joint outages, in 1 km squares
Pair     Joint   Share  Center (km)  Nearest site  Links most to blame
Surgery     66  44.30%  0.00, 0.00   Clinic        to-east + to-west
Surgery     83  55.70%  3 others

Outage seconds by link, worst first
Link     Outage  Of trials
to-west     440     22.79%
to-east     221     11.44%
hubs          0      0.00%
