12 cells, 6,349 trial seconds, seed 1

Outage seconds by pair, worst first
Pair     Joint  Of trials  Cells  Primary  Backup  Overlap
Surgery    519      8.17%      4    1,190   1,108   46.84%

Shared areas behind the joint outages, in 1 km squares
Pair     Joint   Share  Center (km)  Nearest site  Links most to blame
Surgery    459  88.44%  0.00, 0.00   Clinic        to-east + to-west
Surgery     34   6.55%  -1.00, 1.00  West          to-east + to-west
Surgery     26   5.01%  0.00, 1.00   Clinic        to-east + to-west

Outage seconds by link, worst first
Link     Outage  Of trials
to-east   1,190     18.74%
to-west   1,108     17.45%
hubs          0      0.00%
