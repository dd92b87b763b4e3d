20 cells, 4,616 trial seconds, seed 4

Outage seconds by pair, worst first
Pair     Joint  Of trials  Cells  Primary  Backup  Overlap
Surgery    267      5.78%      5      634     627   42.58%

Shared areas behind the joint outages, in 1 km squares
Pair     Joint   Share  Center (km)  Nearest site  Links most to blame
Surgery    186  69.66%  0.00, 0.00   Clinic        to-east + to-west
Surgery     32  11.99%  1.00, 0.00   Clinic        to-east + to-west
Surgery     27  10.11%  0.00, 1.00   Clinic        to-east + to-west
Surgery     22   8.24%  1 other

Outage seconds by link, worst first
Link     Outage  Of trials
to-east     634     13.73%
to-west     627     13.58%
hubs          0      0.00%
