100 cells, 21,014 trial seconds, seed 5

Outage seconds by link, worst first
Link     Outage  Of trials  Minutes a year
to-west   3,631     17.28%           62.94
to-east   2,583     12.29%           45.00
hubs          0      0.00%            0.00
