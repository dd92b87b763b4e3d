10 cells, 2,465 trial seconds, seed 3

Outage seconds by pair, worst first
Pair  Joint  Of trials  Cells  Primary  Backup  Overlap
Mill    579     23.49%      6      974     579  100.00%

Shared areas behind the joint outages, in 1 km squares
Pair  Joint   Share  Center (km)  Nearest site  Links most to blame
Mill    209  36.10%  3.00, 0.00   D             cd80 + cd38
Mill    165  28.50%  1.00, 0.00   B             ab80 + ab38
Mill    110  19.00%  0.00, 0.00   A             ab80 + ab38
Mill     95  16.41%  2.00, 0.00   C             cd80 + cd38

Outage seconds by link, worst first
Link  Outage  Of trials
bc80     723     29.33%
cd80     694     28.15%
ab80     584     23.69%
cd38     419     17.00%
bc38     344     13.96%
ab38     334     13.55%
