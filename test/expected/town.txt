8 cells, 134 trial seconds, seed 1

Outage seconds by pair, worst first
Pair    Joint  Of trials  Cells  Primary  Backup  Overlap
shared     31     23.13%      5       32      50   96.88%
square     21     15.67%      5       32      40   65.63%
safe        0      0.00%      0       21       0        -

Pairs whose routes aren't diverse
Pair    Links on both routes
shared  wn

Shared areas behind the joint outages, in 0.5 km squares
Pair    Joint   Share  Center (km)  Nearest site  Links most to blame
shared     12  38.71%  0.00, 0.50   North         wn + wn
shared     10  32.26%  0.50, 0.00   East          ne + se
shared      9  29.03%  1 other
square     12  57.14%  0.50, 0.00   East          ne + se
square      9  42.86%  0.00, 0.00   North         wn + se

Outage seconds by link, worst first
Link  Outage  Of trials
se        40     29.85%
wn        21     15.67%
ne        21     15.67%
ws         0      0.00%
ns         0      0.00%
