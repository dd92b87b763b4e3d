6,000 cells, 1,752,262 trial seconds, seed 1

Outage seconds by pair, worst first
Pair      Joint  Of trials  Cells    Primary     Backup  Overlap
Shed  1,538,709     87.81%  5,617  1,580,546  1,538,709  100.00%

Outage minutes a year, from 34 wet cells at 99.99 mm/h
Pair     Primary      Backup       Joint         Low        High  Storms a year  Availability  Promise  Verdict
Shed  525,600.00  525,600.00  525,600.00  525,600.00  525,600.00     268,390.47       0.0000%       0%  kept

Shared areas behind the joint outages, in 10 km squares
Pair      Joint    Share  Center (km)  Nearest site  Links most to blame
Shed  1,538,709  100.00%  0.00, 0.00   North         weak + frail

Outage seconds by link, worst first
Link      Outage  Of trials  Minutes a year
weak   1,580,546     90.20%      525,600.00
frail  1,538,709     87.81%      525,600.00
fair     167,943      9.58%      133,743.70
