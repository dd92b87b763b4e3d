75 cells, 39,579 trial seconds, seed 3

Outage seconds by pair, worst first
Pair     Joint  Of trials  Cells  Primary  Backup  Overlap
Surgery  2,178      5.50%     14    4,405   5,828   49.44%

No yearly figures: 29 wet cells at 42 mm/h, and 30 are needed

Shared areas behind the joint outages, in 10 km squares
Pair     Joint    Share  Center (km)  Nearest site  Links most to blame
Surgery  2,178  100.00%  0.00, 0.00   Clinic        clinic-east + clinic-west

Outage seconds by link, worst first
Link         Outage  Of trials
clinic-west   5,828     14.72%
clinic-east   4,405     11.13%
hubs              0      0.00%
