== short relief ==
load case   load  tilt  peak    at  width  approach  touching    clear    along
              kN  mrad   MPa    mm     mm        µm   patches  patches  patches
rated wind    80  0.01  3443  40.0   1.15      33.6    201958    60186     8192  edge peak, unsettled
rated wind didn't settle: 1433, 1430, 1432, 1432, 1432, 1809, 2476, 3443 MPa.

Worst case, rated wind:
+----------------------------------------------------------------------------+
|  ::::.........                                           ...........:::::  |
|:--------------------------------------------------------------------------:|
|+-==========-------------------------------------------------=============-*|
|%==========================================================================@|
|%==========================================================================@|
|%==========================================================================@|
|+-==========-------------------------------------------------=============-*|
|:--------------------------------------------------------------------------:|
|  ::::.........                                           ...........:::::  |
+----------------------------------------------------------------------------+
80 mm long, 1.31 mm across. Blank is clear, and .:-=+*#%@ rises to 3443 MPa.

== logarithmic ==
load case   load  tilt  peak   at  width  approach  touching    clear    along
              kN  mrad   MPa   mm     mm        µm   patches  patches  patches
rated wind    80  0.01  1442  0.9   1.15      41.9      3028     1068      128

Worst case, rated wind:
+----------------------------------------------------------------------------+
|            ..::---===========+++++++++++++++++===========---::..           |
|    .==++*****#############%%%%%%%%%%%%%%%%%%%%%%%#############*****+==:    |
|   -+**####%%%%%%%%%%%%@@@@@@@@@@@@@@@@@@@@@@@@@@@@@@@%%%%%%%%%%%####**+-.  |
|  -+*###%%%%%@@@@@@@@@@@@@@@@@@@@@@@@@@@@@@@@@@@@@@@@@@@@@@@@@@%%%%%%##*+=  |
|  =+*###%%%%%@@@@@@@@@@@@@@@@@@@@@@@@@@@@@@@@@@@@@@@@@@@@@@@@@@%%%%%%##*+=  |
|  -+*###%%%%%@@@@@@@@@@@@@@@@@@@@@@@@@@@@@@@@@@@@@@@@@@@@@@@@@@%%%%%%##*+=  |
|   -+**####%%%%%%%%%%%%@@@@@@@@@@@@@@@@@@@@@@@@@@@@@@@%%%%%%%%%%%####**+-.  |
|    .==++*****#############%%%%%%%%%%%%%%%%%%%%%%%#############*****+==:    |
|            ..::---===========+++++++++++++++++===========---::..           |
+----------------------------------------------------------------------------+
80 mm long, 1.31 mm across. Blank is clear, and .:-=+*#%@ rises to 1442 MPa.

== Ranking ==
profile       worst peak  load case
logarithmic     1442 MPa  rated wind
short relief    3443 MPa  rated wind  edge peak, unsettled

edge peak: pressure climbs into an end of the roller, and will be higher there on a finer grid.
unsettled: the peak still depends on the grid, so the profile can't be recommended.

Recommended: logarithmic, with a worst-case peak of 1442 MPa.
