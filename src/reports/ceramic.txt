== end relief ==
load case   load  tilt  peak     at  width  approach  touching    clear
              kN  mrad   MPa     mm     mm        µm   patches  patches
rated wind    50   0.3  1799   15.9   1.08      30.5       254      258  spike
gust          90  -0.4  2277  -15.9   1.53      49.4       304      208  spike

Worst case, gust:
+----------------------------------------------------------------------------+
|              .....                                                         |
|       ::++***########************++++++++++++++++++++++++++==:::           |
|    :::**##%%%@@@@@@@@%%%%%%%%%%%%%%%%########################***==         |
|    +++##%%@@@@@@@@@@@@@@@@@@@@%%%%%%%%%%%%%%%%%%%%%%%%%%%%%%%###**--       |
|    +++##%%@@@@@@@@@@@@@@@@@@@@%%%%%%%%%%%%%%%%%%%%%%%%%%%%%%%###**--       |
|    +++##%%@@@@@@@@@@@@@@@@@@@@%%%%%%%%%%%%%%%%%%%%%%%%%%%%%%%###**--       |
|    :::**##%%%@@@@@@@@%%%%%%%%%%%%%%%%########################***==         |
|       ::++***########************++++++++++++++++++++++++++==:::           |
|              .....                                                         |
+----------------------------------------------------------------------------+
60 mm long, 1.75 mm across. Blank is clear, and .:-=+*#%@ rises to 2277 MPa.

== logarithmic ==
load case   load  tilt  peak     at  width  approach  touching    clear
              kN  mrad   MPa     mm     mm        µm   patches  patches
rated wind    50   0.3  1544   14.1   0.99      28.5       360      152
gust          90  -0.4  1994  -19.7   1.33      45.2       372      140

Worst case, gust:
+----------------------------------------------------------------------------+
|    .....::::::::............                                               |
|::**##############################****************++++++++++==---::..       |
|**%%@@@@@@@@@@@@@@@@@@@@@@@@@@@%%%%%%%%%%%%%%%%%%%%%%#########*******+++--  |
|##@@@@@@@@@@@@@@@@@@@@@@@@@@@@@@@@@@@@@@@@@@@@@@%%%%%%%%%%%%%%#######***++  |
|##@@@@@@@@@@@@@@@@@@@@@@@@@@@@@@@@@@@@@@@@@@@@@@%%%%%%%%%%%%%%#######***++  |
|##@@@@@@@@@@@@@@@@@@@@@@@@@@@@@@@@@@@@@@@@@@@@@@%%%%%%%%%%%%%%#######***++  |
|**%%@@@@@@@@@@@@@@@@@@@@@@@@@@@%%%%%%%%%%%%%%%%%%%%%%#########*******+++--  |
|::**##############################****************++++++++++==---::..       |
|    .....::::::::............                                               |
+----------------------------------------------------------------------------+
60 mm long, 1.52 mm across. Blank is clear, and .:-=+*#%@ rises to 1994 MPa.

== Ranking ==
profile      worst peak  load case
logarithmic    1994 MPa  gust
end relief     2277 MPa  gust       spike

spike: a peak is too narrow for the grid, as at a corner or a burr in the profile.

Recommended: logarithmic, with a worst-case peak of 1994 MPa.
