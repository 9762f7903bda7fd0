== straight ==
load case  load  tilt  peak    at  width  approach  touching    clear    along
             kN  mrad   MPa    mm     mm        µm   patches  patches  patches
gust        140  0.54  7313  39.9   2.44      53.8      3970     4222      512  edge peak, unsettled
gust didn't settle: 4017, 5342, 7313 MPa.

Worst case, gust:
+----------------------------------------------------------------------------+
|                                                                           :|
|                                                             ...........:::#|
|-................::::::::::::::::::::::::::::::::::::::::::::::::----------@|
|=:::::::::::::::::::::::::::::::::::::::::--------------------------------=@|
|=:::::::::::::::::::::::::::::::::::::::::--------------------------------=@|
|=:::::::::::::::::::::::::::::::::::::::::--------------------------------=@|
|-................::::::::::::::::::::::::::::::::::::::::::::::::----------@|
|                                                             ...........:::#|
|                                                                           :|
+----------------------------------------------------------------------------+
80 mm long, 2.79 mm across. Blank is clear, and .:-=+*#%@ rises to 7313 MPa.

== crown 10000 ==
load case  load  tilt  peak   at  width  approach  touching    clear    along
             kN  mrad   MPa   mm     mm        µm   patches  patches  patches
gust        140  0.54  2144  5.4   1.88      80.5      4802     3390      512  edge peak, unsettled
gust didn't settle: 2144, 2144, 2144 MPa.

Worst case, gust:
+----------------------------------------------------------------------------+
|                                      ...........                           |
|                 ..:-==++++*******###################******++++==-::.       |
|          .:-==++****####%%%%%%%%%@@@@@@@@@@@@@@@@@@%%%%%%%%%#####***+++=-:.|
|        :-==++***####%%%%%%@@@@@@@@@@@@@@@@@@@@@@@@@@@@@@@@%%%%%%####***++++|
|        :-==++***####%%%%%%@@@@@@@@@@@@@@@@@@@@@@@@@@@@@@@@%%%%%%####***++++|
|        :-==++***####%%%%%%@@@@@@@@@@@@@@@@@@@@@@@@@@@@@@@@%%%%%%####***++++|
|          .:-==++****####%%%%%%%%%@@@@@@@@@@@@@@@@@@%%%%%%%%%#####***+++=-:.|
|                 ..:-==++++*******###################******++++==-::.       |
|                                      ...........                           |
+----------------------------------------------------------------------------+
80 mm long, 2.15 mm across. Blank is clear, and .:-=+*#%@ rises to 2144 MPa.

== Ranking ==
profile      worst peak  load case
crown 10000    2144 MPa  gust       edge peak, unsettled
straight       7313 MPa  gust       edge peak, unsettled

edge peak: pressure climbs into an end of the roller, and will be higher there on a finer grid.
unsettled: the peak still depends on the grid, so the profile can't be recommended.

No recommendation: every profile has a load case that didn't converge or didn't settle.
