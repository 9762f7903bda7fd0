== crown 10000 ==
load case  load   tilt  peak     at  width  approach  touching    clear    along
             kN   mrad   MPa     mm     mm        µm   patches  patches  patches
skid         30  -2.07  1285  -20.7   1.13       8.0      2818     5374      512  edge peak, unsettled
heavy       140    0.1  2143    1.1   1.88      81.8      2412     1684      256
skid didn't settle: 1285, 1285, 1285 MPa.

Worst case, heavy:
+----------------------------------------------------------------------------+
|                                 ...........                                |
|             .::-==++++******###################*******++++==-:..           |
|      .:-=+++***#####%%%%%%%%%@@@@@@@@@@@@@@@@@@%%%%%%%%%####****++==-:     |
|    :-==++***####%%%%%%@@@@@@@@@@@@@@@@@@@@@@@@@@@@@@@@%%%%%%####***++==-:  |
|    :-==++***####%%%%%%@@@@@@@@@@@@@@@@@@@@@@@@@@@@@@@@%%%%%%####***++==-:  |
|    :-==++***####%%%%%%@@@@@@@@@@@@@@@@@@@@@@@@@@@@@@@@%%%%%%####***++==-:  |
|      .:-=+++***#####%%%%%%%%%@@@@@@@@@@@@@@@@@@%%%%%%%%%####****++==-:     |
|             .::-==++++******###################*******++++==-:..           |
|                                 ...........                                |
+----------------------------------------------------------------------------+
80 mm long, 2.15 mm across. Blank is clear, and .:-=+*#%@ rises to 2143 MPa.

== crown 9000 ==
load case  load   tilt  peak     at  width  approach  touching    clear    along
             kN   mrad   MPa     mm     mm        µm   patches  patches  patches
skid         30  -2.07  1308  -18.6   1.13      10.9      1416     2680      256
heavy       140    0.1  2185    0.8   1.88      84.2      2380     1716      256

Worst case, heavy:
+----------------------------------------------------------------------------+
|                              .................                             |
|             ..:-==++++******####################******++++=--:.            |
|        :-=+++***#####%%%%%%%@@@@@@@@@@@@@@@@@@@%%%%%%%%####****++==-:      |
|     :-==++***####%%%%%@@@@@@@@@@@@@@@@@@@@@@@@@@@@@@@@%%%%%####***++==-    |
|     :-==++***####%%%%%@@@@@@@@@@@@@@@@@@@@@@@@@@@@@@@@%%%%%####***++==-    |
|     :-==++***####%%%%%@@@@@@@@@@@@@@@@@@@@@@@@@@@@@@@@%%%%%####***++==-    |
|        :-=+++***#####%%%%%%%@@@@@@@@@@@@@@@@@@@%%%%%%%%####****++==-:      |
|             ..:-==++++******####################******++++=--:.            |
|                              .................                             |
+----------------------------------------------------------------------------+
80 mm long, 2.15 mm across. Blank is clear, and .:-=+*#%@ rises to 2185 MPa.

== Ranking ==
profile      worst peak  load case
crown 9000     2185 MPa  heavy
crown 10000    2143 MPa  heavy      edge peak, unsettled

edge peak: pressure climbs into an end of the roller, and will be higher there on a finer grid.
unsettled: the peak still depends on the grid, so the profile can't be recommended.

Recommended: crown 9000, with a worst-case peak of 2185 MPa.
