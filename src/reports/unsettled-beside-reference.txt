== flat crown ==
load case           load  tilt  peak    at  width  approach  touching    clear    along
                      kN  mrad   MPa    mm     mm        µm   patches  patches  patches
idling (reference)    15  -0.2  1000  -2.2   0.80      17.8      9512    23256     1024
storm gust           140   0.5  4365  40.0   1.75      78.6     81978    49094     4096  edge peak, unsettled
storm gust didn't settle: 2109, 2281, 3133, 4365 MPa.

Worst case, storm gust:
+----------------------------------------------------------------------------+
|                            .....::::::::::::::::::::.....                  |
|               .::::----------==========================----------::::..    |
|          .:::-------============================================-------:::+|
|       .:::------============++++++++++++++++++++++++++++============------@|
|       .:::------============+++++++++++++++++++++++++++++============-----@|
|       .:::------============++++++++++++++++++++++++++++============------@|
|          .:::-------============================================-------:::+|
|               .::::----------==========================----------::::..    |
|                            .....::::::::::::::::::::.....                  |
+----------------------------------------------------------------------------+
80 mm long, 2.00 mm across. Blank is clear, and .:-=+*#%@ rises to 4365 MPa.

== full crown ==
load case           load  tilt  peak    at  width  approach  touching    clear    along
                      kN  mrad   MPa    mm     mm        µm   patches  patches  patches
idling (reference)    15  -0.2  1039  -1.8   0.86      18.8      9178    23590     1024
storm gust           140   0.5  2188   4.5   1.75      83.1     19912    12856     1024

Worst case, storm gust:
+----------------------------------------------------------------------------+
|                          ..:--=========+++++========--::.                  |
|               .:-==+++****#########%%%%%%%%%%%%#########*****+++==-:       |
|           .-==++****####%%%%%%%%%@@@@@@@@@@@@@@@@@%%%%%%%%#####***++==-:   |
|         :-=++***####%%%%%%@@@@@@@@@@@@@@@@@@@@@@@@@@@@@@@%%%%%####***++==-:|
|         --=++***####%%%%%%@@@@@@@@@@@@@@@@@@@@@@@@@@@@@@@%%%%%%###***++==-:|
|         :-=++***####%%%%%%@@@@@@@@@@@@@@@@@@@@@@@@@@@@@@@%%%%%####***++==-:|
|           .-==++****####%%%%%%%%%@@@@@@@@@@@@@@@@@%%%%%%%%#####***++==-:   |
|               .:-==+++****#########%%%%%%%%%%%%#########*****+++==-:       |
|                          ..:--=========+++++========--::.                  |
+----------------------------------------------------------------------------+
80 mm long, 2.00 mm across. Blank is clear, and .:-=+*#%@ rises to 2188 MPa.

== Ranking ==
profile     worst peak  load case
full crown    2188 MPa  storm gust
flat crown    4365 MPa  storm gust  edge peak, unsettled

edge peak: pressure climbs into an end of the roller, and will be higher there on a finer grid.
unsettled: the peak still depends on the grid, so the profile can't be recommended.

Recommended: full crown, with a worst-case peak of 2188 MPa.
