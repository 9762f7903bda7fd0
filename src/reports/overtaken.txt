== crown 11000 ==
load case  load  tilt  peak    at  width  approach  touching    clear    along
             kN  mrad   MPa    mm     mm        µm   patches  patches  patches
gust        140   0.5  4365  40.0   1.75      78.6     81978    49094     4096  edge peak, unsettled
gust didn't settle: 2109, 2281, 3133, 4365 MPa.

Worst case, gust:
+----------------------------------------------------------------------------+
|                            .....::::::::::::::::::::.....                  |
|               .::::----------==========================----------::::..    |
|          .:::-------============================================-------:::+|
|       .:::------============++++++++++++++++++++++++++++============------@|
|       .:::------============+++++++++++++++++++++++++++++============-----@|
|       .:::------============++++++++++++++++++++++++++++============------@|
|          .:::-------============================================-------:::+|
|               .::::----------==========================----------::::..    |
|                            .....::::::::::::::::::::.....                  |
+----------------------------------------------------------------------------+
80 mm long, 2.00 mm across. Blank is clear, and .:-=+*#%@ rises to 4365 MPa.

== crown 9000 ==
load case  load  tilt  peak   at  width  approach  touching    clear    along
             kN  mrad   MPa   mm     mm        µm   patches  patches  patches
gust        140   0.5  2188  4.5   1.75      83.1     19912    12856     1024

Worst case, gust:
+----------------------------------------------------------------------------+
|                          ..:--=========+++++========--::.                  |
|               .:-==+++****#########%%%%%%%%%%%%#########*****+++==-:       |
|           .-==++****####%%%%%%%%%@@@@@@@@@@@@@@@@@%%%%%%%%#####***++==-:   |
|         :-=++***####%%%%%%@@@@@@@@@@@@@@@@@@@@@@@@@@@@@@@%%%%%####***++==-:|
|         --=++***####%%%%%%@@@@@@@@@@@@@@@@@@@@@@@@@@@@@@@%%%%%%###***++==-:|
|         :-=++***####%%%%%%@@@@@@@@@@@@@@@@@@@@@@@@@@@@@@@%%%%%####***++==-:|
|           .-==++****####%%%%%%%%%@@@@@@@@@@@@@@@@@%%%%%%%%#####***++==-:   |
|               .:-==+++****#########%%%%%%%%%%%%#########*****+++==-:       |
|                          ..:--=========+++++========--::.                  |
+----------------------------------------------------------------------------+
80 mm long, 2.00 mm across. Blank is clear, and .:-=+*#%@ rises to 2188 MPa.

== Ranking ==
profile      worst peak  load case
crown 9000     2188 MPa  gust
crown 11000    4365 MPa  gust       edge peak, unsettled

edge peak: pressure climbs into an end of the roller, and will be higher there on a finer grid.
unsettled: the peak still depends on the grid, so the profile can't be recommended.

Recommended: crown 9000, with a worst-case peak of 2188 MPa.
