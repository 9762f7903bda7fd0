== crown 11000 ==
load case  load  tilt  peak   at  width  approach  touching    clear
             kN  mrad   MPa   mm     mm        µm   patches  patches
gust        140   0.5  2109  5.5   1.75      78.6     10250     6134  edge peak

Worst case, gust:
+----------------------------------------------------------------------------+
|                            ..:::---==============----::..                  |
|               :-===+++*****##############################*****++++==-:.    |
|          :-==+++***######%%%%%%%%%@@@@@@@@@@@@@@@@%%%%%%%%%%#####****++==-=|
|       :-==++***#####%%%%%%@@@@@@@@@@@@@@@@@@@@@@@@@@@@@@@@@%%%%%%####***++%|
|       :-==++***####%%%%%%@@@@@@@@@@@@@@@@@@@@@@@@@@@@@@@@@@%%%%%%####****+%|
|       :-==++***#####%%%%%%@@@@@@@@@@@@@@@@@@@@@@@@@@@@@@@@@%%%%%%####***++%|
|          :-==+++***######%%%%%%%%%@@@@@@@@@@@@@@@@%%%%%%%%%%#####****++==-=|
|               :-===+++*****##############################*****++++==-:.    |
|                            ..:::---==============----::..                  |
+----------------------------------------------------------------------------+
80 mm long, 2.00 mm across. Blank is clear, and .:-=+*#%@ rises to 2109 MPa.

== crown 9000 ==
load case  load  tilt  peak   at  width  approach  touching    clear
             kN  mrad   MPa   mm     mm        µm   patches  patches
gust        140   0.5  2188  4.5   1.75      83.1      9954     6430

Worst case, gust:
+----------------------------------------------------------------------------+
|                          ..:--========++++++========--::.                  |
|               .:-==+++****#########%%%%%%%%%%%%#########*****+++==-:       |
|           .-==++****####%%%%%%%%%@@@@@@@@@@@@@@@@@%%%%%%%%#####***+++=-:   |
|         :-=++***####%%%%%%@@@@@@@@@@@@@@@@@@@@@@@@@@@@@@@%%%%%####***++==-.|
|         -==++***####%%%%%%@@@@@@@@@@@@@@@@@@@@@@@@@@@@@@@%%%%%%###***++==-:|
|         :-=++***####%%%%%%@@@@@@@@@@@@@@@@@@@@@@@@@@@@@@@%%%%%####***++==-.|
|           .-==++****####%%%%%%%%%@@@@@@@@@@@@@@@@@%%%%%%%%#####***+++=-:   |
|               .:-==+++****#########%%%%%%%%%%%%#########*****+++==-:       |
|                          ..:--========++++++========--::.                  |
+----------------------------------------------------------------------------+
80 mm long, 2.00 mm across. Blank is clear, and .:-=+*#%@ rises to 2188 MPa.

== Ranking ==
profile      worst peak  load case
crown 11000    2109 MPa  gust       edge peak
crown 9000     2188 MPa  gust

edge peak: pressure climbs into an end of the roller, and will be higher there on a finer grid.

Recommended: crown 11000, with a worst-case peak of 2109 MPa, which may be too low (edge peak).
