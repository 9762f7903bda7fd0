== chamfered ==
load case  load  tilt  peak    at  width  approach  touching    clear    along
             kN  mrad   MPa    mm     mm        µm   patches  patches  patches
gust        140   0.5  2661  34.7   2.07      58.7      1134      914      128  spike, unsettled
gust didn't settle: 2453, 2665, 2661 MPa.

Worst case, gust:
+----------------------------------------------------------------------------+
|                                                                      ::    |
|    ..                       ..........:::::::::--------=======+++++**##-   |
|    +++++=======+++++++++++++++++++++++++++*******************#######%@@*+  |
|   .##***++++++********************************##################%%%%%@@#*- |
|   .##***++++++********************************##################%%%%%@@#*- |
|   .##***++++++********************************##################%%%%%@@#*- |
|    +++++=======+++++++++++++++++++++++++++*******************#######%@@*+  |
|    ..                       ..........:::::::::--------=======+++++**##-   |
|                                                                      ::    |
+----------------------------------------------------------------------------+
80 mm long, 2.36 mm across. Blank is clear, and .:-=+*#%@ rises to 2661 MPa.

== faceted ==
load case  load  tilt  peak   at  width  approach  touching    clear    along
             kN  mrad   MPa   mm     mm        µm   patches  patches  patches
gust        140   0.5  2205  4.7   1.88      83.6      1194      854      128  spike

Worst case, gust:
+----------------------------------------------------------------------------+
|                                 ........:::.......                         |
|                 .::-==+++******#####################*****++++=--:..        |
|           ::==++****#####%%%%%%%@@@@@@@@@@@@@@@@@%%%%%%%%%####*****+==-:.  |
|        .:-==+***####%%%%%%@@@@@@@@@@@@@@@@@@@@@@@@@@@@@@@%%%%%#####**++==-.|
|        .:-==+***####%%%%%%@@@@@@@@@@@@@@@@@@@@@@@@@@@@@@@%%%%%#####**++==-.|
|        .:-==+***####%%%%%%@@@@@@@@@@@@@@@@@@@@@@@@@@@@@@@%%%%%#####**++==-.|
|           ::==++****#####%%%%%%%@@@@@@@@@@@@@@@@@%%%%%%%%%####*****+==-:.  |
|                 .::-==+++******#####################*****++++=--:..        |
|                                 ........:::.......                         |
+----------------------------------------------------------------------------+
80 mm long, 2.15 mm across. Blank is clear, and .:-=+*#%@ rises to 2205 MPa.

== crown 6000 ==
load case  load  tilt  peak   at  width  approach  touching    clear    along
             kN  mrad   MPa   mm     mm        µm   patches  patches  patches
gust        140   0.5  2363  3.1   2.07      93.1       500      524       64

Worst case, gust:
+----------------------------------------------------------------------------+
|                                    ..........                              |
|                    .:-=++++*****################*****+++==-:.              |
|              .-=+++**#####%%%%%%@@@@@@@@@@@@@@@%%%%%%%#####**+++=-.        |
|           ..-=++***##%%%%%%@@@@@@@@@@@@@@@@@@@@@@@@@@%%%%%###***++=-       |
|           ..-=++***##%%%%%%@@@@@@@@@@@@@@@@@@@@@@@@@@%%%%%###***++=-       |
|           ..-=++***##%%%%%%@@@@@@@@@@@@@@@@@@@@@@@@@@%%%%%###***++=-       |
|              .-=+++**#####%%%%%%@@@@@@@@@@@@@@@%%%%%%%#####**+++=-.        |
|                    .:-=++++*****################*****+++==-:.              |
|                                    ..........                              |
+----------------------------------------------------------------------------+
80 mm long, 2.36 mm across. Blank is clear, and .:-=+*#%@ rises to 2363 MPa.

== Ranking ==
profile     worst peak  load case
faceted       2205 MPa  gust       spike
crown 6000    2363 MPa  gust
chamfered     2661 MPa  gust       spike, unsettled

spike: a peak is too narrow for the grid, as at a corner or a burr in the profile.
unsettled: the peak still depends on the grid, so the profile can't be recommended.

Recommended: faceted, with a worst-case peak of 2205 MPa, which may be too low (spike).
