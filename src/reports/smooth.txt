== crown 4500 ==
load case  load  tilt  peak   at  width  approach  touching    clear    along
             kN  mrad   MPa   mm     mm        µm   patches  patches  patches
rated        80   0.2  2073  0.9   1.58      69.6      5684    10700     1024
gust        140   0.5  2495  2.2   2.07     100.6      7556     8828     1024

Worst case, gust:
+----------------------------------------------------------------------------+
|                               ..:::::----:::::...                          |
|                    .:-=+++****##################****+++=-:.                |
|                :==++**####%%%%%@@@@@@@@@@@@@@@@%%%%%%###***+==:            |
|              :-=++**###%%%%@@@@@@@@@@@@@@@@@@@@@@@@%%%%%###**+==:          |
|              :-=++**###%%%%@@@@@@@@@@@@@@@@@@@@@@@@%%%%%###**+==:          |
|              :-=++**###%%%%@@@@@@@@@@@@@@@@@@@@@@@@%%%%%###**+==:          |
|                :==++**####%%%%%@@@@@@@@@@@@@@@@%%%%%%###***+==:            |
|                    .:-=+++****##################****+++=-:.                |
|                               ..:::::----:::::...                          |
+----------------------------------------------------------------------------+
80 mm long, 2.36 mm across. Blank is clear, and .:-=+*#%@ rises to 2495 MPa.

== logarithmic ==
load case  load  tilt  peak    at  width  approach  touching    clear    along
             kN  mrad   MPa    mm     mm        µm   patches  patches  patches
rated        80   0.2  1403  26.6   1.23      37.2     11874     4510     1024
gust        140   0.5  2416  39.7   1.61      58.9     20674    12094     2048

Worst case, gust:
+----------------------------------------------------------------------------+
|                                                                            |
|                ........::::::::--------============++++++++++++++++++++****|
| :--=======++++++++++++++++***********************#######################%%%|
|-==+++++++********************############################%%%%%%%%%%%%%%%%%@|
|-==+++++++********************############################%%%%%%%%%%%%%%%%%@|
|-==+++++++********************############################%%%%%%%%%%%%%%%%%@|
| :--=======++++++++++++++++***********************#######################%%%|
|                ........::::::::--------============++++++++++++++++++++****|
|                                                                            |
+----------------------------------------------------------------------------+
80 mm long, 2.15 mm across. Blank is clear, and .:-=+*#%@ rises to 2416 MPa.

== Ranking ==
profile      worst peak  load case
logarithmic    2416 MPa  gust
crown 4500     2495 MPa  gust

Recommended: logarithmic, with a worst-case peak of 2416 MPa.
