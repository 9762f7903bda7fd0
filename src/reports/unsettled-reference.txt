== full crown ==
load case                   load  tilt  peak    at  width  approach  touching    clear    along
                              kN  mrad   MPa    mm     mm        µm   patches  patches  patches
rated wind                    80   0.2  1813   1.7   1.56      57.8      1972     2124      256
emergency stop (reference)   260     1  8041  40.0   2.19     125.6      9876     6508     1024  edge peak, unsettled
emergency stop didn't settle: 3293, 4296, 5815, 8041 MPa.

Worst case, rated wind:
+----------------------------------------------------------------------------+
|                                 ..............                             |
|                   .:-=+++*****#################*****+++=--:.               |
|             .:-=++**####%%%%%%%@@@@@@@@@@@@@@@%%%%%%%####**+++=-.          |
|            :==+***###%%%%%@@@@@@@@@@@@@@@@@@@@@@@@@@%%%%####**++=-.        |
|            :==+***###%%%%%@@@@@@@@@@@@@@@@@@@@@@@@@@%%%%####**++=-.        |
|            :==+***###%%%%%@@@@@@@@@@@@@@@@@@@@@@@@@@%%%%####**++=-.        |
|             .:-=++**####%%%%%%%@@@@@@@@@@@@@@@%%%%%%%####**+++=-.          |
|                   .:-=+++*****#################*****+++=--:.               |
|                                 ..............                             |
+----------------------------------------------------------------------------+
80 mm long, 1.78 mm across. Blank is clear, and .:-=+*#%@ rises to 1813 MPa.

== deep crown ==
load case                   load  tilt  peak   at  width  approach  touching    clear    along
                              kN  mrad   MPa   mm     mm        µm   patches  patches  patches
rated wind                    80   0.2  2240  0.5   1.85      77.4      1348     2748      256
emergency stop (reference)   260     1  3320  3.0   2.81     168.4      1940     2156      256

Worst case, rated wind:
+----------------------------------------------------------------------------+
|                                .:::-----:::..                              |
|                        .-=++***#############***++=-.                       |
|                     :=+**###%%%%@@@@@@@@@@@%%%%###*++=:                    |
|                    :=+**##%%%@@@@@@@@@@@@@@@@@%%%##**+=-                   |
|                    :=+**##%%%@@@@@@@@@@@@@@@@@%%%##**+=-                   |
|                    :=+**##%%%@@@@@@@@@@@@@@@@@%%%##**+=-                   |
|                     :=+**###%%%%@@@@@@@@@@@%%%%###*++=:                    |
|                        .-=++***#############***++=-.                       |
|                                .:::-----:::..                              |
+----------------------------------------------------------------------------+
80 mm long, 2.11 mm across. Blank is clear, and .:-=+*#%@ rises to 2240 MPa.

== Ranking ==
profile     worst peak  load case
deep crown    2240 MPa  rated wind
full crown    1813 MPa  rated wind  edge peak, unsettled

edge peak: pressure climbs into an end of the roller, and will be higher there on a finer grid.
unsettled: the peak still depends on the grid, so the profile can't be recommended.

Recommended: deep crown, with a worst-case peak of 2240 MPa.
