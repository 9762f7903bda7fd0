== Supplier B full crown, R 9000 mm (rev. C) ==
load case                                                             load  tilt  peak    at  width  approach  touching    clear
                                                                        kN  mrad   MPa    mm     mm        µm   patches  patches
emergency stop after a grid loss, with the brake applied (reference)   260     1  5847  39.9   2.23     125.7     21362    11406  edge peak
storm gust                                                             140   0.5  2189   4.5   1.76      83.1     20430    12338

Worst case, storm gust:
+----------------------------------------------------------------------------+
|                        .:--====++++++++++++++++++++====---:.               |
|               .--==+++****#########%%%%%%%%%%%%#########*****+++==-:       |
|           :-==++***#####%%%%%%%@@@@@@@@@@@@@@@@@@@@%%%%%%%%####****++==-.  |
|         :-=++***####%%%%%%@@@@@@@@@@@@@@@@@@@@@@@@@@@@@@%%%%%%####***++==-.|
|         -==++***####%%%%%%@@@@@@@@@@@@@@@@@@@@@@@@@@@@@@@%%%%%%###***++==-:|
|         :-=++***####%%%%%%@@@@@@@@@@@@@@@@@@@@@@@@@@@@@@%%%%%%####***++==-.|
|           :-==++***#####%%%%%%%@@@@@@@@@@@@@@@@@@@@%%%%%%%%####****++==-.  |
|               .--==+++****#########%%%%%%%%%%%%#########*****+++==-:       |
|                        .:--====++++++++++++++++++++====---:.               |
+----------------------------------------------------------------------------+
80 mm long, 1.94 mm across. Blank is clear, and .:-=+*#%@ rises to 2189 MPa.

== chamfered ==
load case                                                             load  tilt  peak    at  width  approach  touching    clear
                                                                        kN  mrad   MPa    mm     mm        µm   patches  patches
emergency stop after a grid loss, with the brake applied (reference)   260     1  4043  34.0   2.72     101.4     19864    12904  edge peak, spike
storm gust                                                             140   0.5  3185  34.0   2.05      59.4     16510    16258  spike

Worst case, storm gust:
+----------------------------------------------------------------------------+
|                                                                     .=     |
|     -                                 .....::::::::----------======+*#=    |
|    .*=====================================++++++++++++++++++++******#@*=.  |
|    -#++++++++++++++++++++++++++++++++++++++++++******************###%@*+-  |
|    =#+++++++++++++++++++++++++++++++++++++++*********************###%@#+=  |
|    -#++++++++++++++++++++++++++++++++++++++++++******************###%@*+-  |
|    .*=====================================++++++++++++++++++++******#@*=.  |
|     -                                 .....::::::::----------======+*#=    |
|                                                                     .=     |
+----------------------------------------------------------------------------+
80 mm long, 2.52 mm across. Blank is clear, and .:-=+*#%@ rises to 3185 MPa.

== Ranking ==
profile                                    worst peak  load case
Supplier B full crown, R 9000 mm (rev. C)    2189 MPa  storm gust  edge peak
chamfered                                    3185 MPa  storm gust  edge peak, spike

edge peak: pressure climbs into an end of the roller, and will be higher there on a finer grid.
spike: a peak is too narrow for the grid, as at a corner or a burr in the profile.

Recommended: Supplier B full crown, R 9000 mm (rev. C), with a worst-case peak of 2189 MPa, which may be too low (edge peak).
