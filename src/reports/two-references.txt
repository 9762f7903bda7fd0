== log 1000 ==
load case               load  tilt  peak     at  width  approach  touching    clear
                          kN  mrad   MPa     mm     mm        µm   patches  patches
grid loss (reference)    220    -1  2538  -23.6   2.04     101.7      5178     3014
idling                    15  -0.4   907   -9.2   0.75      13.8      2998     5194
rated wind                80   0.2  1612    5.5   1.32      48.7      4894     3298
storm gust (reference)   140   0.5  2028   13.3   1.63      72.9      5092     3100

Worst case, rated wind:
+----------------------------------------------------------------------------+
|                        ...::---=====================---::.                 |
|             :-==+++*****##############%%%%%%%%############****++=-.        |
|          -=++***#####%%%%%%%%%%%@@@@@@@@@@@@@@@@@@@%%%%%%%%%####**+=.      |
|        -=++**###%%%%%%%@@@@@@@@@@@@@@@@@@@@@@@@@@@@@@@@@@@@%%%%###*+=:     |
|        -=+***###%%%%%%@@@@@@@@@@@@@@@@@@@@@@@@@@@@@@@@@@@@@%%%%%##*+=:     |
|        -=++**###%%%%%%%@@@@@@@@@@@@@@@@@@@@@@@@@@@@@@@@@@@@%%%%###*+=:     |
|          -=++***#####%%%%%%%%%%%@@@@@@@@@@@@@@@@@@@%%%%%%%%%####**+=.      |
|             :-==+++*****##############%%%%%%%%############****++=-.        |
|                        ...::---=====================---::.                 |
+----------------------------------------------------------------------------+
80 mm long, 1.51 mm across. Blank is clear, and .:-=+*#%@ rises to 1612 MPa.

== crown ==
load case               load  tilt  peak    at  width  approach  touching    clear
                          kN  mrad   MPa    mm     mm        µm   patches  patches
grid loss (reference)    220    -1  2848  -5.2   2.35     130.6      4804     3388
idling                    15  -0.4  1163  -2.0   0.95      21.8      1866     6326
rated wind                80   0.2  2033   1.1   1.60      67.7      3106     5086
storm gust (reference)   140   0.5  2450   2.7   1.93      97.8      4024     4168

Worst case, rated wind:
+----------------------------------------------------------------------------+
|                               .::----------::.                             |
|                     .-==++***##################***++==:.                   |
|                   -=++**###%%%%%%@@@@@@@@@@%%%%%%###**++=-.                |
|                 -=+**###%%%%@@@@@@@@@@@@@@@@@@@@%%%%###*++=-               |
|                .-=+**###%%%@@@@@@@@@@@@@@@@@@@@@%%%%###**+=-               |
|                 -=+**###%%%%@@@@@@@@@@@@@@@@@@@@%%%%###*++=-               |
|                   -=++**###%%%%%%@@@@@@@@@@%%%%%%###**++=-.                |
|                     .-==++***##################***++==:.                   |
|                               .::----------::.                             |
+----------------------------------------------------------------------------+
80 mm long, 1.97 mm across. Blank is clear, and .:-=+*#%@ rises to 2033 MPa.

== log 600 ==
load case               load  tilt  peak     at  width  approach  touching    clear
                          kN  mrad   MPa     mm     mm        µm   patches  patches
grid loss (reference)    220    -1  2552  -32.3   2.04      94.7      5286     2906
idling                    15  -0.4   858  -14.5   0.69      11.5      3168     5024
rated wind                80   0.2  1511    9.2   1.23      44.0      5148     3044
storm gust (reference)   140   0.5  1958   21.1   1.63      66.9      6066     2126

Worst case, rated wind:
+----------------------------------------------------------------------------+
|                                ......:::::::::::::::::....                 |
|          .:-==+++++********##################################****+++=-     |
|       -=++****######%%%%%%%%%%%%%%%%%@@@@@@@@@@@@@@@@@%%%%%%%%%%%###**=:   |
|     -=+***####%%%%%%%@@@@@@@@@@@@@@@@@@@@@@@@@@@@@@@@@@@@@@@@@@@%%%%##*+:  |
|     -=+**####%%%%%%%%@@@@@@@@@@@@@@@@@@@@@@@@@@@@@@@@@@@@@@@@@@@@%%%##*+:  |
|     -=+***####%%%%%%%@@@@@@@@@@@@@@@@@@@@@@@@@@@@@@@@@@@@@@@@@@@%%%%##*+:  |
|       -=++****######%%%%%%%%%%%%%%%%%@@@@@@@@@@@@@@@@@%%%%%%%%%%%###**=:   |
|          .:-==+++++********##################################****+++=-     |
|                                ......:::::::::::::::::....                 |
+----------------------------------------------------------------------------+
80 mm long, 1.51 mm across. Blank is clear, and .:-=+*#%@ rises to 1511 MPa.

== Ranking ==
profile   worst peak  load case
log 600     1511 MPa  rated wind
log 1000    1612 MPa  rated wind
crown       2033 MPa  rated wind

Recommended: log 600, with a worst-case peak of 1511 MPa.
