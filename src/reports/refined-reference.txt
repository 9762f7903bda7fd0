== log 800 ==
load case                   load  tilt  peak    at  width  approach  touching    clear    along
                              kN  mrad   MPa    mm     mm        µm   patches  patches  patches
storm gust                   140   0.5  1990  16.6   1.63      70.1     10392     5992      512
emergency stop (reference)   260     1  2701  28.4   2.22     112.5     10624     5760      512
rated wind                    80   0.2  1565   6.8   1.23      46.5      9916     6468      512

Worst case, storm gust:
+----------------------------------------------------------------------------+
|                                       .......::::::::::::::....            |
|           .:--===++++++**********#################################***++-   |
|       :-=+++*****########%%%%%%%%%%%%%%%%%%%@@@@@@@@@@@@@@@@%%%%%%%%###*=  |
|     -=++***#####%%%%%%%%%%@@@@@@@@@@@@@@@@@@@@@@@@@@@@@@@@@@@@@@@@@@%%%#*- |
|     -=++***#####%%%%%%%%%@@@@@@@@@@@@@@@@@@@@@@@@@@@@@@@@@@@@@@@@@@@%%%#*- |
|     -=++***#####%%%%%%%%%%@@@@@@@@@@@@@@@@@@@@@@@@@@@@@@@@@@@@@@@@@@%%%#*- |
|       :-=+++*****########%%%%%%%%%%%%%%%%%%%@@@@@@@@@@@@@@@@%%%%%%%%###*=  |
|           .:--===++++++**********#################################***++-   |
|                                       .......::::::::::::::....            |
+----------------------------------------------------------------------------+
80 mm long, 2.00 mm across. Blank is clear, and .:-=+*#%@ rises to 1990 MPa.

== log 600 ==
load case                   load  tilt  peak    at  width  approach  touching    clear    along
                              kN  mrad   MPa    mm     mm        µm   patches  patches  patches
storm gust                   140   0.5  1958  21.2   1.63      66.9     12146     4238      512
emergency stop (reference)   260     1  2730  34.1   2.22     108.6     10712     5672      512
rated wind                    80   0.2  1511   9.3   1.23      44.0     10296     6088      512

Worst case, storm gust:
+----------------------------------------------------------------------------+
|                       ...:::----===========+++++++++++++++++++++++====-.   |
|        .--===+++++*********#################%%%%%%%%%%%%%%%%%%%%%%#####*+- |
|     -==+++*****#########%%%%%%%%%%%%%%%%%%@@@@@@@@@@@@@@@@@@@@@@@@@%%%%%#* |
|    -=++***######%%%%%%%%%%%%@@@@@@@@@@@@@@@@@@@@@@@@@@@@@@@@@@@@@@@@@@@%%# |
|    -++***######%%%%%%%%%%%%@@@@@@@@@@@@@@@@@@@@@@@@@@@@@@@@@@@@@@@@@@@@%%# |
|    -=++***######%%%%%%%%%%%%@@@@@@@@@@@@@@@@@@@@@@@@@@@@@@@@@@@@@@@@@@@%%# |
|     -==+++*****#########%%%%%%%%%%%%%%%%%%@@@@@@@@@@@@@@@@@@@@@@@@@%%%%%#* |
|        .--===+++++*********#################%%%%%%%%%%%%%%%%%%%%%%#####*+- |
|                       ...:::----===========+++++++++++++++++++++++====-.   |
+----------------------------------------------------------------------------+
80 mm long, 1.74 mm across. Blank is clear, and .:-=+*#%@ rises to 1958 MPa.

== Ranking ==
profile  worst peak  load case
log 600    1958 MPa  storm gust
log 800    1990 MPa  storm gust

Recommended: log 600, with a worst-case peak of 1958 MPa.
