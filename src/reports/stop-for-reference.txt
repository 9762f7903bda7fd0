== log 800 ==
load case                   load  tilt  peak    at  width  approach  touching    clear
                              kN  mrad   MPa    mm     mm        µm   patches  patches
rated wind                    80   0.2  1565   6.8   1.23      46.5      9916     6468
storm gust                   140   0.5  1990  16.6   1.63      70.1     10392     5992
emergency stop (reference)   260     1  2701  28.4   2.22     112.5     10624     5760

Worst case, storm gust:
+----------------------------------------------------------------------------+
|                                       .......::::::::::::::....            |
|           .:--===++++++**********#################################***++-   |
|       :-=+++*****########%%%%%%%%%%%%%%%%%%%@@@@@@@@@@@@@@@@%%%%%%%%###*=  |
|     -=++***#####%%%%%%%%%%@@@@@@@@@@@@@@@@@@@@@@@@@@@@@@@@@@@@@@@@@@%%%#*- |
|     -=++***#####%%%%%%%%%@@@@@@@@@@@@@@@@@@@@@@@@@@@@@@@@@@@@@@@@@@@%%%#*- |
|     -=++***#####%%%%%%%%%%@@@@@@@@@@@@@@@@@@@@@@@@@@@@@@@@@@@@@@@@@@%%%#*- |
|       :-=+++*****########%%%%%%%%%%%%%%%%%%%@@@@@@@@@@@@@@@@%%%%%%%%###*=  |
|           .:--===++++++**********#################################***++-   |
|                                       .......::::::::::::::....            |
+----------------------------------------------------------------------------+
80 mm long, 2.00 mm across. Blank is clear, and .:-=+*#%@ rises to 1990 MPa.

== log 450 ==
load case                   load  tilt  peak    at  width  approach  touching    clear
                              kN  mrad   MPa    mm     mm        µm   patches  patches
rated wind                    80   0.2  1468  12.6   1.15      41.8     11962     4422
storm gust                   140   0.5  1943  26.3   1.52      64.2     12188     4196
emergency stop (reference)   260     1  3051  39.5   2.22     105.5     10750     5634

Worst case, storm gust:
+----------------------------------------------------------------------------+
|                          ....::::----=============+++++++++++++++++++===-  |
|       :--====++++++***********####################%%%%%%%%%%%%%%%%%%%####*:|
|    -==+++******###########%%%%%%%%%%%%%%%%%%%%%@@@@@@@@@@@@@@@@@@@@@@@%%%#+|
|  :=++****#######%%%%%%%%%%%%%%%@@@@@@@@@@@@@@@@@@@@@@@@@@@@@@@@@@@@@@@@@@%#|
|  :=++****#######%%%%%%%%%%%%%%@@@@@@@@@@@@@@@@@@@@@@@@@@@@@@@@@@@@@@@@@@@%#|
|  :=++****#######%%%%%%%%%%%%%%%@@@@@@@@@@@@@@@@@@@@@@@@@@@@@@@@@@@@@@@@@@%#|
|    -==+++******###########%%%%%%%%%%%%%%%%%%%%%@@@@@@@@@@@@@@@@@@@@@@@%%%#+|
|       :--====++++++***********####################%%%%%%%%%%%%%%%%%%%####*:|
|                          ....::::----=============+++++++++++++++++++===-  |
+----------------------------------------------------------------------------+
80 mm long, 1.74 mm across. Blank is clear, and .:-=+*#%@ rises to 1943 MPa.

== Ranking ==
profile  worst peak  load case
log 450    1943 MPa  storm gust
log 800    1990 MPa  storm gust

Recommended: log 450, with a worst-case peak of 1943 MPa.
