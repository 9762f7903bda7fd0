== log 800 ==
load case       load  tilt  peak    at  width  approach  touching    clear
                  kN  mrad   MPa    mm     mm        µm   patches  patches
rated wind        80   0.2  1565   6.8   1.23      46.5      9916     6468
storm gust       140   0.5  1990  16.6   1.63      70.1     10392     5992
emergency stop   260     1  2701  28.4   2.22     112.5     10624     5760

Worst case, emergency stop:
+----------------------------------------------------------------------------+
|                                                    .........::::::....     |
|           ..::--======+++++++++*************############################** |
|     :-===++++********#############%%%%%%%%%%%%%%%%%%%%%%@@@@@@@@@@@@@%%%%#+|
|   :=+++****#########%%%%%%%%%%%%%%%@@@@@@@@@@@@@@@@@@@@@@@@@@@@@@@@@@@@@@@#|
|   -=+++****########%%%%%%%%%%%%%%%@@@@@@@@@@@@@@@@@@@@@@@@@@@@@@@@@@@@@@@@#|
|   :=+++****#########%%%%%%%%%%%%%%%@@@@@@@@@@@@@@@@@@@@@@@@@@@@@@@@@@@@@@@#|
|     :-===++++********#############%%%%%%%%%%%%%%%%%%%%%%@@@@@@@@@@@@@%%%%#+|
|           ..::--======+++++++++*************############################** |
|                                                    .........::::::....     |
+----------------------------------------------------------------------------+
80 mm long, 2.73 mm across. Blank is clear, and .:-=+*#%@ rises to 2701 MPa.

== log 450 ==
load case       load  tilt  peak    at  width  approach  touching    clear
                  kN  mrad   MPa    mm     mm        µm   patches  patches
rated wind        80   0.2  1468  12.6   1.15      41.8     11962     4422
storm gust       140   0.5  1943  26.3   1.52      64.2     12188     4196
emergency stop   260     1  3051  39.5   2.22     105.5     10750     5634

Worst case, emergency stop:
+----------------------------------------------------------------------------+
|                                                           .....::::::-----.|
|           ...:::-----===========+++++++++++++++******************##########|
|   :--=====+++++++++++****************######################%%%%%%%%%%%%%%%%|
| -==++++++************###################%%%%%%%%%%%%%%%%%%%%%%%%%@@@@@@@@@@|
| -==+++++************###################%%%%%%%%%%%%%%%%%%%%%%%%%@@@@@@@@@@@|
| -==++++++************###################%%%%%%%%%%%%%%%%%%%%%%%%%@@@@@@@@@@|
|   :--=====+++++++++++****************######################%%%%%%%%%%%%%%%%|
|           ...:::-----===========+++++++++++++++******************##########|
|                                                           .....::::::-----.|
+----------------------------------------------------------------------------+
80 mm long, 2.73 mm across. Blank is clear, and .:-=+*#%@ rises to 3051 MPa.

== Ranking ==
profile  worst peak  load case
log 800    2701 MPa  emergency stop
log 450    3051 MPa  emergency stop

Recommended: log 800, with a worst-case peak of 2701 MPa.
