== full crown ==
load case   load  tilt  peak   at  width  approach  touching    clear    along
              kN  mrad   MPa   mm     mm        µm   patches  patches  patches
storm gust   140   0.5  2188  4.7   1.75      83.1      2490     1606      128

Worst case, storm gust:
+----------------------------------------------------------------------------+
|                          .::---=======++++++========--::..                 |
|               .:-==+++****#########%%%%%%%%%%%%#########*****+++==-:       |
|           :-==++****#####%%%%%%%%@@@@@@@@@@@@@@@@%%%%%%%%%#####***++==-:.  |
|         :-==+***####%%%%%%@@@@@@@@@@@@@@@@@@@@@@@@@@@@@@%%%%%%####***++==-.|
|        .:-=++***####%%%%%%@@@@@@@@@@@@@@@@@@@@@@@@@@@@@@@%%%%%#####***+==-:|
|         :-==+***####%%%%%%@@@@@@@@@@@@@@@@@@@@@@@@@@@@@@%%%%%%####***++==-.|
|           :-==++****#####%%%%%%%%@@@@@@@@@@@@@@@@%%%%%%%%%#####***++==-:.  |
|               .:-==+++****#########%%%%%%%%%%%%#########*****+++==-:       |
|                          .::---=======++++++========--::..                 |
+----------------------------------------------------------------------------+
80 mm long, 2.00 mm across. Blank is clear, and .:-=+*#%@ rises to 2188 MPa.

== Ranking ==
profile     worst peak  load case
full crown    2188 MPa  storm gust

Recommended: full crown, with a worst-case peak of 2188 MPa.
