== logarithmic ==
load case    load   tilt  peak    at  width  approach  touching    clear
               kN   mrad   MPa    mm     mm        µm   patches  patches
part load      25   0.01   973  43.5   0.29       9.3     26118     6650
design load    35  0.001  1145  59.6   0.34      12.5     26606     6162  edge peak

Worst case, design load:
+----------------------------------------------------------------------------+
|----------------------------------------------------------------------------|
|############################################################################|
|@%%%%%%%%%%%%%%%%%%%%%%%%%%%%%%%@@@@@@@@@@@@@@@@@@@@@@@@@@@@@@@@@@@@@@@@@@@@|
|@@@@@@@@@@@@@@@@@@@@@@@@@@@@@@@@@@@@@@@@@@@@@@@@@@@@@@@@@@@@@@@@@@@@@@@@@@@@|
|@@@@@@@@@@@@@@@@@@@@@@@@@@@@@@@@@@@@@@@@@@@@@@@@@@@@@@@@@@@@@@@@@@@@@@@@@@@@|
|@@@@@@@@@@@@@@@@@@@@@@@@@@@@@@@@@@@@@@@@@@@@@@@@@@@@@@@@@@@@@@@@@@@@@@@@@@@@|
|@%%%%%%%%%%%%%%%%%%%%%%%%%%%%%%%@@@@@@@@@@@@@@@@@@@@@@@@@@@@@@@@@@@@@@@@@@@@|
|############################################################################|
|----------------------------------------------------------------------------|
+----------------------------------------------------------------------------+
120 mm long, 0.42 mm across. Blank is clear, and .:-=+*#%@ rises to 1145 MPa.

== Ranking ==
profile      worst peak  load case
logarithmic    1145 MPa  design load  edge peak

edge peak: pressure climbs into an end of the roller, and will be higher there on a finer grid.

Recommended: logarithmic, with a worst-case peak of 1145 MPa, which may be too low (edge peak).
