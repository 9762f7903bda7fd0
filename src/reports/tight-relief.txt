== tight relief ==
load case   load  tilt  peak    at  width  approach  touching    clear
              kN  mrad   MPa    mm     mm        µm   patches  patches
light wind    20   0.2  1447  39.8   1.00       8.9     13932    18836  edge peak

Worst case, light wind:
+----------------------------------------------------------------------------+
|                                                                          :+|
|                                                      ...:::::-------====++%|
|                      ...::::::::-----------===============+++++++++++****#@|
|    ...::::::::-------------================++++++++++++++++++***********##@|
|  ..::::::::-------------=================+++++++++++++++++++***********###@|
|    ...::::::::-------------================++++++++++++++++++***********##@|
|                      ...::::::::-----------===============+++++++++++****#@|
|                                                      ...:::::-------====++%|
|                                                                          :+|
+----------------------------------------------------------------------------+
80 mm long, 1.10 mm across. Blank is clear, and .:-=+*#%@ rises to 1447 MPa.

== Ranking ==
profile       worst peak  load case
tight relief    1447 MPa  light wind  edge peak

edge peak: pressure climbs into an end of the roller, and will be higher there on a finer grid.

Recommended: tight relief, with a worst-case peak of 1447 MPa, which may be too low (edge peak).
