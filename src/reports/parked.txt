== straight ==
load case  load  tilt  peak    at  width  approach  touching    clear
             kN  mrad   MPa    mm     mm        µm   patches  patches
parked        1   2.1   662  38.3   0.61     -74.5        10      278  edge peak, coarse

Worst case, parked:
+----------------------------------------------------------------------------+
|                                                                        ::::|
|                                                                        ####|
|                                                                        %%%%|
|                                                                        @@@@|
|                                                                        @@@@|
|                                                                        @@@@|
|                                                                        %%%%|
|                                                                        ####|
|                                                                        ::::|
+----------------------------------------------------------------------------+
80 mm long, 0.74 mm across. Blank is clear, and .:-=+*#%@ rises to 662 MPa.

== crown ==
load case  load  tilt  peak    at  width  approach  touching    clear
             kN  mrad   MPa    mm     mm        µm   patches  patches
parked        1   2.1   433  11.7   0.41      -9.8        26      262  spike, coarse

Worst case, parked:
+----------------------------------------------------------------------------+
|                                               ::::                         |
|                                               ****+++                      |
|                                            ===%%%%###                      |
|                                            ***@@@@@@@:::                   |
|                                            ***@@@@@@@:::                   |
|                                            ***@@@@@@@:::                   |
|                                            ===%%%%###                      |
|                                               ****+++                      |
|                                               ::::                         |
+----------------------------------------------------------------------------+
80 mm long, 0.49 mm across. Blank is clear, and .:-=+*#%@ rises to 433 MPa.

== Ranking ==
profile   worst peak  load case
crown        433 MPa  parked     spike, coarse
straight     662 MPa  parked     edge peak, coarse

edge peak: pressure climbs into an end of the roller, and will be higher there on a finer grid.
spike: a peak is too narrow for the grid, as at a corner or a burr in the profile.
coarse: the contact is under 8 patches long or wide, so use a finer grid.

Recommended: crown, with a worst-case peak of 433 MPa, which may be too low (spike, coarse).
