== faceted ==
load case   load  tilt  peak   at  width  approach  touching    clear
              kN  mrad   MPa   mm     mm        µm   patches  patches
rated wind    80   0.1  1807  2.0   1.56      58.6       114      126  spike

Worst case, rated wind:
+----------------------------------------------------------------------------+
|                              ::::::::::::::::....                          |
|                   ...====************####********++++---                   |
|               ----+++########%%%%%%%%%%%%%%%%%%%%####***====....           |
|           ====****###%%%%@@@@@@@@@@@@@@@@@@@@@@@@@@@@%%%####++++....       |
|           ====****###%%%%@@@@@@@@@@@@@@@@@@@@@@@@@@@@%%%####++++....       |
|           ====****###%%%%@@@@@@@@@@@@@@@@@@@@@@@@@@@@%%%####++++....       |
|               ----+++########%%%%%%%%%%%%%%%%%%%%####***====....           |
|                   ...====************####********++++---                   |
|                              ::::::::::::::::....                          |
+----------------------------------------------------------------------------+
80 mm long, 1.87 mm across. Blank is clear, and .:-=+*#%@ rises to 1807 MPa.

== crown ==
load case   load  tilt  peak   at  width  approach  touching    clear
              kN  mrad   MPa   mm     mm        µm   patches  patches
rated wind    80   0.1  1894  2.0   1.48      62.0        88      152  spike

Worst case, rated wind:
+----------------------------------------------------------------------------+
|                                                                            |
|                      ....----====++++++++++++====::::                      |
|                   ---****########%%%%%%%%%%%%####****===....               |
|               ++++###%%%%@@@@@@@@@@@@@@@@@@@@@@@@%%%%###****----           |
|               ++++###%%%%@@@@@@@@@@@@@@@@@@@@@@@@%%%%###****----           |
|               ++++###%%%%@@@@@@@@@@@@@@@@@@@@@@@@%%%%###****----           |
|                   ---****########%%%%%%%%%%%%####****===....               |
|                      ....----====++++++++++++====::::                      |
|                                                                            |
+----------------------------------------------------------------------------+
80 mm long, 2.21 mm across. Blank is clear, and .:-=+*#%@ rises to 1894 MPa.

== Ranking ==
profile  worst peak  load case
faceted    1807 MPa  rated wind  spike
crown      1894 MPa  rated wind  spike

spike: a peak is too narrow for the grid, as at a corner or a burr in the profile.

Recommended: faceted, with a worst-case peak of 1807 MPa, which may be too low (spike).
