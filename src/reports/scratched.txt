== scratched ==
load case   load  tilt  peak   at  width  approach  touching    clear    along
              kN  mrad   MPa   mm     mm        µm   patches  patches  patches
rated wind    80   0.1  2973  0.0   1.46      58.0    131810   130334     8192  spike, unsettled
rated wind didn't settle: 1817, 1818, 2218, 2748, 2973 MPa.

Worst case, rated wind:
+----------------------------------------------------------------------------+
|                          ..:::------**--------:::..                        |
|                .::---========+++++++%%+++++++++=======----:.               |
|             .:---=====++++++++++++**@@****++++++++++++=====---:.           |
|           ::--=====+++++++**********@@***********++++++++====---:.         |
|           ::--====++++++++**********@@************+++++++====---:.         |
|           ::--=====+++++++**********@@***********++++++++====---:.         |
|             .:---=====++++++++++++**@@****++++++++++++=====---:.           |
|                .::---========+++++++%%+++++++++=======----:.               |
|                          ..:::------**--------:::..                        |
+----------------------------------------------------------------------------+
80 mm long, 1.67 mm across. Blank is clear, and .:-=+*#%@ rises to 2973 MPa.

== sound ==
load case   load  tilt  peak   at  width  approach  touching    clear    along
              kN  mrad   MPa   mm     mm        µm   patches  patches  patches
rated wind    80   0.1  1858  0.8   1.46      59.8     16030    16738     1024

Worst case, rated wind:
+----------------------------------------------------------------------------+
|                         .:--====+++++++++++=====-:.                        |
|                 :-==++***#######%%%%%%%%%%%%######****++==-.               |
|              :-=++**####%%%%%%%@@@@@@@@@@@@@@%%%%%%####***++=-.            |
|            :-=++**###%%%%%@@@@@@@@@@@@@@@@@@@@@@@@%%%%%###**++=-           |
|            :==+***###%%%%@@@@@@@@@@@@@@@@@@@@@@@@@%%%%%###**++=-.          |
|            :-=++**###%%%%%@@@@@@@@@@@@@@@@@@@@@@@@%%%%%###**++=-           |
|              :-=++**####%%%%%%%@@@@@@@@@@@@@@%%%%%%####***++=-.            |
|                 :-==++***#######%%%%%%%%%%%%######****++==-.               |
|                         .:--====+++++++++++=====-:.                        |
+----------------------------------------------------------------------------+
80 mm long, 1.67 mm across. Blank is clear, and .:-=+*#%@ rises to 1858 MPa.

== Ranking ==
profile    worst peak  load case
sound        1858 MPa  rated wind
scratched    2973 MPa  rated wind  spike, unsettled

spike: a peak is too narrow for the grid, as at a corner or a burr in the profile.
unsettled: the peak still depends on the grid, so the profile can't be recommended.

Recommended: sound, with a worst-case peak of 1858 MPa.
