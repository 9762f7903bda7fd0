== burred ==
load case   load  tilt  peak   at  width  approach  touching    clear
              kN  mrad   MPa   mm     mm        µm   patches  patches
rated wind    80   0.1  1817  1.0   1.46      58.0      8246     8138  spike

Worst case, rated wind:
+----------------------------------------------------------------------------+
|                         ..:--=======+++========-::.                        |
|                .--=+++****#######%%%%%%%%%%#######****++==-:               |
|             :-=++***####%%%%%%%@@@@@@@@@@@@@@%%%%%%%####**+++=-.           |
|           :-=++**###%%%%%@@@@@@@@@@@@@@@@@@@@@@@@@@%%%%####**++=-:         |
|           :==++**###%%%%%@@@@@@@@@@@@@@@@@@@@@@@@@@%%%%%###**++=-:         |
|           :-=++**###%%%%%@@@@@@@@@@@@@@@@@@@@@@@@@@%%%%####**++=-:         |
|             :-=++***####%%%%%%%@@@@@@@@@@@@@@%%%%%%%####**+++=-.           |
|                .--=+++****#######%%%%%%%%%%#######****++==-:               |
|                         ..:--=======+++========-::.                        |
+----------------------------------------------------------------------------+
80 mm long, 1.67 mm across. Blank is clear, and .:-=+*#%@ rises to 1817 MPa.

== clean ==
load case   load  tilt  peak   at  width  approach  touching    clear
              kN  mrad   MPa   mm     mm        µm   patches  patches
rated wind    80   0.1  1859  1.0   1.46      59.8      8018     8366

Worst case, rated wind:
+----------------------------------------------------------------------------+
|                         .:--====+++++++++++=====-:.                        |
|                 :-==++****######%%%%%%%%%%%#######****++==:.               |
|              :-=++**####%%%%%%%@@@@@@@@@@@@@@%%%%%%####***+==-.            |
|            :-=++**###%%%%%@@@@@@@@@@@@@@@@@@@@@@@@%%%%%###**++=-.          |
|            :==+***###%%%%@@@@@@@@@@@@@@@@@@@@@@@@@%%%%%###**++=-.          |
|            :-=++**###%%%%%@@@@@@@@@@@@@@@@@@@@@@@@%%%%%###**++=-.          |
|              :-=++**####%%%%%%%@@@@@@@@@@@@@@%%%%%%####***+==-.            |
|                 :-==++****######%%%%%%%%%%%#######****++==:.               |
|                         .:--====+++++++++++=====-:.                        |
+----------------------------------------------------------------------------+
80 mm long, 1.67 mm across. Blank is clear, and .:-=+*#%@ rises to 1859 MPa.

== Ranking ==
profile  worst peak  load case
burred     1817 MPa  rated wind  spike
clean      1859 MPa  rated wind

spike: a peak is too narrow for the grid, as at a corner or a burr in the profile.

Recommended: burred, with a worst-case peak of 1817 MPa, which may be too low (spike).
