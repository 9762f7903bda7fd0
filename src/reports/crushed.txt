== straight ==
load case  load  tilt  peak  at  width  approach  touching    clear    along
             kN  mrad   MPa  mm     mm        µm   patches  patches  patches
crush        85     5     -   -      -         -         -        -       16  no convergence: the contact would be as wide as the roller

== Ranking ==
profile   worst peak  load case
straight           -  -          ruled out: a load case didn't converge

No recommendation: every profile has a load case that didn't converge.
