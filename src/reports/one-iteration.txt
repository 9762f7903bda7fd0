== crown ==
load case   load  tilt  peak  at  width  approach  touching    clear
              kN  mrad   MPa  mm     mm        µm   patches  patches
rated wind    80   0.2     -   -      -         -         -        -  no convergence after 1 iteration: the surfaces still overlap, or part under pressure

== Ranking ==
profile  worst peak  load case
crown             -  -          ruled out: a load case didn't converge

No recommendation: every profile has a load case that didn't converge.
