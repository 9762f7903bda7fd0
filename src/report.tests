import ./pressure_map
import ./samples { contact_with, study_json, summary_with }

fn converged(half: [F64]) -> Outcome { :converged(summary_with(half)) }

test "the report lists each case, and ranks a failed profile last" {
  trials = [
    Trial { outcomes: [converged([1.0, 2.0, 1.0]), :failed(:unsolved(:gaps, iterations: 7))] },
    Trial { outcomes: [converged([0.0, 900.0, 0.0]), converged([0.0, 10.0, 1200.4])] },
  ]

  expect text(study.parse(study_json), trials) == """
    == straight ==
    load case  load  tilt  peak   at  width  approach  touching    clear
                 kN  mrad   MPa   mm     mm        µm   patches  patches
    rated        60     0     2  0.0   2.00       0.0         6        0  spike, coarse
    gust         90   0.4     -    -      -         -         -        -  no convergence after 7 iterations: the surfaces still overlap, or part under pressure

    == log ==
    load case  load  tilt  peak   at  width  approach  touching    clear
                 kN  mrad   MPa   mm     mm        µm   patches  patches
    rated        60     0   900  0.0   2.00       0.0         2        4  spike, coarse
    gust         90   0.4  1200  1.0   2.00       0.0         4        2  edge peak, coarse

    Worst case, gust:
    {pressure_map.text(contact_with([0.0, 10.0, 1200.4]), 1200.4)}
    == Ranking ==
    profile   worst peak  load case
    log         1200 MPa  gust       edge peak, spike, coarse
    straight           -  -          ruled out: a load case didn't converge

    edge peak: pressure climbs into an end of the roller, and will be higher there on a finer grid.
    spike: the peak is too narrow for the grid, as at a corner in the profile.
    coarse: the contact is under 8 patches long or wide, so use a finer grid.

    Recommended: log, with a worst-case peak of 1200 MPa, which may be too low (edge peak, spike, coarse).

    """
}

test "nothing is recommended if every profile has a failure" {
  failed = Trial { outcomes: [converged([1.0]), :failed(:wider_than_roller)] }
  expect verdict(study.parse(study_json), [failed, failed])
    == "No recommendation: every profile has a load case that didn't converge."
}
