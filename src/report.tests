import ./analysis
import ./pressure_map
import ./profile { Crown, Shape }
import ./samples {
  contact_with, refined_study_json, study_json, summary_with, unsettled_with, with_reference_case,
}
import ./study { Profile }

fn accepted(by_rows: [F64]) -> Outcome { :accepted(summary_with(by_rows)) }

test "the report lists each case, and ranks a failed profile last" {
  trials = [
    Trial {
      outcomes: [accepted([1.0, 2.0, 1.0]), :failed(:unsolved(:gaps, iterations: 7), rows: 32)],
    },
    Trial { outcomes: [accepted([0.0, 900.0, 0.0]), accepted([0.0, 10.0, 1200.4])] },
  ]

  expect text(study.parse(study_json), trials) == """
    == straight ==
    load case  load  tilt  peak   at  width  approach  touching    clear
                 kN  mrad   MPa   mm     mm        µm   patches  patches
    rated        60     0     2  0.0   2.00       0.0         6        0  edge peak, spike, coarse
    gust         90   0.4     -    -      -         -         -        -  no convergence after 7 iterations: the surfaces still overlap, or part under pressure

    == log ==
    load case  load  tilt  peak   at  width  approach  touching    clear
                 kN  mrad   MPa   mm     mm        µm   patches  patches
    rated        60     0   900  0.0   2.00       0.0         2        4  spike, coarse
    gust         90   0.4  1200  1.0   2.00       0.0         4        2  edge peak, coarse

    Worst case, gust:
    {pressure_map.text(contact_with([0.0, 10.0, 1200.4]), 1200.4)}
    == Ranking ==
    profile   worst peak  load case
    log         1200 MPa  gust       edge peak, spike, coarse
    straight           -  -          ruled out: a load case didn't converge

    edge peak: pressure climbs into an end of the roller, and will be higher there on a finer grid.
    spike: a peak is too narrow for the grid, as at a corner or a burr in the profile.
    coarse: the contact is under 8 patches long or wide, so use a finer grid.

    Recommended: log, with a worst-case peak of 1200 MPa, which may be too low (edge peak, spike, coarse).

    """
}

test "the ranking is printed from the lowest worst-case peak up, and its first is recommended" {
  profiles =
    ["middling", "failed", "worst", "best"].map(name => Profile { name, shape: Shape.straight })
  trials = [
    Trial { outcomes: [accepted([1000.0]), accepted([20.0])] },
    Trial { outcomes: [:failed(:wider_than_roller, rows: 32), accepted([1.0])] },
    Trial { outcomes: [accepted([10.0]), accepted([1000.4])] },
    Trial { outcomes: [accepted([800.0]), accepted([900.0])] },
  ]

  printed = text(Study { ..study.parse(study_json), profiles }, trials)
  expect printed.contains("""
    == Ranking ==
    profile   worst peak  load case
    best         900 MPa  gust       edge peak, coarse
    middling    1000 MPa  rated      edge peak, coarse
    worst       1000 MPa  gust       edge peak, coarse
    failed             -  -          ruled out: a load case didn't converge

    """)
  expect printed.contains("\nRecommended: best, with a worst-case peak of 900 MPa")
}

test "nothing is recommended if every profile has a failure" {
  failed = Trial { outcomes: [accepted([1.0]), :failed(:wider_than_roller, rows: 32)] }
  expect verdict(study.parse(study_json), [failed, failed])
    == "No recommendation: every profile has a load case that didn't converge."
}

test "a refined study's report gives each case's rows, and the peaks of those that didn't settle" {
  trials = [
    Trial { outcomes: [unsettled_with([7.0, 8.0, 9.0]), :failed(:wider_than_roller, rows: 64)] },
    Trial { outcomes: [unsettled_with([1.0, 2.0, 3.0]), unsettled_with([80.4, 60.6, 50.0])] },
  ]

  expect text(study.parse(refined_study_json), trials) == """
    == straight ==
    load case  load  tilt  peak   at  width  approach  touching    clear    along
                 kN  mrad   MPa   mm     mm        µm   patches  patches  patches
    rated        60     0     9  0.0   2.00       0.0         2        0        1  edge peak, coarse, unsettled
    gust         90   0.4     -    -      -         -         -        -       64  no convergence: the contact would be as wide as the roller
    rated didn't settle: 7, 8, 9 MPa.

    == log ==
    load case  load  tilt  peak   at  width  approach  touching    clear    along
                 kN  mrad   MPa   mm     mm        µm   patches  patches  patches
    rated        60     0     3  0.0   2.00       0.0         2        0        1  edge peak, coarse, unsettled
    gust         90   0.4    50  0.0   2.00       0.0         2        0        1  edge peak, coarse, unsettled
    rated didn't settle: 1, 2, 3 MPa.
    gust didn't settle: 80, 61, 50 MPa.

    Worst case, gust:
    {pressure_map.text(contact_with([50.0]), 50.0)}
    == Ranking ==
    profile   worst peak  load case
    log           50 MPa  gust       edge peak, coarse, unsettled
    straight           -  -          ruled out: a load case didn't converge

    edge peak: pressure climbs into an end of the roller, and will be higher there on a finer grid.
    coarse: the contact is under 8 patches long or wide, so use a finer grid.
    unsettled: the peak still depends on the grid, so the profile can't be recommended.

    No recommendation: every profile has a load case that didn't converge or didn't settle.

    """
}

test "a ruled-out profile's unsettled case is explained, but doesn't change the last line" {
  failed = Trial { outcomes: [unsettled_with([1.0]), :failed(:wider_than_roller, rows: 32)] }
  expect text(study.parse(refined_study_json), [failed, failed]).ends_with("""
    unsettled: the peak still depends on the grid, so the profile can't be recommended.

    No recommendation: every profile has a load case that didn't converge.

    """)
}

test "a case with no warning can be unsettled" {
  by_rows =
    [0.0, 0.5, 2.5, 3.95, 4.0, 4.0, 3.95, 2.5, 0.5, 0.0].flat_map(peak => List.filled(4, peak))
  smooth = summary_with(by_rows, half_columns: 4)
  trial = Trial { outcomes: [:accepted(smooth), :unsettled(smooth, [2.0, 3.0, 4.0])] }
  printed = text(study.parse(refined_study_json), [trial])
  expect printed.contains("  10  unsettled\ngust didn't settle: 2, 3, 4 MPa.\n")
  expect printed.contains(" MPa  rated      unsettled\n\nunsettled: the peak still depends")
  expect printed.contains(" can't be recommended.\n\nNo recommendation: ")
}

test "a reference case keeps its place in a table and is marked there, however it ended" {
  given = study.parse(with_reference_case(refined_study_json, "rated"))
  outcome =
    each(accepted([9.0]), unsettled_with([9.0]), Outcome.failed(:wider_than_roller, rows: 32))
  rows = cases_table(given, Trial { outcomes: [outcome, accepted([5.0])] }).lines()
  expect rows.size == 4
  expect rows[2].starts_with("rated (reference)    60     0  ")
  expect rows[3].starts_with("gust                 90   0.4     5  ")
}

test "the map, the ranking and the last line pass over a reference case, but keep its warning" {
  trial = Trial { outcomes: [accepted([0.0, 10.0, 1200.0]), accepted([900.0])] }
  expect text(study.parse(with_reference_case(study_json, "rated")), [trial]).ends_with("""
    Worst case, gust:
    {pressure_map.text(contact_with([900.0]), 900.0)}
    == Ranking ==
    profile   worst peak  load case
    straight     900 MPa  gust       edge peak, coarse

    edge peak: pressure climbs into an end of the roller, and will be higher there on a finer grid.
    coarse: the contact is under 8 patches long or wide, so use a finer grid.

    Recommended: straight, with a worst-case peak of 900 MPa, which may be too low (edge peak, coarse).

    """)
}

test "a reference case that fails or is unsettled leaves nothing to recommend, and the report says so" {
  trials = [
    Trial { outcomes: [accepted([1.0]), :failed(:wider_than_roller, rows: 64)] },
    Trial { outcomes: [accepted([5.0]), unsettled_with([7.0, 8.0, 9.0])] },
  ]

  printed = text(study.parse(with_reference_case(refined_study_json, "gust")), trials)
  expect printed.count("Worst case") == 1
  expect printed.contains("\ngust didn't settle: 7, 8, 9 MPa.\n\nWorst case, rated:\n")
  expect printed.contains("""
    log            5 MPa  rated      edge peak, coarse, unsettled
    straight           -  -          ruled out: a load case didn't converge

    """)
  expect printed.ends_with(" has a load case that didn't converge or didn't settle.\n")
}

// A table's words, without the marks and the padding that they add.
fn unmarked(table: Str) -> Text { table.replace("(reference)", "").words().list().join(" ") }

test "marking cases changes no table's numbers, and gives the worst case of a study without them" (
  drawn: [(u8, i8, Bool); 3],
  kept: u8,
  is_refined: Bool,
) {
  var marked = study.parse(if is_refined { refined_study_json } else { study_json })
  marked.profiles[0].shape = :crowned(Crown { radius_mm: 6000.0 })
  marked.load_cases = List.filled_by(3, c => LoadCase {
    name: "case {c}",
    load_kn: 1.0 + F64(drawn[c].0),
    misalignment_mrad: F64(drawn[c].1) / 100.0,
    reference: drawn[c].2 and c != Int(kept) % 3,
  })

  plain = Study {
    ..marked,
    load_cases: marked.load_cases.map(case => LoadCase { ..case, reference: false }),
  }

  without = Study { ..marked, load_cases: marked.load_cases.filter(case => not case.reference) }
  (trials, plain_trials, trials_without) =
    (analysis.run(marked), analysis.run(plain), analysis.run(without))
  for p, trial in trials {
    expect unmarked(cases_table(marked, trial)) == unmarked(cases_table(plain, plain_trials[p]))
    expect ranking_row(marked, trials, p)[..3] == ranking_row(without, trials_without, p)[..3]
  }
}
