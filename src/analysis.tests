import ./samples { are_same_outcome, study_json, study_under }

// Runs a study, and expects each case to end just as it would if it were the only one.
fn run_as_if_alone(given: Study) -> List<Trial> {
  trials = run(given, map_cells: 16)
  expect trials.size == given.profiles.size
  for p, trial in trials {
    expect trial.outcomes.size == given.load_cases.size
    for c, outcome in trial.outcomes {
      alone = Study { ..given, profiles: [given.profiles[p]], load_cases: [given.load_cases[c]] }
      expect are_same_outcome(outcome, run(alone, map_cells: 16)[0].outcomes[0])
    }
  }

  trials
}

test "every profile is tried under every load case, in order" {
  for trial in run_as_if_alone(study.parse(study_json)) {
    for c, outcome in trial.outcomes {
      expect outcome is :accepted(solved) and solved.load == [60_000.0, 90_000.0][c]
    }
  }
}

test "cases whose grids are equal, or nearly so, all converge as they would alone" {
  nearly = 60.0 + each(1e-12, 1e-5, 0.5)
  for trial in run_as_if_alone(study_under([(60.0, 0.0), (nearly, 0.0), (60.0, 0.01)])) {
    expect trial.outcomes.all(outcome => outcome is :accepted(_))
  }
}

test "cases that fail, or need more grids than the rest, keep their places" {
  for trial in run_as_if_alone(study_under([(5.0, 3.0), (1e6, 0.0), (60.0, 0.0)])) {
    expect trial.outcomes is [:accepted(_), :failed(:wider_than_roller, 32), :accepted(_)]
  }
}
