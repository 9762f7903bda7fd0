// Runs a whole study: each profile under each load case, refined if the study asks for that.
import parallel
import ./batches
import ./outcome { Trial }
import ./problem { Problem }
import ./refinement { refinement_of }
import ./sampled { Sampled }
import ./study { LoadCase, MostRows, Study }

// Returns the study's cases, profile by profile.
fn problems_of(study: read Study, profiles: [Sampled]) -> List<Problem> {
  claim result.size == profiles.size * study.load_cases.size
  claim every number, problem in result {
    identical(
      problem,
      study_case(
        study,
        profiles[number / study.load_cases.size],
        study.load_cases[number % study.load_cases.size],
      ),
    )
  }

  count = study.load_cases.size
  List.filled_by(
    profiles.size * count,
    number => study_case(study, profiles[number / count], study.load_cases[number % count]),
  )
}

fn study_case(study: Study, profile: read Sampled, load_case: read LoadCase) -> Problem {
  Problem { bearing: study.bearing(), profile, load_case, settings: study.solver }
}

// The trial is that of this profile, under each of the study's load cases in turn.
spec fn is_trial_of(trial: Trial, study: Study, profile: Sampled) -> Bool {
  trial.outcomes.size == study.load_cases.size and every c, outcome in trial.outcomes {
    study_case(study, profile, study.load_cases[c]).can_end_in(outcome)
  }
}

// Solves every case on `patches_along` rows, and refines none.
fn solve_unrefined(study: Study, map_cells: Size) -> List<Trial> {
  // There's one outcome for each profile and load case.
  claim result.size == study.profiles.size
  claim every trial in result { trial.outcomes.size == study.load_cases.size }

  // One that converged solves the case whose place it's in.
  claim every p, trial in result {
    is_trial_of(
      trial,
      study,
      Sampled(study.profiles[p].shape, study.bearing(), study.solver.patches_along),
    )
  }

  bearing = study.bearing()
  profiles =
    study.profiles.map(profile => Sampled(profile.shape, bearing, study.solver.patches_along))
  problems = problems_of(study, profiles)
  var outcomes = batches.solve_all(problems, bearing, map_cells)
  var trials = List.filled(profiles.size, Trial { outcomes: [] })
  for p in reverse 0..profiles.size {
    invariant outcomes.size == p * study.load_cases.size
    invariant every number, outcome in outcomes { problems[number].can_end_in(outcome) }
    invariant every done in p..profiles.size { is_trial_of(trials[done], study, profiles[done]) }

    trials[p].outcomes = outcomes.split_off(p * study.load_cases.size)
  }

  trials
}

// Each case goes at its own pace, since most stop on one of their first grids.
fn refined_trial(study: Study, p: Size, most_rows: MostRows, map_cells: Size) -> Trial {
  claim result.outcomes.size == study.load_cases.size
  claim every c, outcome in result.outcomes {
    refinement_of(study, p, c).can_end_in(outcome, most_rows)
  }

  outcomes = parallel.filled_by(study.load_cases.size, c => {
    refinement_of(study, p, c).settle(most_rows, map_cells)
  })

  Trial { outcomes }
}

// Returns a trial for each profile, in the study's order. The cases are solved on all cores.
// `map_cells` is how many cells long the sheet's maps are, or 0 if there's no sheet.
pub fn run(study: Study, map_cells: Size = 0) -> List<Trial> {
  // There's one outcome for each profile and load case.
  claim result.size == study.profiles.size
  claim every trial in result { trial.outcomes.size == study.load_cases.size }

  // One that converged solves the case whose place it's in, on the rows that were asked for, and
  // has any edge peak marked.
  claim if study.solver.max_patches_along is none {
    every p, trial in result {
      is_trial_of(
        trial,
        study,
        Sampled(study.profiles[p].shape, study.bearing(), study.solver.patches_along),
      )
    }
  }

  // Or else it does so on the rows that it was refined to, and has settled or is marked unsettled.
  claim if study.solver.max_patches_along is some(most) {
    every p, trial in result {
      every c, outcome in trial.outcomes { refinement_of(study, p, c).can_end_in(outcome, most) }
    }
  }

  most_rows = study.solver.max_patches_along else return solve_unrefined(study, map_cells)
  parallel.filled_by(study.profiles.size, p => refined_trial(study, p, most_rows, map_cells))
}
