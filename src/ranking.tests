import ./outcome { Outcome }
import ./samples { summary_with, unsettled_with }

// Makes load cases, where true is a reference case.
fn cases_of(marks: [Bool]) -> List<LoadCase> {
  marks.map(reference => LoadCase { name: "case", load_kn: 1.0, reference })
}

const ordinary = cases_of([false, false, false])

// Makes a trial with these peaks, where none is a load case that failed.
fn trial_of(peaks: [Int?]) -> Trial {
  Trial {
    outcomes: peaks.map(peak => {
      if peak is some(mpa) {
        Outcome.accepted(summary_with([F64(mpa)]))
      } else {
        Outcome.failed(:wider_than_roller, rows: 32)
      }
    }),
  }
}

test "the worst case decides, and not the average or the best" {
  trials = [trial_of([100, 900, 100]), trial_of([800, 700, 750]), trial_of([50, 50, 801])]
  expect worst_case(ordinary, trials[0]) == Worst { load_case: 1, peak: 900.0 }
  expect recommend(ordinary, trials) == 1
}

test "one failed load case rules a profile out, however low its other peaks are" {
  ruled_out = each(trial_of([none, 1]), trial_of([1, none]))
  expect recommend(ordinary, [ruled_out, trial_of([900, 900])]) == 1
  expect recommend(ordinary, [trial_of([900, 900]), ruled_out]) == 0
  expect recommend(ordinary, [ruled_out]) is none
}

test "a tie goes to the first profile or load case" {
  expect recommend(ordinary, [trial_of([9]), trial_of([5]), trial_of([5])]) == 1
  expect worst_case(ordinary, trial_of([1, 5, 5]))?.load_case == 1
}

test "a profile that was never loaded isn't recommended" {
  expect recommend(ordinary, []) is none
  expect recommend(ordinary, [trial_of([])]) is none
}

test "the order runs from the lowest worst case up, with ties and the ruled out as they were given" {
  peaks: List<List<Int?>> = [[1, none], [9, 2], [5, 5], [none, 1], [1, 7], [5, 1]]
  expect order(ordinary, peaks.map(trial_of)) == [2, 5, 4, 1, 0, 3]
  expect order(ordinary, []) == []
}

// Adds a last load case, which is unsettled at this peak.
fn Trial.and_unsettled(self, peak: Pressure) -> Trial {
  Trial { outcomes: @outcomes + [unsettled_with([peak])] }
}

test "an unsettled case keeps a profile from being recommended, even if it isn't the worst" {
  doubtful = trial_of([5]).and_unsettled(each(1.0, 9.0))
  expect recommend(ordinary, [doubtful, trial_of([900, 900])]) == 1
  expect recommend(ordinary, [trial_of([900, 900]), doubtful]) == 0
  expect recommend(ordinary, [doubtful]) is none
}

test "an unsettled case may be the worst" {
  expect worst_case(ordinary, trial_of([5]).and_unsettled(9.0)) == Worst { load_case: 1, peak: 9.0 }
}

test "unsettled profiles are ranked between the settled and the ruled out" {
  trials = [
    trial_of([none]).and_unsettled(9.0),
    trial_of([1]).and_unsettled(7.0),
    trial_of([none, 1]),
    trial_of([900, 1]),
    trial_of([5]).and_unsettled(1.0),
    trial_of([1]).and_unsettled(5.0),
    trial_of([800, 1]),
  ]

  expect order(ordinary, trials) == [6, 3, 4, 5, 1, 0, 2]
}

test "a reference case is never the worst, wherever it's listed and even if it ties" {
  trial = trial_of([900, 500, 900])
  expect worst_case(cases_of([true, false, false]), trial) == Worst { load_case: 2, peak: 900.0 }
  expect worst_case(cases_of([false, true, true]), trial) == Worst { load_case: 0, peak: 900.0 }
  expect worst_case(cases_of([true, false, true]), trial) == Worst { load_case: 1, peak: 500.0 }
}

test "a reference case's peak neither decides the ranking nor breaks a tie" {
  trials = [trial_of([7, 8]), trial_of([5, 900]), trial_of([5, 10])]
  expect order(ordinary, trials) == [0, 2, 1]
  expect order(cases_of([false, true]), trials) == [1, 2, 0]
  expect recommend(cases_of([false, true]), trials) == 1
}

test "a reference case that fails or is unsettled still keeps its profile from being recommended" {
  load_cases = cases_of([false, true])
  (failed, doubtful) = (trial_of([1, none]), trial_of([5]).and_unsettled(9.0))
  expect worst_case(load_cases, failed) is none
  expect worst_case(load_cases, doubtful) == Worst { load_case: 0, peak: 5.0 }
  expect recommend(load_cases, [failed, doubtful]) is none
  expect order(load_cases, [failed, doubtful, trial_of([900, 900])]) == [2, 1, 0]
}
