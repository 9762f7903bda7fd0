// Chooses the profile to recommend. A reference case's peak has no say in that, but like any other
// case, it has to converge and settle.
import ./contact { Pressure }
import ./outcome { Trial }
import ./study { LoadCase }

// A profile's highest peak apart from its reference cases, and the position of the load case that
// causes it.
pub data Worst { load_case: Size, peak: Pressure }

// There's a load case at this position, and it isn't for reference.
spec fn is_compared(load_cases: [LoadCase], c: Int) -> Bool {
  0 <= c < load_cases.size and not load_cases[c].reference
}

// This is so of every trial of a study that was read.
spec fn has_a_compared_case(load_cases: [LoadCase], trial: Trial) -> Bool {
  any c in 0..trial.outcomes.size { is_compared(load_cases, c) }
}

// No load case failed, whether or not it's for reference.
spec fn has_converged(load_cases: [LoadCase], trial: Trial) -> Bool {
  has_a_compared_case(load_cases, trial)
    and every outcome in trial.outcomes { outcome is not :failed(_, _) }
}

// No load case failed or is unsettled, whether or not it's for reference.
spec fn is_eligible(load_cases: [LoadCase], trial: Trial) -> Bool {
  has_a_compared_case(load_cases, trial)
    and every outcome in trial.outcomes { outcome is :accepted(_) }
}

// Only a reference case may have a higher peak than `limit`.
spec fn stays_under(load_cases: [LoadCase], trial: Trial, limit: F64) -> Bool {
  every c, outcome in trial.outcomes {
    if is_compared(load_cases, c) and outcome.summary() is some(solved) { solved.peak <= limit }
  }
}

// Returns none if any load case failed, since that rules the profile out.
pub fn worst_case(load_cases: [LoadCase], trial: Trial) -> Worst? {
  claim (result is not none) == has_converged(load_cases, trial)
  claim if result is some(worst) { stays_under(load_cases, trial, worst.peak) }
  claim if result is some(worst) {
    worst.load_case < trial.outcomes.size
      and trial.outcomes[worst.load_case].summary() is some(solved)
      and solved.peak == worst.peak
  }

  // A reference case is never a profile's worst case.
  claim if result is some(worst) { not load_cases[worst.load_case].reference }

  var worst: Worst? = none
  for load_case, outcome in trial.outcomes {
    // The worst so far is as high as any case that's been compared.
    invariant every done in 0..load_case {
      trial.outcomes[done].summary() is some(seen)
        and if is_compared(load_cases, done) { worst is some(so_far) and seen.peak <= so_far.peak }
    }

    solved = outcome.summary() else return none
    if load_cases[load_case].reference { continue }
    peak = solved.peak
    if worst is some(so_far) and so_far.peak >= peak { continue }
    worst = Worst { load_case, peak }
  }

  worst
}

// Of the profiles with no failed or unsettled load case, returns the position of the one with the
// lowest worst-case peak, and the first if they tie.
pub fn recommend(load_cases: [LoadCase], trials: [Trial]) -> Size? {
  // A profile with a failed or unsettled load case is never recommended, and otherwise one always
  // is.
  claim if result is some(best) { best < trials.size and is_eligible(load_cases, trials[best]) }
  claim (result is none) == every trial in trials { not is_eligible(load_cases, trial) }
  claim if result is some(best) {
    worst_case(load_cases, trials[best]) is some(chosen) and every i in 0..trials.size {
      if is_eligible(load_cases, trials[i]) and worst_case(load_cases, trials[i]) is some(other) {
        chosen.peak <= other.peak and (i >= best or chosen.peak < other.peak)
      }
    }
  }

  var best: Size? = none, lowest: Pressure = 0.0
  for i, trial in trials {
    invariant if best is some(at) {
      at < i
        and is_eligible(load_cases, trials[at])
        and worst_case(load_cases, trials[at]) is some(chosen)
        and chosen.peak == lowest
    }

    invariant every j in 0..i {
      if is_eligible(load_cases, trials[j]) and worst_case(load_cases, trials[j]) is some(other) {
        best is some(at) and lowest <= other.peak and (j >= at or lowest < other.peak)
      }
    }

    if trial.has_an_unsettled_case() { continue }
    worst = worst_case(load_cases, trial) else continue
    if best is none or worst.peak < lowest {
      best = i
      lowest = worst.peak
    }
  }

  best
}

// Only `b` is ruled out, or only `b` has an unsettled case, or else `a` has the lower worst-case
// peak. If neither is better, the one that the study lists first is ahead.
spec fn is_ahead(load_cases: [LoadCase], trials: [Trial], a: Int, b: Int) -> Bool {
  require 0 <= a < trials.size, 0 <= b < trials.size

  match (worst_case(load_cases, trials[a]), worst_case(load_cases, trials[b])) {
    (some(first), some(second)) => if is_eligible(load_cases, trials[a])
        == is_eligible(load_cases, trials[b]) {
      first.peak < second.peak or (first.peak == second.peak and a < b)
    } else {
      is_eligible(load_cases, trials[a])
    }
    (some(_), none) => true
    (none, some(_)) => false
    (none, none) => a < b
  }
}

// Ranks by group, and then by peak. The ruled out all tie, even if some have unsettled cases.
fn sort_key(load_cases: [LoadCase], trial: Trial) -> (Int, F64) {
  worst = worst_case(load_cases, trial) else return (2, 0.0)
  (if trial.has_an_unsettled_case() { 1 } else { 0 }, worst.peak)
}

// Returns the profiles' positions, from the best to the worst.
pub fn order(load_cases: [LoadCase], trials: [Trial]) -> List<Int> {
  claim is_permutation(result, range_list(0, trials.size))
  claim every later in 0..result.size {
    every earlier in 0..later { is_ahead(load_cases, trials, result[earlier], result[later]) }
  }

  // The ranking never contradicts the recommendation.
  claim if recommend(load_cases, trials) is some(best) { result[0] == best }

  keys = trials.map(trial => sort_key(load_cases, trial))
  ranked = List.filled_by(trials.size, i => i).sorted_by(i => keys[i])
  prove every later in 1..ranked.size { is_ahead(load_cases, trials, ranked[0], ranked[later]) }
  prove every best in 0..trials.size {
    if recommend(load_cases, trials) == best { ranked[0] == best }
  }

  ranked
}
