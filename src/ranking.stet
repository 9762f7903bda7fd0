// Chooses the profile to recommend.
import ./analysis { Trial }
import ./contact { Pressure }

// A profile's highest peak, and the position of the load case that causes it.
pub data Worst { load_case: Size, peak: Pressure }

spec fn has_converged(trial: Trial) -> Bool {
  trial.outcomes.size > 0 and every outcome in trial.outcomes { outcome is not :failed(_, _) }
}

// No load case failed or is unsettled.
spec fn is_eligible(trial: Trial) -> Bool {
  trial.outcomes.size > 0 and every outcome in trial.outcomes { outcome is :converged(_) }
}

// No load case has a higher peak than `limit`.
spec fn stays_under(trial: Trial, limit: F64) -> Bool {
  every outcome in trial.outcomes {
    if outcome.summary() is some(solved) { solved.peak <= limit }
  }
}

// Returns none if any load case failed, since that one might have been the worst.
pub fn worst_case(trial: Trial) -> Worst? {
  claim (result is not none) == has_converged(trial)
  claim if result is some(worst) { stays_under(trial, worst.peak) }
  claim if result is some(worst) {
    worst.load_case < trial.outcomes.size
      and trial.outcomes[worst.load_case].summary() is some(solved)
      and solved.peak == worst.peak
  }

  var worst: Worst? = none
  for load_case, outcome in trial.outcomes {
    // The worst so far is as high as any case that's been seen.
    invariant every done in 0..load_case {
      trial.outcomes[done].summary() is some(seen)
        and worst is some(so_far)
        and seen.peak <= so_far.peak
    }

    solved = outcome.summary() else return none
    peak = solved.peak
    if worst is some(so_far) and so_far.peak >= peak { continue }
    worst = Worst { load_case, peak }
  }

  worst
}

// Of the profiles with no failed or unsettled load case, returns the position of the one with the
// lowest worst-case peak, and the first if they tie.
pub fn recommend(trials: [Trial]) -> Size? {
  // A profile with a failed or unsettled load case is never recommended, and otherwise one always
  // is.
  claim if result is some(best) { best < trials.size and is_eligible(trials[best]) }
  claim (result is none) == every trial in trials { not is_eligible(trial) }
  claim if result is some(best) {
    worst_case(trials[best]) is some(chosen) and every i in 0..trials.size {
      if is_eligible(trials[i]) and worst_case(trials[i]) is some(other) {
        chosen.peak <= other.peak and (i >= best or chosen.peak < other.peak)
      }
    }
  }

  var best: Size? = none, lowest: Pressure = 0.0
  for i, trial in trials {
    invariant if best is some(at) {
      at < i
        and is_eligible(trials[at])
        and worst_case(trials[at]) is some(chosen)
        and chosen.peak == lowest
    }

    invariant every j in 0..i {
      if is_eligible(trials[j]) and worst_case(trials[j]) is some(other) {
        best is some(at) and lowest <= other.peak and (j >= at or lowest < other.peak)
      }
    }

    if trial.has_an_unsettled_case() { continue }
    worst = worst_case(trial) else continue
    if best is none or worst.peak < lowest {
      best = i
      lowest = worst.peak
    }
  }

  best
}

// Only `b` is ruled out, or only `b` has an unsettled case, or else `a` has the lower worst-case
// peak. If neither is better, the one that the study lists first is ahead.
spec fn is_ahead(trials: [Trial], a: Int, b: Int) -> Bool {
  require 0 <= a < trials.size, 0 <= b < trials.size

  match (worst_case(trials[a]), worst_case(trials[b])) {
    (some(first), some(second)) => if is_eligible(trials[a]) == is_eligible(trials[b]) {
      first.peak < second.peak or (first.peak == second.peak and a < b)
    } else {
      is_eligible(trials[a])
    }
    (some(_), none) => true
    (none, some(_)) => false
    (none, none) => a < b
  }
}

// Ranks by group, and then by peak. The ruled out all tie, even if some have unsettled cases.
fn sort_key(trial: Trial) -> (Int, F64) {
  worst = worst_case(trial) else return (2, 0.0)
  (if trial.has_an_unsettled_case() { 1 } else { 0 }, worst.peak)
}

// Returns the profiles' positions, from the best to the worst.
pub fn order(trials: [Trial]) -> List<Int> {
  claim is_permutation(result, range_list(0, trials.size))
  claim every later in 0..result.size {
    every earlier in 0..later { is_ahead(trials, result[earlier], result[later]) }
  }

  // The ranking never contradicts the recommendation.
  claim if recommend(trials) is some(best) { result[0] == best }

  keys = trials.map(trial => sort_key(trial))
  ranked = List.filled_by(trials.size, i => i).sorted_by(i => keys[i])
  prove every later in 1..ranked.size { is_ahead(trials, ranked[0], ranked[later]) }
  prove every best in 0..trials.size {
    if recommend(trials) == best { ranked[0] == best }
  }

  ranked
}
