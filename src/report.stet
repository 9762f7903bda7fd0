// The report that's printed: a table and a map for each profile, then the ranking and the
// recommendation.
import unicode
import ./analysis { Failure, Outcome, Trial }
import ./caveat { Caveat }
import ./ranking
import ./study { LoadCase, Study }

pub fn describe_failure(failure: Failure) -> Text {
  match failure {
    :unsolved(flaw, iterations) =>
      "no convergence after {iterations.with_noun("iteration", "iterations")}: {flaw.message}"
    :wider_than_roller => "no convergence: the contact would be as wide as the roller"
  }
}

spec fn has_a_caveat(trial: Trial) -> Bool {
  any outcome in trial.outcomes {
    outcome.summary() is some(solved) and solved.caveats.size > 0
  }
}

fn caveats_of(trial: Trial) -> List<Caveat> {
  claim (result.size > 0) == has_a_caveat(trial)

  Caveat.all.filter(
    wanted => trial.outcomes.any(
      outcome => outcome.summary() is some(solved) and solved.caveats.has(wanted)
    )
  )
}

fn labels(caveats: [Caveat]) -> Text { caveats.map(each => each.label).join(", ") }

fn case_row(load_case: LoadCase, outcome: Outcome) -> List<Text> {
  given: List<Text> = [load_case.name, "{load_case.load_kn}", "{load_case.misalignment_mrad}"]
  found: List<Text> = match outcome {
    :converged(solved) | :unsettled(solved, _) => [
      solved.peak.to_fixed(0),
      solved.peak_position.to_fixed(1),
      solved.width().to_fixed(2),
      (1000.0 * solved.approach).to_fixed(1),
      "{solved.touching}",
      "{solved.clear}",
      labels(solved.caveats),
    ]
    :failed(failure, _) => List<Text>.filled(6, "-") + [describe_failure(failure)]
  }

  given + found
}

fn cases_table(load_cases: [LoadCase], trial: Trial) -> Text {
  var rows: List<List<Text>> = [
    ["load case", "load", "tilt", "peak", "at", "width", "approach", "touching", "clear"],
    ["", "kN", "mrad", "MPa", "mm", "mm", "µm", "patches", "patches"],
  ]

  for i, outcome in trial.outcomes { rows.push(case_row(load_cases[i], outcome)) }
  unicode.format_table(rows, [unicode.Align.left] + List.filled(8, unicode.Align.right))
}

fn ranking_row(study: Study, trials: [Trial], profile: Size) -> List<Text> {
  claim result.size == 4 and result[0] == study.profiles[profile].name
  claim if ranking.worst_case(trials[profile]) is some(worst) {
    result[1] == "{worst.peak.to_fixed(0)} MPa"
      and result[2] == study.load_cases[worst.load_case].name
  }

  name = study.profiles[profile].name
  worst = ranking.worst_case(trials[profile])
    else return [name, "-", "-", "ruled out: a load case didn't converge"]
  [
    name,
    "{worst.peak.to_fixed(0)} MPa",
    study.load_cases[worst.load_case].name,
    labels(caveats_of(trials[profile])),
  ]
}

fn ranking_rows(study: Study, trials: [Trial]) -> List<List<Text>> {
  // Below the heading, each profile has one row, in the ranking's order.
  claim result.size == trials.size + 1
  claim every place, profile in ranking.order(trials) {
    result[place + 1] == ranking_row(study, trials, profile)
  }

  heading: List<List<Text>> = [["profile", "worst peak", "load case"]]
  heading + ranking.order(trials).map(profile => ranking_row(study, trials, profile))
}

fn ranking_table(study: Study, trials: [Trial]) -> Text {
  unicode.format_table(ranking_rows(study, trials), [:left, :right])
}

// Says which profile is recommended, in one sentence.
pub fn verdict(study: Study, trials: [Trial]) -> Text {
  claim if ranking.recommend(trials) is some(best) {
    ranking.worst_case(trials[best]) is some(worst)
      and result.starts_with(
        "Recommended: {study.profiles[best].name}, with a worst-case peak of {worst.peak.to_fixed(0)} MPa"
      )
  } else {
    result.starts_with("No recommendation")
  }

  // A warning on any of its load cases reaches the verdict.
  claim if ranking.recommend(trials) is some(best) and has_a_caveat(trials[best]) {
    result.contains(", which may be too low (")
  }

  best = ranking.recommend(trials)
    else return "No recommendation: every profile has a load case that didn't converge."
  worst = ranking.worst_case(trials[best]) else panic("a recommended profile has a worst case")
  caveats = caveats_of(trials[best])
  warning: Text = if caveats.is_empty() { "" } else { ", which may be too low ({labels(caveats)})" }
  "Recommended: {study.profiles[best].name}, with a worst-case peak of {worst.peak.to_fixed(0)} MPa{warning}."
}

pub fn text(study: Study, trials: [Trial]) -> Text {
  claim result.contains("== Ranking ==\n{ranking_table(study, trials)}\n")
  claim result.ends_with("{verdict(study, trials)}\n")

  var out = ""
  for i, trial in trials {
    out.add("== {study.profiles[i].name} ==\n{cases_table(study.load_cases, trial)}\n")
    if ranking.worst_case(trial) is some(worst)
        and trial.outcomes[worst.load_case].summary() is some(solved) {
      out.add("Worst case, {study.load_cases[worst.load_case].name}:\n{solved.terminal_map}\n")
    }
  }

  out.add("== Ranking ==\n{ranking_table(study, trials)}\n")
  caveats = Caveat.all.filter(wanted => trials.any(trial => caveats_of(trial).has(wanted)))
  for each in caveats { out.add("{each.label}: {each.explanation}.\n") }
  if not caveats.is_empty() { out.add("\n") }
  out.add("{verdict(study, trials)}\n")
  out
}
