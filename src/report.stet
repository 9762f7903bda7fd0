// The report that's printed: a table and a map for each profile, then the ranking and the
// recommendation.
import unicode
import ./marks { has_a_caveat }
import ./outcome { Failure, Outcome, Trial }
import ./ranking
import ./study { LoadCase, Study }

pub fn describe_failure(failure: Failure) -> Text {
  match failure {
    :unsolved(flaw, iterations) =>
      "no convergence after {iterations.with_noun("iteration", "iterations")}: {flaw.message}"
    :wider_than_roller => "no convergence: the contact would be as wide as the roller"
  }
}

// Only a study that's refined has the column `along`.
fn case_row(load_case: LoadCase, outcome: Outcome, is_refined: Bool) -> List<Text> {
  given: List<Text> = [load_case.label(), "{load_case.load_kn}", "{load_case.misalignment_mrad}"]
  along: List<Text> = if is_refined { ["{outcome.rows()}"] } else { [] }
  match outcome {
    :accepted(solved) | :unsettled(solved, _) => {
      found: List<Text> = [
        solved.peak.to_fixed(0),
        solved.peak_position.to_fixed(1),
        solved.width().to_fixed(2),
        (1000.0 * solved.approach).to_fixed(1),
        "{solved.touching}",
        "{solved.clear}",
      ]

      given + found + along + [marks.of_case(outcome).listed()]
    }
    :failed(failure, _) => given + List<Text>.filled(6, "-") + along + [describe_failure(failure)]
  }
}

fn cases_table(study: Study, trial: Trial) -> Text {
  var rows: List<List<Text>> = [
    ["load case", "load", "tilt", "peak", "at", "width", "approach", "touching", "clear"],
    ["", "kN", "mrad", "MPa", "mm", "mm", "µm", "patches", "patches"],
  ]

  if study.is_refined() {
    rows[0].push("along")
    rows[1].push("patches")
  }

  for i, outcome in trial.outcomes {
    rows.push(case_row(study.load_cases[i], outcome, study.is_refined()))
  }

  numbers = List.filled(rows[0].size - 1, unicode.Align.right)
  unicode.format_table(rows, [unicode.Align.left] + numbers)
}

// Gives each unsettled case a line, with its peak on every grid.
fn unsettled_lines(load_cases: [LoadCase], trial: Trial) -> Text {
  var out = ""
  for i, outcome in trial.outcomes {
    :unsettled(_, peaks) = outcome else continue
    listed = peaks.map(peak => peak.to_fixed(0)).join(", ")
    out.add("{load_cases[i].name} didn't settle: {listed} MPa.\n")
  }

  out
}

fn ranking_row(study: Study, trials: [Trial], profile: Size) -> List<Text> {
  claim result.size == 4 and result[0] == study.profiles[profile].name
  claim if ranking.worst_case(study.load_cases, trials[profile]) is some(worst) {
    result[1] == "{worst.peak.to_fixed(0)} MPa"
      and result[2] == study.load_cases[worst.load_case].name
  }

  name = study.profiles[profile].name
  worst = ranking.worst_case(study.load_cases, trials[profile])
    else return [name, "-", "-", "ruled out: a load case didn't converge"]
  [
    name,
    "{worst.peak.to_fixed(0)} MPa",
    study.load_cases[worst.load_case].name,
    marks.of_profile(trials[profile]).listed(),
  ]
}

fn ranking_rows(study: Study, trials: [Trial]) -> List<List<Text>> {
  // Below the heading, each profile has one row, in the ranking's order.
  claim result.size == trials.size + 1
  claim every place, profile in ranking.order(study.load_cases, trials) {
    result[place + 1] == ranking_row(study, trials, profile)
  }

  heading: List<List<Text>> = [["profile", "worst peak", "load case"]]
  heading
    + ranking.order(study.load_cases, trials).map(profile => ranking_row(study, trials, profile))
}

fn ranking_table(study: Study, trials: [Trial]) -> Text {
  unicode.format_table(ranking_rows(study, trials), [:left, :right])
}

// With none to recommend, a profile that isn't ruled out must have an unsettled case.
fn no_recommendation(study: Study, trials: [Trial]) -> Text {
  is_any_unsettled = trials.any(trial => ranking.worst_case(study.load_cases, trial) is not none)
  ending = if is_any_unsettled { " or didn't settle" } else { "" }
  "No recommendation: every profile has a load case that didn't converge{ending}."
}

// Says which profile is recommended, in one sentence.
pub fn verdict(study: Study, trials: [Trial]) -> Text {
  claim if ranking.recommend(study.load_cases, trials) is some(best) {
    ranking.worst_case(study.load_cases, trials[best]) is some(worst)
      and result.starts_with(
        "Recommended: {study.profiles[best].name}, with a worst-case peak of {worst.peak.to_fixed(0)} MPa"
      )
  } else {
    result.starts_with("No recommendation")
  }

  // Without one, it speaks of settling just if some profile lacks nothing else.
  claim if ranking.recommend(study.load_cases, trials) is none {
    result
      == if any trial in trials { ranking.worst_case(study.load_cases, trial) is not none } {
        "No recommendation: every profile has a load case that didn't converge or didn't settle."
      } else {
        "No recommendation: every profile has a load case that didn't converge."
      }
  }

  // A warning on any of its load cases reaches the verdict.
  claim if ranking.recommend(study.load_cases, trials) is some(best)
      and has_a_caveat(trials[best]) {
    result.contains(", which may be too low (")
  }

  best = ranking.recommend(study.load_cases, trials) else return no_recommendation(study, trials)
  worst = ranking.worst_case(study.load_cases, trials[best])
    else panic("a recommended profile has a worst case")
  found = marks.of_profile(trials[best])
  warning: Text = if found.caveats.is_empty() {
    ""
  } else {
    ", which may be too low ({found.listed()})"
  }

  "Recommended: {study.profiles[best].name}, with a worst-case peak of {worst.peak.to_fixed(0)} MPa{warning}."
}

pub fn text(study: Study, trials: [Trial]) -> Text {
  claim result.contains("== Ranking ==\n{ranking_table(study, trials)}\n")
  claim result.ends_with("{verdict(study, trials)}\n")

  var out = ""
  for i, trial in trials {
    out.add("== {study.profiles[i].name} ==\n{cases_table(study, trial)}")
    out.add("{unsettled_lines(study.load_cases, trial)}\n")
    if ranking.worst_case(study.load_cases, trial) is some(worst)
        and trial.outcomes[worst.load_case].summary() is some(solved) {
      out.add("Worst case, {study.load_cases[worst.load_case].name}:\n{solved.terminal_map}\n")
    }
  }

  out.add("== Ranking ==\n{ranking_table(study, trials)}\n")
  explanations = marks.of_study(trials).explanations()
  if not explanations.is_empty() { out.add("{explanations}\n") }
  out.add("{verdict(study, trials)}\n")
  out
}
