// The words that warn of a peak in the report and on the sheet: its caveats, and `unsettled`.
import ./caveat { Caveat }
import ./outcome { Outcome, Trial }

pub data Marks { caveats: List<Caveat>, is_unsettled: Bool }

pub fn of_case(outcome: Outcome) -> Marks {
  match outcome {
    :accepted(solved) => Marks { caveats: solved.caveats, is_unsettled: false }
    :unsettled(solved, _) => Marks { caveats: solved.caveats, is_unsettled: true }
    :failed(_, _) => Marks { caveats: [], is_unsettled: false }
  }
}

pub spec fn has_a_caveat(trial: Trial) -> Bool {
  any outcome in trial.outcomes {
    outcome.summary() is some(solved) and solved.caveats.size > 0
  }
}

// A profile has the marks of all its cases.
pub fn of_profile(trial: Trial) -> Marks {
  claim (result.caveats.size > 0) == has_a_caveat(trial)

  caveats = Caveat.all.filter(
    wanted => trial.outcomes.any(
      outcome => outcome.summary() is some(solved) and solved.caveats.has(wanted)
    )
  )
  Marks { caveats, is_unsettled: trial.has_an_unsettled_case() }
}

pub fn of_study(trials: [Trial]) -> Marks {
  by_profile = trials.map(of_profile)
  Marks {
    caveats: Caveat.all.filter(wanted => by_profile.any(each => each.caveats.has(wanted))),
    is_unsettled: by_profile.any(each => each.is_unsettled),
  }
}

// A caption also gives its case's `rows`, which go just before `unsettled`.
pub fn Marks.labels(self, rows: Text? = none) -> List<Text> {
  var labels = List<Text>()
  for each in @caveats { labels.push(each.label) }
  if rows is some(label) { labels.push(label) }
  if @is_unsettled { labels.push("unsettled") }
  labels
}

pub fn Marks.listed(self) -> Text { @labels().join(", ") }

// Has a line for each mark, which says what it means.
pub fn Marks.explanations(self) -> Text {
  var out = ""
  for each in @caveats { out.add("{each.label}: {each.explanation}.\n") }
  if @is_unsettled {
    out.add("unsettled: the peak still depends on the grid, so the profile can't be recommended.\n")
  }

  out
}
