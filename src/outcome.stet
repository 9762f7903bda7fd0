// How a study's cases ended. This is what the ranking, the report and the sheet read.
import ./contact { Pressure }
import ./flaw { Flaw }
import ./grid { Count }
import ./summary { Summary }

pub type Failure = unsolved(Flaw, iterations: Size) | wider_than_roller

// A case that didn't fail has converged. It's accepted, unless it was refined and its peak never
// settled. Then `peaks` has its peak on each grid.
pub type Outcome =
  | accepted(Summary)
  | unsettled(Summary, peaks: List<Pressure>)
  | failed(Failure, rows: Count)

// The solution on the grid that the case ended on, whether or not its peak settled there.
pub fn Outcome.summary(self) -> read Summary? {
  match self {
    :accepted(solved) | :unsettled(solved, _) => solved
    :failed(_, _) => none
  }
}

// How many rows the case ended on.
pub fn Outcome.rows(self) -> Count {
  match self {
    :accepted(solved) | :unsettled(solved, _) => solved.grid.rows
    :failed(_, rows) => rows
  }
}

// One profile's outcomes, in the order of the study's load cases.
pub data Trial { outcomes: List<Outcome> }

pub fn Trial.has_an_unsettled_case(self) -> Bool {
  @outcomes.any(outcome => outcome is :unsettled(_, _))
}
