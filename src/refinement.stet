// Doubles a case's rows until its peak settles.
import ./batches
import ./contact { Pressure }
import ./grid { Count }
import ./outcome { Outcome }
import ./problem { Problem }
import ./sampled { Sampled }
import ./settling
import ./study { LoadCase, MostRows, Profile, Settings, Study }
import ./summary { Summary }

pub data Refinement { study: read Study, profile: read Profile, load_case: read LoadCase }

pub fn refinement_of(study: read Study, p: Size, c: Size) -> Refinement {
  Refinement { study, profile: study.profiles[p], load_case: study.load_cases[c] }
}

// On its own number of rows, the summary meets all that's asked of a case that isn't refined.
spec fn Refinement.is_answered_by(self, found: Summary) -> Bool {
  Problem {
    bearing: @study.bearing(),
    profile: Sampled(@profile.shape, @study.bearing(), found.grid.rows),
    load_case: @load_case,
    settings: Settings { ..@study.solver, patches_along: found.grid.rows, max_patches_along: none },
  }.is_answered_by(found)
}

// The case has a solution on half as many rows, whose peak is within 1% of this one's.
spec fn Refinement.is_steady_at(self, found: Summary) -> Bool {
  any coarser: Summary {
    @is_answered_by(coarser)
      and 2 * coarser.grid.rows == found.grid.rows
      and (found.peak - coarser.peak).abs() <= 0.01 * found.peak
  }
}

spec fn Refinement.can_be_on(self, rows: Int, outcome: Outcome) -> Bool {
  outcome.rows() == rows
    and outcome is not :unsettled(_, _)
    and if outcome is :accepted(found) { @is_answered_by(found) }
}

// A case only goes beyond its first grid within the maximum. It's only unsettled on the last grid,
// and a spike there is the only warning that a settled one may have.
pub spec fn Refinement.can_end_in(self, outcome: Outcome, most_rows: Int) -> Bool {
  (first_rows, rows) = (@study.solver.patches_along, outcome.rows())
  is_last_grid = 2 * rows > most_rows
  (rows == first_rows or first_rows < rows <= most_rows) and match outcome {
    :accepted(found) => @is_answered_by(found)
      and @is_steady_at(found)
      and (found.caveats.size == 0 or (found.caveats == [:spike] and is_last_grid))
    :unsettled(found, _) => @is_answered_by(found) and is_last_grid
    :failed(_, _) => true
  }
}

// Solves the case afresh. Starting from the coarser grid's answer would give other numbers than a
// study with this `patches_along` does.
fn Refinement.solve_on(self, rows: Count, map_cells: Size) -> Outcome {
  claim @can_be_on(rows, result)

  bearing = @study.bearing()
  sampled = Sampled(@profile.shape, bearing, rows)
  alone = Problem {
    bearing,
    profile: sampled,
    load_case: @load_case,
    settings: Settings { ..@study.solver, patches_along: rows, max_patches_along: none },
  }

  batches.solve_all([alone], bearing, map_cells)[0]
}

// Takes the case from `patches_along` rows to the grid that it ends on.
pub fn Refinement.settle(self, most_rows: MostRows, map_cells: Size) -> Outcome {
  claim @can_end_in(result, most_rows)

  var outcome = @solve_on(@study.solver.patches_along, map_cells), peaks = List<Pressure>()
  spec var coarser: Summary? = none
  while outcome is :accepted(solved) {
    invariant @can_be_on(outcome.rows(), outcome)

    // The latest peak is that of a solution on half as many rows.
    invariant if peaks.size > 0 {
      coarser is some(half)
        and @is_answered_by(half)
        and 2 * half.grid.rows == outcome.rows()
        and identical(peaks[peaks.size - 1], half.peak)
    }

    peaks.push(solved.peak)
    is_last_grid = 2 * solved.grid.rows > most_rows
    if settling.has_settled(peaks, solved.caveats, is_last_grid) { break }
    if is_last_grid { return :unsettled(solved, peaks) }
    spec coarser = some(solved)
    outcome = @solve_on(2 * solved.grid.rows, map_cells)
  }

  outcome
}
