// Doubles a case's rows until its peak settles.
part of analysis

data Refinement { study: read Study, profile: read Profile, load_case: read LoadCase }

// Solves the case afresh, as a study of its own. Starting from the coarser grid's answer would give
// other numbers than a study with this `patches_along` does.
fn Refinement.solve_on(self, rows: Count, map_cells: Size) -> Outcome {
  alone = Study {
    roller: @study.roller,
    raceway: @study.raceway,
    profiles: [@profile],
    load_cases: [@load_case],
    solver: Settings { ..@study.solver, patches_along: rows, max_patches_along: none },
  }

  solve_unrefined(alone, map_cells)[0].outcomes[0]
}

// Takes the case's outcome on its first grid, and returns the one that it ends in.
fn Refinement.settle(self, take first: Outcome, most_rows: MostRows, map_cells: Size) -> Outcome {
  var outcome = first, peaks = List<Pressure>()
  while outcome is :converged(solved) {
    peaks.push(solved.peak)
    is_last_grid = 2 * solved.grid.rows > most_rows
    if settling.has_settled(peaks, solved.caveats, is_last_grid) { break }
    if is_last_grid { return :unsettled(solved, peaks) }
    outcome = @solve_on(2 * solved.grid.rows, map_cells)
  }

  outcome
}
