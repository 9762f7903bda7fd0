// Solves each profile under each load case, on a grid whose width is fitted to the contact.
import parallel
import ./bearing { Bearing }
import ./contact { Contact, Flaw }
import ./grid { Count, Grid }
import ./influence { Influence }
import ./profile { Shape }
import ./solver
import ./summary { Summary }
import ./study { LoadCase, Settings, Study }

// A quick solution with this many columns on each side finds out how wide the real grid should be.
const scouting_half_columns = 8

// What a grid's width is multiplied by when the contact doesn't fit in it.
const widening = 1.5

pub type Failure = unsolved(Flaw, iterations: Size) | wider_than_roller

pub type Outcome = converged(Summary) | failed(Failure)

// One profile's outcomes, in the order of the study's load cases.
pub data Trial { outcomes: List<Outcome> }

data Problem { bearing: Bearing, shape: Shape, load_case: LoadCase, settings: Settings }

// Returns how far apart the undeformed surfaces are, over the half grid.
fn Problem.separations(self, grid: Grid) -> List<F64> {
  slope = @load_case.misalignment_mrad / 1000.0
  radius = @bearing.radius()
  var separations = List<F64>()
  center_line = List.filled_by(
    grid.rows,
    row => @shape.drop(@bearing, grid.along(row)) - slope * grid.along(row),
  )
  for column in grid.half_columns..grid.columns() {
    rise = grid.across(column).powi(2) / (2.0 * radius)
    for separation in center_line { separations.push(separation + rise) }
  }

  separations
}

fn Problem.solve_on(self, grid: Grid) -> Contact {
  influence = Influence(grid, @bearing.modulus())
  separations = @separations(grid)
  load = @load_case.load()
  half_total = load / 2.0 / grid.patch_area()
  proposal = solver.solve(influence, separations, half_total, @settings.max_iterations)
  contact.check(
    influence,
    load,
    proposal.pressures,
    (column, edit out) => out.copy_from(separations.chunk(column, grid.rows)),
  ) catch flaw {
    fail Failure.unsolved(flaw, iterations: proposal.iterations)
  }
}

// Widens the grid until its outermost columns are clear. Otherwise its sides would cut the contact
// off, and make false peaks there.
fn Problem.solve_fitted(self, half_columns: Count, first_half_width: F64) -> Contact {
  roller_radius = @bearing.roller.diameter_mm / 2.0
  var half_width = first_half_width
  loop {
    solved = @solve_on(Grid {
      rows: @settings.patches_along,
      half_columns,
      length: @bearing.roller.length_mm,
      half_width: min(half_width, roller_radius),
    })

    if solved.reach() < half_columns { return solved }
    if half_width >= roller_radius { fail Failure.wider_than_roller }
    half_width *= widening
  }
}

// The scout has to converge too. If it didn't, the real grid could be far too wide, and the few
// patches that touched would average the peak away.
fn Problem.solve(self) -> Contact {
  even_half_width = @bearing.even_half_width(@load_case.load())
  scout = @solve_fitted(scouting_half_columns, widening * even_half_width)

  // The contact ends before the center of the first clear column. Leave one column beyond that.
  reach = (F64(scout.reach()) + 0.5) * scout.grid.patch_width()
  half_columns = @settings.patches_across / 2
  @solve_fitted(half_columns, reach * F64(half_columns) / F64(half_columns - 1))
}

fn Problem.outcome(self, map_cells: Size = 0) -> Outcome {
  // The load that a contact was checked against is the one that the engineer gave.
  claim if result is :converged(found) { identical(found.load, 1000.0 * @load_case.load_kn) }

  solved = @solve() catch failure { return :failed(failure) }
  :converged(Summary(solved, map_cells))
}

// Returns a trial for each profile, in the study's order. The cases are solved on all cores.
// `map_cells` is how many cells long the sheet's maps are, or 0 if there's no sheet.
pub fn run(study: Study, map_cells: Size = 0) -> List<Trial> {
  parallel.map(study.profiles, profile => Trial {
    outcomes: parallel.map(study.load_cases, load_case => {
      Problem {
        bearing: study.bearing(),
        shape: profile.shape,
        load_case,
        settings: study.solver,
      }.outcome(map_cells)
    }),
  })
}
