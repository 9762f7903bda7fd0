// One profile under one load case, on its way from grid to grid. A scout of a few columns finds how
// wide the contact is, and the final grid is fitted to that. Every grid has the same rows.
import ./bearing { Bearing }
import ./caveat { Clues }
import ./contact { Contact }
import ./damage { Squeeze }
import ./grid { Count, Grid }
import ./guess { Guess }
import ./influence { Influence }
import ./outcome { Failure, Outcome }
import ./preconditioner { Preconditioner }
import ./sampled { Sampled }
import ./search { Search }
import ./solver { Proposal }
import ./study { LoadCase, Settings }
import ./summary { Summary }
import ./surface { Surface }

// A quick solution with this many columns on each side finds out how wide the real grid should be.
const scouting_half_columns = 8

// What a grid's width is multiplied by when the contact doesn't fit in it.
const widening = 1.5

// A search that takes more steps than this is probably stuck, so the plain solver takes over.
const most_steps = 200

// The error, as a share of the approach, from which a search works its gaps out in double
// precision. That costs more than a step. A scout puts it off, since its reach is often certain by
// then. A final grid can't converge without it and starts near its answer, so it doesn't wait.
const scout_precise_from = 1e-3
const final_precise_from = 1.0

// What a search needs for one grid. Cases with the same load often come to the same grid.
pub data Tables { influence: Influence, steering: Preconditioner? }

pub spec fn Tables.are_for(self, grid: Grid, bearing: Bearing) -> Bool {
  identical(@influence.grid, grid) and identical(@influence.modulus, bearing.modulus())
}

pub fn Tables.new(grid: Grid, bearing: Bearing) -> Tables {
  claim result.are_for(grid, bearing)

  influence = Influence(grid, bearing.modulus())
  Tables { steering: preconditioner.for_influence(influence), influence }
}

// The grid that a case is to be solved on next, and what its last grid suggests.
pub data Plan { grid: Grid, is_scout: Bool, start: Guess? }

pub type Progress<T> = next(Plan) | solved(T)

pub data Problem {
  bearing: Bearing,
  profile: read Sampled,
  load_case: read LoadCase,
  settings: Settings,
}

// The contact is on a grid of the size that was asked for, whose sides don't cut it off. It carries
// this load, and it fits this profile at this tilt.
spec fn Problem.is_solved_by(self, found: Contact) -> Bool {
  grid = found.grid
  grid.rows == @settings.patches_along
    and 2 * grid.half_columns == @settings.patches_across
    and identical(grid.length, @bearing.roller.length_mm)
    and found.has_clear_sides()
    and identical(found.load, 1000.0 * @load_case.load_kn)
    and @is_fitted_by(found)
}

spec fn Problem.is_fitted_by(self, found: Contact) -> Bool {
  found.fits(@bearing.modulus(), (column, row) => @separation(found.grid, column, row))
}

// How far apart the undeformed surfaces are at a patch: the profile, less the tilt, plus the
// roller's curve.
spec fn Problem.separation(self, grid: Grid, column: Int, row: Int) -> F64 {
  if not (0 <= column < grid.half_columns and 0 <= row < @profile.drops.size) { return F64.nan() }
  (along, across) = (grid.along(row), grid.across(grid.half_columns + column))
  @profile.drops[row]
    - @load_case.misalignment_mrad / 1000.0 * along
    + across.powi(2) / (2.0 * @bearing.radius())
}

spec fn Problem.has_surface(self, grid: Grid, surface: Surface) -> Bool {
  surface.center_line.size == @profile.drops.size and every column in 0..grid.half_columns {
    every row, separation in surface.center_line {
      identical(separation + surface.rise(grid, column), @separation(grid, column, row))
    }
  }
}

// Only a scout may have other columns than those that were asked for.
spec fn Problem.allows(self, plan: Plan) -> Bool {
  plan.grid.rows == @settings.patches_along
    and identical(plan.grid.length, @bearing.roller.length_mm)
    and (plan.is_scout or 2 * plan.grid.half_columns == @settings.patches_across)
    and @profile.drops.size == plan.grid.rows
}

// All that's asked of a case that converged: its contact solves it, and any edge peak is marked.
pub spec fn Problem.is_answered_by(self, found: Summary) -> Bool {
  @is_solved_by(found.source) and found.marks_its_ends(@profile.shape)
}

// Any case may fail, but it only converges on a solution of its own. One grid can't unsettle it.
pub spec fn Problem.can_end_in(self, outcome: Outcome) -> Bool {
  match outcome {
    :accepted(found) => @is_answered_by(found)
    :unsettled(_, _) => false
    :failed(_, rows) => rows == @settings.patches_along
  }
}

pub spec fn Problem.owns(self, progress: Progress<Outcome>) -> Bool {
  match progress {
    :next(plan) => @allows(plan)
    :solved(outcome) => @can_end_in(outcome)
  }
}

simd fn Problem.surface(self, grid: Grid) -> Surface {
  claim @has_surface(grid, result)

  slope = @load_case.misalignment_mrad / 1000.0
  var center_line = copy @profile.drops
  for row, edit separation in center_line { separation -= slope * grid.along(row) }
  Surface { center_line, radius: @bearing.radius() }
}

fn Problem.even_half_width(self) -> F64 { @bearing.even_half_width(@load_case.load()) }

fn Problem.grid(self, half_columns: Count, half_width: F64) -> Grid {
  Grid {
    rows: @settings.patches_along,
    half_columns,
    length: @bearing.roller.length_mm,
    half_width: min(half_width, @bearing.roller.diameter_mm / 2.0),
  }
}

pub fn Problem.first_plan(self) -> Plan {
  grid = @grid(scouting_half_columns, widening * @even_half_width())
  Plan { grid, is_scout: true, start: none }
}

// Returns the grid that follows one on which the contact reached out this many columns, or none if
// that was the last. A grid is widened until its outermost columns are clear. Otherwise its sides
// would cut the contact off, and make false peaks there.
fn Problem.plan_after(self, plan: Plan, reach: Size, take start: Guess?) -> Plan? {
  claim if succeeds {
    (result is none) == (not plan.is_scout and reach != plan.grid.half_columns)
  }

  last = plan.grid
  if reach == last.half_columns {
    if last.half_width >= @bearing.roller.diameter_mm / 2.0 { fail Failure.wider_than_roller }
    return Plan {
      grid: @grid(last.half_columns, widening * last.half_width),
      is_scout: plan.is_scout,
      start,
    }
  }

  if not plan.is_scout { return none }

  // The contact ends before the center of the first clear column. Leave one column beyond that.
  edge = (F64(reach) + 0.5) * last.patch_width()
  half_columns = @settings.patches_across / 2
  Plan {
    grid: @grid(half_columns, edge * F64(half_columns) / F64(half_columns - 1)),
    is_scout: false,
    start,
  }
}

// A scout only has to find its reach, so it may stop once nothing that's left could change that.
type Found = reach(Size, Guess) | pressures(List<F64>, Guess) | nothing

fn Problem.search(self, tables: Tables, plan: Plan, surface: Surface, total: F64) -> Found {
  some(steering) = tables.steering else return :nothing
  even_half_width = @even_half_width()
  start = plan.start else guess.from_surface(surface, plan.grid.length, even_half_width)
  var search = Search(tables.influence, steering, surface, total, start)
  precise_from = if plan.is_scout { scout_precise_from } else { final_precise_from }
  for _ in 0..min(@settings.max_iterations, most_steps) {
    if search.has_broken_down() { break }
    if plan.is_scout and search.is_reach_certain() {
      return :reach(search.reach, search.guess(even_half_width))
    }

    if search.has_converged() {
      next_start = search.guess(even_half_width)
      return :pressures(search.into_pressures(), next_start)
    }

    search.step(precise_from)
  }

  :nothing
}

fn Problem.checked(
  self,
  influence: Influence,
  surface: Surface,
  take pressures: List<F64>,
) -> Contact {
  proved require @has_surface(influence.grid, surface)
    and @profile.drops.size == influence.grid.rows
  proved require identical(influence.modulus, @bearing.modulus())

  claim if succeeds {
    identical(result.grid, influence.grid) and @is_fitted_by(result)
  }

  claim if succeeds { identical(result.load, 1000.0 * @load_case.load_kn) }

  contact.check(influence, @load_case.load(), pressures, (column, row) => {
    surface.center_line[row] + surface.rise(influence.grid, column)
  })
}

fn Problem.progress_from(
  self,
  plan: Plan,
  take solved: Contact,
  take start: Guess?,
) -> Progress<Contact> {
  proved require @allows(plan) and identical(solved.grid, plan.grid)

  claim if succeeds and result is :next(next) { @allows(next) }
  claim if succeeds and result is :solved(found) {
    identical(found, old solved) and found.has_clear_sides() and not plan.is_scout
  }

  next = @plan_after(plan, solved.reach(), start) else return :solved(solved)
  :next(next)
}

// Solves the case on one grid. If the quick search finds nothing that passes the check, the plain
// solver has the last word. A scout that neither can solve fails the case, since the real grid
// could otherwise be far too wide, and the few patches that touched would average the peak away.
fn Problem.attempt(self, tables: Tables, plan: Plan) -> Progress<Contact> {
  proved require tables.are_for(plan.grid, @bearing) and @allows(plan)

  claim if succeeds and result is :solved(found) { @is_solved_by(found) }
  claim if succeeds and result is :next(next) { @allows(next) }

  influence = tables.influence
  surface = @surface(plan.grid)
  total = @load_case.load() / 2.0 / plan.grid.patch_area()
  match take @search(tables, plan, surface, total) {
    :reach(reach, start) =>
      return :next(@plan_after(plan, reach, start) else panic("a grid follows a scout"))
    :pressures(pressures, start) => {
      checked: Contact? = @checked(influence, surface, pressures) catch _ { none }
      if take checked is some(solved) { return @progress_from(plan, solved, start) }
    }
    :nothing => {}
  }

  Proposal { pressures, iterations } =
    solver.solve(influence, surface.half_grid(plan.grid), total, @settings.max_iterations)
  solved = @checked(influence, surface, pressures) catch flaw {
    fail Failure.unsolved(flaw, iterations)
  }

  @progress_from(plan, solved, none)
}

fn Problem.clues(self, solved: Contact) -> Clues {
  squeeze = Squeeze {
    separations: @surface(solved.grid).center_line,
    approach: solved.approach,
    modulus: @bearing.modulus(),
    patch_length: solved.grid.patch_length(),
  }

  Clues { shape: @profile.shape, damage: @profile.damage, squeeze }
}

pub fn Problem.advance(self, tables: Tables, plan: Plan, map_cells: Size) -> Progress<Outcome> {
  proved require tables.are_for(plan.grid, @bearing) and @allows(plan)

  claim @owns(result)

  progress = @attempt(tables, plan) catch failure {
    return :solved(:failed(failure, plan.grid.rows))
  }

  match take progress {
    :next(next) => :next(next)
    :solved(solved) => :solved(:accepted(Summary(solved, map_cells, @clues(solved))))
  }
}
