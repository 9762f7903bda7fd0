// Solves each profile under each load case, on a grid whose width is fitted to the contact. A case
// goes from grid to grid, and the cases that have come to the same one are solved together.
import ./bearing { Bearing }
import ./contact { Contact, Flaw }
import ./grid { Count, Grid }
import ./guess { Guess }
import ./influence { Influence }
import ./preconditioner { Preconditioner }
import ./profile { Shape }
import ./search { Search }
import ./solver { Proposal }
import ./summary { Summary }
import ./surface { Surface }
import ./study { LoadCase, Settings, Study }

// A quick solution with this many columns on each side finds out how wide the real grid should be.
const scouting_half_columns = 8

// What a grid's width is multiplied by when the contact doesn't fit in it.
const widening = 1.5

pub type Failure = unsolved(Flaw, iterations: Size) | wider_than_roller

pub type Outcome = converged(Summary) | failed(Failure)

// One profile's outcomes, in the order of the study's load cases.
pub data Trial { outcomes: List<Outcome> }

// A search that takes more steps than this is probably stuck, so the plain solver takes over.
const most_steps = 200

// What a search needs for one grid. Cases with the same load often come to the same grid.
data Tables { influence: Influence, steering: Preconditioner? }

fn Tables.new(grid: Grid, bearing: Bearing) -> Tables {
  influence = Influence(grid, bearing.modulus())
  Tables { steering: preconditioner.for_influence(influence), influence }
}

// The grid that a case is to be solved on next, and what its last grid suggests.
data Plan { grid: Grid, is_scout: Bool, start: Guess? }

type Progress<T> = next(Plan) | solved(T)

// `drops` is the profile at each row, in mm.
data Problem { bearing: Bearing, drops: [F64], load_case: read LoadCase, settings: Settings }

fn drops_of(shape: Shape, bearing: Bearing, rows: Count) -> List<F64> {
  grid = Grid { rows, half_columns: 1, length: bearing.roller.length_mm, half_width: 1.0 }
  List.filled_by(rows, row => shape.drop(bearing, grid.along(row)))
}

simd fn Problem.surface(self, grid: Grid) -> Surface {
  slope = @load_case.misalignment_mrad / 1000.0
  var center_line = copy @drops
  for row, edit separation in center_line { separation -= slope * grid.along(row) }
  Surface { center_line, radius: @bearing.radius() }
}

fn Problem.even_half_width(self) -> F64 { @bearing.even_half_width(@load_case.load()) }

fn Problem.grid(self, half_columns: Count, half_width: F64) -> Grid {
  Grid {
    rows: @settings.patches_along,
    half_columns,
    length: @bearing.roller.length_mm,
    half_width: min(half_width, @bearing.roller.diameter_mm / 2.0),
  }
}

fn Problem.first_plan(self) -> Plan {
  grid = @grid(scouting_half_columns, widening * @even_half_width())
  Plan { grid, is_scout: true, start: none }
}

// Returns the grid that follows one on which the contact reached out this many columns, or none if
// that was the last. A grid is widened until its outermost columns are clear. Otherwise its sides
// would cut the contact off, and make false peaks there.
fn Problem.plan_after(self, plan: Plan, reach: Size, take start: Guess?) -> Plan? {
  claim if succeeds {
    (result is none) == (not plan.is_scout and reach != plan.grid.half_columns)
  }

  last = plan.grid
  if reach == last.half_columns {
    if last.half_width >= @bearing.roller.diameter_mm / 2.0 { fail Failure.wider_than_roller }
    return Plan {
      grid: @grid(last.half_columns, widening * last.half_width),
      is_scout: plan.is_scout,
      start,
    }
  }

  if not plan.is_scout { return none }

  // The contact ends before the center of the first clear column. Leave one column beyond that.
  edge = (F64(reach) + 0.5) * last.patch_width()
  half_columns = @settings.patches_across / 2
  Plan {
    grid: @grid(half_columns, edge * F64(half_columns) / F64(half_columns - 1)),
    is_scout: false,
    start,
  }
}

// A scout only has to find its reach, so it may stop once nothing that's left could change that.
type Found = reach(Size, Guess) | pressures(List<F64>, Guess) | nothing

fn Problem.search(self, tables: Tables, plan: Plan, surface: Surface, total: F64) -> Found {
  some(steering) = tables.steering else return :nothing
  even_half_width = @even_half_width()
  var search = if plan.start is some(start) {
    Search(tables.influence, steering, surface, total, start)
  } else {
    Search(
      tables.influence,
      steering,
      surface,
      total,
      guess.from_surface(surface, plan.grid.length, even_half_width),
    )
  }

  for _ in 0..min(@settings.max_iterations, most_steps) {
    if search.has_broken_down() { break }
    if plan.is_scout and search.is_reach_certain() {
      return :reach(search.reach, search.guess(even_half_width))
    }

    if search.has_converged() {
      start = search.guess(even_half_width)
      return :pressures(search.into_pressures(), start)
    }

    search.step(if plan.is_scout { 1e-3 } else { 1.0 })
  }

  :nothing
}

fn Problem.checked(
  self,
  influence: Influence,
  surface: Surface,
  take pressures: List<F64>,
) -> Contact {
  contact.check(influence, @load_case.load(), pressures, (column, edit separations) => {
    surface.fill_column(influence.grid, column, edit separations)
  })
}

fn Problem.progress_from(
  self,
  plan: Plan,
  take solved: Contact,
  take start: Guess?,
) -> Progress<Contact> {
  next = @plan_after(plan, solved.reach(), start) else return :solved(solved)
  :next(next)
}

// Solves the case on one grid. If the quick search finds nothing that passes the check, the plain
// solver has the last word. A scout that neither can solve fails the case, since the real grid
// could otherwise be far too wide, and the few patches that touched would average the peak away.
fn Problem.attempt(self, tables: Tables, plan: Plan) -> Progress<Contact> {
  require tables.influence.grid.half_columns == plan.grid.half_columns

  // The load that a contact was checked against is the one that the engineer gave.
  claim if succeeds and result is :solved(found) {
    identical(found.load, 1000.0 * @load_case.load_kn)
  }

  // A contact that the grid's sides cut off is never the answer.
  claim if succeeds and result is :solved(found) { found.has_clear_sides() }

  influence = tables.influence
  surface = @surface(plan.grid)
  total = @load_case.load() / 2.0 / plan.grid.patch_area()
  match take @search(tables, plan, surface, total) {
    :reach(reach, start) =>
      return :next(@plan_after(plan, reach, start) else panic("a grid follows a scout"))
    :pressures(pressures, start) => {
      checked: Contact? = @checked(influence, surface, pressures) catch _ { none }
      if take checked is some(solved) { return @progress_from(plan, solved, start) }
    }
    :nothing => {}
  }

  Proposal { pressures, iterations } =
    solver.solve(influence, surface.half_grid(plan.grid), total, @settings.max_iterations)
  solved = @checked(influence, surface, pressures) catch flaw {
    fail Failure.unsolved(flaw, iterations)
  }

  @progress_from(plan, solved, none)
}

fn Problem.advance(self, tables: Tables, plan: Plan, map_cells: Size) -> Progress<Outcome> {
  claim if result is :solved(:converged(found)) {
    identical(found.load, 1000.0 * @load_case.load_kn)
  }

  match take (@attempt(tables, plan) catch failure { return :solved(:failed(failure)) }) {
    :next(next) => :next(next)
    :solved(solved) => :solved(:converged(Summary(solved, map_cells)))
  }
}

// Cases are numbered profile by profile.
data Job { number: Size, progress: Progress<Outcome> }

// Solves some cases on the grid that they're all waiting for.
fn advance_all(problems: [Problem], edit jobs: [Job], map_cells: Size) {
  :next(first) = jobs[0].progress else panic("the jobs are waiting")
  tables = Tables(first.grid, problems[jobs[0].number].bearing)
  jobs.parallel_each((_, edit job) => {
    if job.progress is :next(plan) {
      job.progress = problems[job.number].advance(tables, plan, map_cells)
    }
  })
}

// Returns a trial for each profile, in the study's order. The cases are solved on all cores.
// `map_cells` is how many cells long the sheet's maps are, or 0 if there's no sheet.
pub fn run(study: Study, map_cells: Size = 0) -> List<Trial> {
  bearing = study.bearing()
  drops =
    study.profiles.map(profile => drops_of(profile.shape, bearing, study.solver.patches_along))
  var problems = List<Problem>()
  for profile_drops in drops {
    for load_case in study.load_cases {
      problems.push(Problem { bearing, drops: profile_drops, load_case, settings: study.solver })
    }
  }

  var jobs = List.filled_by(problems.size, number => Job {
    number,
    progress: :next(problems[number].first_plan()),
  })

  while jobs.any(job => job.progress is :next(_)) {
    // The scouts all finish first, so that the slow cases start together and keep every core busy.
    is_scouting = jobs.any(job => job.progress is :next(plan) and plan.is_scout)
    var by_width = Map<u64, List<Job>>(), others = List<Job>()
    for job in take jobs {
      if job.progress is :next(plan) and plan.is_scout == is_scouting {
        width = plan.grid.half_width.bits()
        by_width.get_or_insert(width, []).push(job)
      } else {
        others.push(job)
      }
    }

    var batches = List<List<Job>>()
    for _, batch in take by_width { batches.push(batch) }
    batches.parallel_each((_, edit batch) => advance_all(problems, edit batch, map_cells))
    for batch in take batches { others.append(batch) }
    jobs = others
  }

  jobs.sort_by(job => job.number)
  var trials = List.filled(study.profiles.size, Trial { outcomes: [] })
  for job in take jobs {
    Job { number, progress } = take job
    :solved(outcome) = take progress else panic("every case has ended")
    trials[number / study.load_cases.size].outcomes.push(outcome)
  }

  trials
}
