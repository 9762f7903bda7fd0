// Solves many cases at once. Those that have come to the same grid share its tables.
import ./bearing { Bearing }
import ./grid { Count, Grid }
import ./outcome { Outcome }
import ./problem { Plan, Problem, Progress, Tables }

// Cases are numbered profile by profile.
data Job { number: Size, progress: Progress<Outcome> }

// Some cases, and the grid that they've all come to.
data Batch { grid: Grid, jobs: List<Job> }

spec fn Batch.is_owned_by(self, problems: [Problem]) -> Bool {
  every job in @jobs {
    job.number < problems.size and problems[job.number].owns(job.progress)
  }
}

spec fn are_in_place(cases: [Progress<Outcome>], problems: [Problem]) -> Bool {
  cases.size == problems.size
    and every number, progress in cases { problems[number].owns(progress) }
}

spec fn Batch.is_on_its_grid(self) -> Bool {
  every job in @jobs {
    if job.progress is :next(plan) { identical(plan.grid, @grid) }
  }
}

fn Batch.advance(edit self, problems: [Problem], bearing: Bearing, map_cells: Size) {
  proved require @is_on_its_grid() and @is_owned_by(problems)
  proved require every problem in problems { identical(problem.bearing, bearing) }

  claim @is_owned_by(problems)

  tables = Tables(@grid, bearing)
  @jobs.parallel_each((_, edit job) => {
    if job.progress is :next(plan) {
      job.progress = problems[job.number].advance(tables, plan, map_cells)
    }
  })
}

// Two grids only have the same key if they're the same to the last bit.
type GridKey = (Count, Count, u64, u64)

fn key_of(grid: Grid) -> GridKey {
  (grid.rows, grid.half_columns, grid.length.bits(), grid.half_width.bits())
}

// Groups the cases that are to be solved next by their grids. Each keeps its place in `cases`, and
// only gives up its guess. The scouts all finish first, so that the slow cases start together and
// keep every core busy.
fn next_batches(edit cases: [Progress<Outcome>], problems: [Problem]) -> List<Batch> {
  proved require are_in_place(cases, problems)

  claim are_in_place(cases, problems)
  claim every batch in result { batch.is_on_its_grid() and batch.is_owned_by(problems) }

  is_scouting = cases.any(progress => progress is :next(plan) and plan.is_scout)
  var by_grid = Map<GridKey, Batch>()
  for number in 0..cases.size {
    invariant every _, batch in by_grid { batch.is_owned_by(problems) }
    invariant every key, batch in by_grid { key == key_of(batch.grid) and batch.is_on_its_grid() }

    if edit cases[number] is :next(plan) and plan.is_scout == is_scouting {
      start = plan.start.take()
      edit batch = by_grid.get_or_insert(key_of(plan.grid), Batch { grid: plan.grid, jobs: [] })
      batch.jobs.push(Job { number, progress: :next(Plan { ..plan, start }) })
    }
  }

  var batches = List<Batch>()
  for _, batch in take by_grid { batches.push(batch) }

  // If a large batch started last, it would leave cores idle at the end.
  batches.sorted_by(batch => -batch.jobs.size)
}

// Takes every case from grid to grid until it ends.
pub fn solve_all(problems: [Problem], bearing: Bearing, map_cells: Size) -> List<Outcome> {
  proved require every problem in problems { identical(problem.bearing, bearing) }
  proved require every problem in problems {
    problem.profile.drops.size == problem.settings.patches_along
  }

  claim result.size == problems.size
  claim every number, outcome in result { problems[number].can_end_in(outcome) }

  var cases = problems.map(problem => Progress<Outcome>.next(problem.first_plan()))
  while cases.any(progress => progress is :next(_)) {
    invariant are_in_place(cases, problems)

    var batches = next_batches(edit cases, problems)
    batches.parallel_each((_, edit batch) => batch.advance(problems, bearing, map_cells))
    for batch in take batches {
      for job in take batch.jobs { cases[job.number] = job.progress }
    }
  }

  var outcomes = List<Outcome>()
  for progress in take cases {
    :solved(outcome) = take progress else panic("every case has ended")
    outcomes.push(outcome)
  }

  outcomes
}
