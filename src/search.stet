// The quick search for a contact's pressures: conjugate gradients, steered by a preconditioner. It
// relies on each row touching from the center line out to some width, which it adjusts at each
// step. If that doesn't lead to an answer, solver.stet takes over.
//
// It works in single precision, with pressures of the order of 1, and gaps in multiples of the
// deflection that such a pressure causes on its own patch. Once the gaps are small they're worked
// out afresh in double precision, and from there single precision is enough for their changes.
import ./fourier { column_size, real_at }
import ./guess { Guess }
import ./influence { Influence }
import ./lanes {
  Doubles, Singles, double_lanes, doubles_of, halves_of, narrowed, single_lanes, singles_by,
  singles_of, where_above, widened,
}
import ./preconditioner { Preconditioner }
import ./pyramid
import ./solver { target_error }
import ./surface { Surface }

// When a row's outermost patch stops pulling, the next one takes about this share of the pull.
const inherited_pull: F32 = 0.6

// The steering isn't quite symmetric, so momentum that's kept for long builds up and stalls the
// search.
const restart_every = 4

// What single precision may lose of a gap, as a share of the approach. It's several times one
// operation's rounding, since a gap comes through a transform.
const single_rounding = 1e-6

// The separation in the lanes past the last row, in mm, so that they never touch.
const far_apart = 1e12

inline fn zeros() -> Singles { singles_of(0.0) }

// Returns `inside` for the rows that are wide enough to include the column, and `outside` for the
// rest.
inline fn by_width(widths: Singles, column: Size, inside: Singles, outside: Singles) -> Singles {
  where_above(widths, singles_of(F32(column)), inside, outside)
}

// Each half grid has `vectors` for each column.
pub type Search {
  influence: read Influence,
  steering: read Preconditioner,
  surface: read Surface,
  vectors: Size,
  // The center line's separations, less the closest.
  center_line: List<Doubles>,
  // What the pressures should add up to in MPa, and what they do add up to in their own unit.
  total: F64,
  sum: F64,
  // In mm, from where the center line first touches.
  approach: F64,
  pressures: List<Singles>,
  gaps: List<Singles>,
  direction: List<Singles>,
  // How many columns each row has in contact, and the most that any has.
  widths: List<Singles>,
  pub readonly reach: Size,
  // The root sum of squares of the gaps where there's pressure, and of the overlaps elsewhere.
  error: F64,
  is_precise: Bool,
  // The last step's slope, or infinity if the next shouldn't keep any of its direction.
  last_slope: F64,
  steps: Size = 0,
  // Each column's part holds a pyramid while steering, and then a transform. That leaves the
  // deflections from `direction` in its real parts.
  scratch: List<Singles>,
  pitch: Size,
  product: List<Singles>,
  carried: List<Singles>,
}

// `total` is what the half grid's pressures have to add up to, in MPa.
pub fn Search.new(
  influence: read Influence,
  steering: read Preconditioner,
  surface: read Surface,
  total: F64,
  start: Guess,
) -> Search {
  grid = influence.grid
  vectors = grid.rows.ceil_div(single_lanes)
  closest = surface.closest()

  // It takes two vectors of doubles to cover one of singles.
  var center_line = List.filled(2 * vectors, doubles_of(far_apart))
  for row, separation in surface.center_line {
    center_line[row / double_lanes].at[row % double_lanes] = separation - closest
  }

  // A column's part has room for a transform or a pyramid. Either way the pitch is odd, so that a
  // row's vectors don't compete for one place in the cache.
  pitch = max(influence.quick.pitch(), steering.pyramid_size() | 1)
  size = grid.half_columns * vectors
  var search = Search {
    influence,
    steering,
    surface,
    vectors,
    center_line,
    total,
    sum: 0.0,
    approach: 0.0,
    pressures: List.filled(size, zeros()),
    gaps: List.filled(size, zeros()),
    direction: List.filled(size, zeros()),
    widths: List.filled(vectors, zeros()),
    reach: grid.half_columns,
    error: 0.0,
    is_precise: false,
    last_slope: F64.infinity(),
    scratch: List.filled(grid.half_columns.round_up(preconditioner.block) * pitch, zeros()),
    pitch,
    product: List.filled(steering.levels[0].end(), zeros()),
    carried: List.filled(vectors, zeros()),
  }

  start.spread(grid, edit search.pressures, edit search.widths)
  search.update_reach()
  search.find_rough_gaps()
  search
}

// In MPa.
fn Search.pressure_unit(self) -> F64 { @total / @sum }

// In mm.
fn Search.gap_unit(self) -> F64 { @pressure_unit() * @influence.compliance }

// Returns the error as a share of the approach.
fn Search.relative_error(self) -> F64 {
  @error * @gap_unit() / (@approach - @surface.rise(@influence.grid, 0)).abs()
}

pub fn Search.has_converged(self) -> Bool { @is_precise and @relative_error() <= target_error }

pub fn Search.has_broken_down(self) -> Bool { not @error.is_finite() or @reach == 0 }

// Returns whether the exact solution must have the same reach. These pressures are exact for a
// surface that's off by the error, which limits how far any pressure or gap can be from its exact
// value.
pub simd fn Search.is_reach_certain(self) -> Bool {
  // Until the gaps are precise, each may also be off by rounding. Like the error, this is their
  // root sum of squares.
  rounding = if @is_precise {
    0.0
  } else {
    single_rounding * @approach.abs() / @gap_unit() * F64(single_lanes * @gaps.size).sqrt()
  }

  error = @error + rounding

  // Every pattern of pressure deflects by at least `least` times its size, so a larger change in
  // the pressures would more than make up for the error.
  least = @influence.least_response()
  pressure_doubt = error / least

  // That change has an energy of at most error^2 / least, so it deflects a patch by about the root
  // of that at most. A gap moves by the error itself, and by two such deflections: its own, and the
  // touching patches', which sets the approach.
  gap_doubt = error * (1.0 + 2.0 / least.sqrt())

  // Some patch in the outermost touching column has to stay down, and all beyond it stay clear.
  var pressure = zeros(), gap = singles_of(F32.infinity())
  for each in @pressures.chunk(@reach - 1, @vectors) {
    pressure = where_above(each, pressure, each, pressure)
  }

  for each in @gaps[@reach * @vectors..] { gap = where_above(gap, each, each, gap) }
  pressure.at.any(each => F64(each) > pressure_doubt) and gap.at.all(each => F64(each) > gap_doubt)
}

simd fn Search.update_reach(edit self) {
  var widest = zeros()
  for widths in @widths { widest = where_above(widths, widest, widths, widest) }
  @reach = (widest.at.max() else 0.0).to_int() else panic("a width is a whole number")
}

simd fn Search.update_sum(edit self) {
  var first = doubles_of(0.0), second = first
  for pressures in @pressures[..@reach * @vectors] {
    halves = widened(pressures)
    (first, second) = (first + halves.0, second + halves.1)
  }

  @sum = (first + second).sum()
}

simd fn split_into(influence: Influence, pressures: [Singles], edit part: [Singles]) {
  influence.quick.transform.split_column(edit part, i => if i < pressures.size {
    pressures[i]
  } else {
    zeros()
  })
}

// Works the gaps out from the pressures, in single precision.
simd fn Search.find_rough_gaps(edit self) {
  @update_sum()
  per_mm = 1.0 / @gap_unit()
  for i, edit line in @carried {
    (low, high) = halves_of(i)
    line = narrowed(@center_line[low] * per_mm, @center_line[high] * per_mm)
  }

  @influence.quick.convolve(
    edit @scratch,
    @pitch,
    @reach,
    (column, edit part) => split_into(@influence, @pressures.chunk(column, @vectors), edit part),
    (column, deflections) => {
      rise = singles_of(F32(@surface.rise(@influence.grid, column) * per_mm))
      for i, edit gaps in @gaps.chunk(column, @vectors) {
        gaps = @carried[i] + rise + deflections[real_at(i)]
      }
    },
  )

  @level_gaps()
}

// The same in double precision, which is only rounded once the approach has been taken off.
simd fn Search.find_precise_gaps(edit self) {
  @update_sum()
  (unit, per_mm) = (doubles_of(@pressure_unit()), 1.0 / @gap_unit())
  var scratch = @influence.precise.new_scratch()
  var doubles = List.filled(@influence.precise.transform.vectors, doubles_of(0.0))
  @influence.precise.convolve(
    edit scratch,
    @influence.precise.pitch(),
    @reach,
    (column, edit part) => {
      for i, pressures in @pressures.chunk(column, @vectors) {
        (low, high) = halves_of(i)
        (doubles[low], doubles[high]) = widened(pressures)
      }

      @influence.precise.transform.split_column(edit part, i => doubles[i])
    },
    (column, deflections) => {
      rise = doubles_of(@surface.rise(@influence.grid, column) - @approach)
      for i, edit gaps in @gaps.chunk(column, @vectors) {
        (low, high) = halves_of(i)
        gaps = narrowed(
          deflections[real_at(low)].mul_add(unit, @center_line[low] + rise) * per_mm,
          deflections[real_at(high)].mul_add(unit, @center_line[high] + rise) * per_mm,
        )
      }
    },
  )

  @is_precise = true
  @level_gaps()
}

// Moves the bodies together until the touching patches' gaps are 0 on average.
simd fn Search.level_gaps(edit self) {
  var sum = 0.0
  for column in 0..@reach {
    var sums = zeros()
    for i, gaps in @gaps.chunk(column, @vectors) {
      sums += by_width(@widths[i], column, gaps, zeros())
    }

    sum += sums.sum()
  }

  @advance(0.0, sum / @touching())
}

simd fn Search.touching(self) -> F64 {
  var count = zeros()
  for widths in @widths { count += widths }
  count.sum()
}

// Moves `step` along the direction and takes `shift` off every gap. Then it measures the error, and
// widens each row to include the patches that overlap.
simd fn Search.advance(edit self, step: F64, shift: F64) {
  (steps, shifts) = (singles_of(F32(step)), singles_of(F32(shift)))
  @approach += F64(F32(shift)) * @gap_unit()
  @widths.fill(zeros())
  var squares = zeros()
  for column in 0..@influence.grid.half_columns {
    edit pressures = @pressures.chunk(column, @vectors)
    edit gaps = @gaps.chunk(column, @vectors)
    direction = @direction.chunk(column, @vectors)
    response = @scratch[column * @pitch..][..column_size(@vectors)]
    edit widths = @widths[..@vectors]
    place = F32(column)
    for i in 0..@vectors {
      pressure = direction[i].mul_add(steps, pressures[i])
      gap = response[real_at(i)].mul_add(steps, gaps[i] - shifts)
      width = widths[i]
      (pressures[i], gaps[i]) = (pressure, gap)
      error =
        singles_by(k => if (pressure.at[k] == 0.0) & (gap.at[k] > 0.0) { 0.0 } else { gap.at[k] })

      pull = where_above(pressure, zeros(), zeros(), pressure)
      squares += error.mul_add(error, pull * pull)
      widths[i] = singles_by(k => {
        joins = (width.at[k] == place) & (gap.at[k] < 0.0)
        if (pressure.at[k] != 0.0) | joins { place + 1.0 } else { width.at[k] }
      })
    }
  }

  @error = squares.sum().sqrt()
  @update_reach()
}

// The first half of steering, which leaves pyramids for the second. Returns the slope of the energy
// along the new direction, and how much farther the bodies have to close to keep the load.
simd fn Search.steer_outward(edit self) -> (F64, F64) {
  // Past its edge a row's last gap is repeated, since a jump would disturb the rows beside it.
  @carried.fill(zeros())
  for column in 0..@reach {
    edit levels = @scratch.chunk(column, @pitch)
    for i, gaps in @gaps.chunk(column, @vectors) {
      @carried[i] = by_width(@widths[i], column, -gaps, @carried[i])
      levels[i] = @carried[i]
    }

    pyramid.halve(@steering.levels[0], @steering.levels[1], edit levels)
  }

  @steering.outward.start(edit @scratch, @pitch, @reach)
  var slope = 0.0, load = 0.0, stiffness = 0.0
  for column in reverse 0..@reach {
    @steering.outward.finish(column, edit @scratch, @pitch, @reach, edit @product)
    var sums = zeros(), squares = zeros(), counts = zeros()
    for i, edit values in @scratch[column * @pitch..][..@vectors] {
      values = by_width(@widths[i], column, @product[i], zeros())
      sums += values
      squares = values.mul_add(values, squares)
      counts = by_width(@widths[i], column, counts + 1.0, counts)
    }

    response = @steering.level_response[column]
    slope += squares.sum()
    load += response * sums.sum()
    stiffness += response * response * counts.sum()
  }

  closing = -load / stiffness
  for column in 0..@reach {
    edit levels = @scratch.chunk(column, @pitch)
    more = singles_of(F32(closing * @steering.level_response[column]))
    for i, widths in @widths {
      levels[i] = by_width(widths, column, levels[i] + more, zeros())
    }

    pyramid.halve(@steering.levels[0], @steering.levels[1], edit levels)
  }

  (slope + closing * load, closing)
}

fn Search.end_correction(self, row: Size, closing: F64) -> List<F64> {
  (vector, lane) = (row / single_lanes, row % single_lanes)
  width = @widths[vector].at[lane].to_int() else panic("a width is a whole number")
  @steering.end_correction(
    List.filled_by(width, column => closing - F64(@gaps[column * @vectors + vector].at[lane]))
  )
}

// Chooses the next direction, which keeps the load. A row gives up its outermost patches for as
// long as a whole step would leave them pulling. Returns whether any of those had pressure.
simd fn Search.steer(edit self) -> Bool {
  (slope, closing) = @steer_outward()
  momentum = singles_of(F32((slope / @last_slope).clamp(0.0, 1.0)))
  last_row = @influence.grid.rows - 1
  (first_end, last_end) = (@end_correction(0, closing), @end_correction(last_row, closing))
  var released = zeros(), gained = 0.0

  @steering.inward.start(edit @scratch, @pitch, @reach)

  // Whatever lands past a row's edge is carried inward, to its outermost patch.
  @carried.fill(zeros())
  for column in reverse 0..@reach {
    @steering.inward.finish(column, edit @scratch, @pitch, @reach, edit @product)
    if first_end.get(column) is some(more) { @product[0].at[0] += F32(more) }
    if last_end.get(column) is some(more) {
      @product[last_row / single_lanes].at[last_row % single_lanes] += F32(more)
    }

    pressures = @pressures.chunk(column, @vectors)
    edit direction = @direction.chunk(column, @vectors)
    var sums = zeros()
    place = F32(column)
    for i in 0..@vectors {
      (width, pressure) = (@widths[i], pressures[i])
      arriving = @product[i] + @carried[i]
      wanted = direction[i].mul_add(momentum, arriving)
      after = pressure + wanted
      narrower = singles_by(k => if (width.at[k] == place + 1.0) & (after.at[k] <= 0.0) {
        place
      } else {
        width.at[k]
      })

      direction[i] = by_width(narrower, column, wanted, -pressure)
      @carried[i] = by_width(
        narrower,
        column,
        zeros(),
        by_width(width, column, after * inherited_pull, arriving),
      )
      @widths[i] = narrower
      released = by_width(narrower, column, released, pressure.mul_add(pressure, released))
      sums += direction[i]
    }

    gained += sums.sum()
  }

  excess = singles_of(F32(-gained / (@sum + gained)))
  for i, edit direction in @direction[..@reach * @vectors] {
    direction = (@pressures[i] + direction).mul_add(excess, direction)
  }

  @direction[@reach * @vectors..].fill(zeros())
  has_released = released.sum() > 0.0
  @steps += 1
  @last_slope = if has_released or @steps % restart_every == 0 { F64.infinity() } else { slope }
  has_released
}

// Takes one step. If the error is at most `precise_from` times the approach, it's the step after
// which the gaps are worked out in double precision.
pub simd fn Search.step(edit self, precise_from: F64) {
  has_released = @steer()
  if not @is_precise and @relative_error() <= precise_from {
    for i, edit pressures in @pressures { pressures += @direction[i] }
    @last_slope = F64.infinity()
    return @find_precise_gaps()
  }

  var slope = 0.0, curvature = 0.0, gap_sum = 0.0, response_sum = 0.0
  @influence.quick.convolve(
    edit @scratch,
    @pitch,
    @reach,
    (column, edit part) => split_into(@influence, @direction.chunk(column, @vectors), edit part),
    (column, response) => {
      gaps = @gaps.chunk(column, @vectors)
      var slopes = zeros(), curvatures = zeros(), gap_sums = zeros(), response_sums = zeros()
      for i, change in @direction.chunk(column, @vectors) {
        slopes = gaps[i].mul_add(change, slopes)
        curvatures = response[real_at(i)].mul_add(change, curvatures)
        gap_sums = by_width(@widths[i], column, gap_sums + gaps[i], gap_sums)
        response_sums =
          by_width(@widths[i], column, response_sums + response[real_at(i)], response_sums)
      }

      slope += slopes.sum()
      curvature += curvatures.sum()
      gap_sum += gap_sums.sum()
      response_sum += response_sums.sum()
    },
  )

  // Only a whole step leaves the released patches at exactly 0, so take one if it lowers the
  // energy.
  best = if curvature > 0.0 { -slope / curvature } else { 0.0 }
  step = if has_released and best > 0.5 { 1.0 } else { best }
  @advance(step, (gap_sum + step * response_sum) / @touching())
}

// Returns the half grid's pressures in MPa, without any that are still pulling.
pub simd fn Search.into_pressures(take self) -> List<F64> {
  grid = @influence.grid
  var kept = take @pressures, first = doubles_of(0.0), second = first
  for edit pressures in kept {
    pressures = where_above(pressures, zeros(), pressures, zeros())
    halves = widened(pressures)
    (first, second) = (first + halves.0, second + halves.1)
  }

  unit = @total / (first + second).sum()
  var half = List.filled(grid.half_size(), 0.0)
  for column in 0..@reach {
    source = kept.chunk(column, @vectors)
    edit pressures = half.chunk(column, grid.rows)
    whole = grid.rows / single_lanes
    for i in 0..whole {
      edit part = pressures[single_lanes * i..][..single_lanes]
      (low, high) = widened(source[i])
      for k in 0..double_lanes { part[k] = low.at[k] * unit }
      for k in 0..double_lanes { part[double_lanes + k] = high.at[k] * unit }
    }

    for row in single_lanes * whole..grid.rows {
      pressures[row] = F64(source[whole].at[row % single_lanes]) * unit
    }
  }

  half
}

// Returns a start for the same contact on another grid.
pub simd fn Search.guess(self, even_half_width: F64) -> Guess {
  var sums = List.filled(@vectors, zeros())
  for column in 0..@reach {
    for i, pressures in @pressures.chunk(column, @vectors) { sums[i] += pressures }
  }

  guess.from_rows(sums, @widths, @influence.grid, even_half_width)
}
