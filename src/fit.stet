// Judges whether two deformed surfaces fit together. A patch's height is its separation plus its
// deflection, so the heights are level wherever the surfaces meet, and higher where they're apart.
import ./flaw { Flaw }
import ./influence { Deflections }
import ./lanes { Doubles, double_lanes, doubles_of }

// How much the surfaces may part under pressure, as a share of the largest deflection.
pub const gap_tolerance = 1e-6

// How many times the largest deflection the approach may be. Rounding a height then costs about a
// tenth of `gap_tolerance`. Far past that, all heights round alike and any pressures seem to fit.
const farthest_approach = 1e9

// In mm. `approach` is how far the two bodies have moved together.
pub data Fit { approach: F64, largest_deflection: F64 }

// At this patch the surfaces don't pass through each other, and if there's pressure they meet.
spec fn Fit.holds_at(self, pressure: F64, height: F64) -> Bool {
  @approach <= height < F64.infinity()
    and if pressure > 0.0 { height <= @approach + 1e-6 * @largest_deflection }
}

// It holds at every patch. The tolerance comes from a real deflection, and isn't lost in the
// rounding of a height.
pub spec fn Fit.holds(self, deflections: Deflections, separation: fn(Size, Size) -> F64) -> Bool {
  (grid, pressures) = (deflections.grid, deflections.pressures)
  deflections.has(@largest_deflection)
    and @approach.abs() <= 1e9 * @largest_deflection
    and pressures.size == grid.rows * grid.half_columns
    and every column in 0..grid.half_columns {
      every row in 0..grid.rows {
        @holds_at(
          pressures[column * grid.rows + row],
          separation(column, row) + deflections.at(column, row),
        )
      }
    }
}

// The extremes of some patches.
data Extremes { lowest: F64, highest_touching: F64, deflection: F64 }

spec fn Extremes.cover(self, pressure: F64, height: F64) -> Bool {
  @lowest <= height < F64.infinity() and if pressure > 0.0 { height <= @highest_touching }
}

// The same, lane by lane. `strays` stays 0 while every height is finite.
data LaneExtremes {
  lowest: Doubles,
  highest_touching: Doubles,
  deflection: Doubles,
  strays: Doubles,
}

spec fn LaneExtremes.cover(self, k: Int, pressure: F64, height: F64) -> Bool {
  require 0 <= k < double_lanes

  if @strays.at[k] == 0.0 {
    @lowest.at[k] <= height < F64.infinity()
      and if pressure > 0.0 { height <= @highest_touching.at[k] }
  } else {
    true
  }
}

spec fn LaneExtremes.are_numbers(self) -> Bool {
  every k in 0..double_lanes {
    @lowest.at[k] <= F64.infinity() and @highest_touching.at[k] <= F64.infinity()
  }
}

spec fn LaneExtremes.come_from(self, deflections: [F64]) -> Bool {
  every k in 0..double_lanes {
    @deflection.at[k] == 0.0 or deflections.has(@deflection.at[k])
  }
}

inline fn LaneExtremes.add(edit self, k: Int, pressure: F64, separation: F64, deflection: F64) {
  height = separation + deflection
  (lowest, highest, largest) = (@lowest.at[k], @highest_touching.at[k], @deflection.at[k])
  @lowest.at[k] = if height < lowest { height } else { lowest }
  @highest_touching.at[k] = if (pressure > 0.0) & (height > highest) { height } else { highest }
  @deflection.at[k] = if deflection > largest { deflection } else { largest }
  @strays.at[k] = if height.abs() < F64.infinity() { @strays.at[k] } else { 1.0 }
}

// Returns none if a height isn't finite.
simd fn extremes_of(pressures: [F64], separations: [F64], deflections: [F64]) -> Extremes? {
  require separations.size == pressures.size, deflections.size == pressures.size

  claim if result is some(found) {
    every row in 0..pressures.size {
      found.cover(pressures[row], separations[row] + deflections[row])
    }
  }

  claim if result is some(found) { found.deflection == 0.0 or deflections.has(found.deflection) }

  (zero, infinity) = (doubles_of(0.0), doubles_of(F64.infinity()))
  var seen = LaneExtremes {
    lowest: infinity,
    highest_touching: doubles_of(-F64.infinity()),
    deflection: zero,
    strays: zero,
  }

  var row: Size = 0
  while row + double_lanes <= pressures.size {
    invariant row % double_lanes == 0 and seen.are_numbers() and seen.come_from(deflections)

    // Each patch so far is within the extremes of its own lane.
    invariant every i in 0..row {
      seen.cover(i % double_lanes, pressures[i], separations[i] + deflections[i])
    }

    for k in 0..double_lanes {
      seen.add(k, pressures[row + k], separations[row + k], deflections[row + k])
    }

    row += double_lanes
  }

  var all = copy seen
  for last in row..pressures.size {
    invariant all.are_numbers() and all.come_from(deflections)
    invariant every i in 0..last {
      all.cover(i % double_lanes, pressures[i], separations[i] + deflections[i])
    }

    all.add(last % double_lanes, pressures[last], separations[last], deflections[last])
  }

  if not all.strays.at.all(stray => stray == 0.0) { return none }
  Extremes {
    lowest: try all.lowest.at.min(),
    highest_touching: try all.highest_touching.at.max(),
    deflection: try all.deflection.at.max(),
  }
}

// Fails with a Flaw unless the surfaces meet wherever there's pressure, and overlap nowhere.
// `separation` says how far apart the undeformed surfaces are, at a column and a row.
pub simd fn judge(
  pressures: [F64],
  deflections: Deflections,
  separation: fn(Size, Size) -> F64,
) -> Fit {
  require pressures.size == deflections.grid.rows * deflections.grid.half_columns

  proved require identical(deflections.pressures, pressures)

  claim if succeeds { result.holds(deflections, separation) }

  rows = deflections.grid.rows
  var seen = Extremes { lowest: F64.infinity(), highest_touching: -F64.infinity(), deflection: 0.0 }
  var separations = List.filled(rows, 0.0), deflected = List.filled(rows, 0.0)
  for column in 0..deflections.grid.half_columns {
    invariant seen.deflection == 0.0 or deflections.has(seen.deflection)
    invariant seen.lowest <= F64.infinity() and seen.highest_touching <= F64.infinity()
    invariant every done in 0..column {
      every row in 0..rows {
        seen.cover(pressures[done * rows + row], separation(done, row) + deflections.at(done, row))
      }
    }

    for row in 0..rows { separations[row] = separation(column, row) }
    deflections.fill_column(column, edit deflected)
    found = extremes_of(pressures.chunk(column, rows), separations, deflected) else fail Flaw.gaps
    if found.lowest < seen.lowest { seen.lowest = found.lowest }
    if found.highest_touching > seen.highest_touching {
      seen.highest_touching = found.highest_touching
    }

    if found.deflection > seen.deflection { seen.deflection = found.deflection }
  }

  approach = seen.lowest
  if not (seen.highest_touching <= approach + gap_tolerance * seen.deflection) { fail Flaw.gaps }
  if not (seen.deflection > 0.0 and approach.abs() <= farthest_approach * seen.deflection) {
    fail Flaw.lost_in_rounding
  }

  Fit { approach, largest_deflection: seen.deflection }
}
