// Works out which band of color each of a map's pixels is in, so that none hides a peak.
import ./layout { panel_width }
import ./outline { Pixels, Run }
import ./palette { bands }
import ./pressure_map { Strips, band }
import ./summary { Summary }

// Neighboring cells of a line that are in the same band.
data Stretch { level: Int, x: Pixels, width: Pixels }

spec fn has_cell(stretches: [Stretch], x: Int, level: Int) -> Bool {
  level == 0 or any each in stretches { each.level == level and each.x <= x < each.x + each.width }
}

// The cell is in a run of this band, unless it's clear.
spec fn is_painted(by_band: [List<Run>], x: Int, y: Int, level: Int) -> Bool {
  level == 0
    or (1 <= level <= by_band.size
      and any run in by_band[level - 1] { run.y == y and run.x <= x < run.x + run.width })
}

// Leaves out the cells that are clear.
inline fn stretches_of(levels: [i32; panel_width]) -> List<Stretch> {
  proved require every level in levels { level >= 0 }

  claim every x in 0..panel_width { has_cell(result, x, Int(levels[x])) }

  var stretches = List<Stretch>(), start = 0
  for x in 1..panel_width + 1 {
    // The cells before `start` have their stretches, and those from there on are all alike.
    invariant every i in 0..start { has_cell(stretches, i, Int(levels[i])) }
    invariant every i in start..min(x, panel_width) { levels[i] == levels[start] }

    if x < panel_width and levels[x] == levels[start] { continue }
    if levels[start] > 0 {
      stretches.push(Stretch { level: Int(levels[start]), x: start, width: x - start })
    }

    start = x
  }

  stretches
}

// One of a map's lines, and the pressure that each of its cells shows.
data Line { stretches: List<Stretch>, pressures: ProofOnly<List<F64>> }

spec fn Line.shows(self, strips: Strips, y: Int, height: Int, darkest: F64) -> Bool {
  @pressures.size == panel_width and every x, pressure in @pressures {
    strips.are_under(pressure, y, height, x)
      and has_cell(@stretches, x, band(pressure, darkest, bands))
  }
}

simd fn Line.new(strips: Strips, y: Size, height: Size, darkest: F64) -> Line {
  claim result.shows(strips, y, height, darkest)

  var pressures = List.filled(panel_width, 0.0), levels = [i32(0); panel_width]
  strips.fill_line(y, height, edit pressures)
  for x in 0..panel_width { levels[x] = i32(band(pressures[x], darkest, bands)) }

  Line { stretches: stretches_of(levels), pressures: proof_only(pressures) }
}

fn Line.paint(self, edit by_band: [List<Run>], y: Pixels) {
  claim every i, runs in old by_band { runs.is_prefix_of(by_band[i]) }
  claim every each in @stretches {
    1 <= each.level <= by_band.size
      and by_band[each.level - 1].has(Run { x: each.x, y, width: each.width })
  }

  for each in @stretches {
    by_band[each.level - 1].push(Run { x: each.x, y, width: each.width })
  }
}

// Each of a line's cells is painted for a pressure that's at least that of every patch under it.
spec fn hides_nothing(
  by_band: [List<Run>],
  strips: Strips,
  y: Int,
  height: Int,
  darkest: F64,
) -> Bool {
  every x in 0..panel_width {
    any pressure: F64 {
      strips.are_under(pressure, y, height, x)
        and is_painted(by_band, x, y, band(pressure, darkest, bands))
    }
  }
}

// Returns each band's runs of equal cells, line by line. The lower half mirrors the upper.
pub fn runs_by_band(solved: Summary, half_height: Size, darkest: F64) -> List<List<Run>> {
  claim result.size == bands
  claim every y in 0..2 * half_height {
    hides_nothing(result, solved.strips, y, 2 * half_height, darkest)
  }

  height = 2 * half_height
  upper = List.filled_by(half_height, y => Line(solved.strips, y, height, darkest))
  var by_band = List.filled(bands, List<Run>())
  for y in 0..height {
    invariant every done in 0..y { hides_nothing(by_band, solved.strips, done, height, darkest) }

    line = upper[min(y, height - 1 - y)]
    proof pressure_map.mirrored_lines_cross_alike(y, height, solved.strips.source.grid.half_columns)
    prove line.shows(solved.strips, y, height, darkest)
    line.paint(edit by_band, y)
    prove every x, pressure in line.pressures {
      is_painted(by_band, x, y, band(pressure, darkest, bands))
    }

    prove hides_nothing(by_band, solved.strips, y, height, darkest)
  }

  by_band
}
