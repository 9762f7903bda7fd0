import ./lanes { single_lanes }

// Applies a factor to the first `reach` columns of a half grid, and leaves the others clear.
fn product(factor: Factor, grid: Grid, reach: Size, half: [F64]) -> List<F64> {
  pitch = factor.levels[factor.levels.size - 1].end()
  var pyramids = List.filled(reach.round_up(block) * pitch, singles_of(0.0))
  for column in 0..reach {
    edit levels = pyramids.chunk(column, pitch)
    for row, value in half.chunk(column, grid.rows) {
      levels[row / single_lanes].at[row % single_lanes] = F32(value)
    }

    pyramid.halve(factor.levels[0], factor.levels[1], edit levels)
  }

  factor.start(edit pyramids, pitch, reach)
  var out = List.filled(pitch, singles_of(0.0)), result = List.filled(half.size, 0.0)
  for column in 0..reach {
    factor.finish(column, edit pyramids, pitch, reach, edit out)
    for row in 0..grid.rows {
      result[column * grid.rows + row] = F64(out[row / single_lanes].at[row % single_lanes])
    }
  }

  result
}

test "the preconditioner nearly undoes the influence, on a contact of any even width" {
  grid = Grid { rows: 200, half_columns: 12, length: 20.0, half_width: each(0.3, 1.5) }
  (reach, wave) = (each(3, 12), each(0.0, 0.3, 1.5, 3.0))
  influence = Influence(grid, 115_000.0)
  steering = for_influence(influence) else panic("an ordinary grid can be factored")
  pressures = List.filled_by(grid.half_size(), i => {
    (row, column) = (F64(i % 200) - 100.0, i / 200)
    if column < reach {
      F64(1 + column % 3) * (-(row / 30.0).powi(2)).exp() * (wave * row).cos()
    } else {
      0.0
    }
  })

  var deflections = List.filled(pressures.size, 0.0)
  influence.deflect(pressures, edit deflections)
  halfway = product(steering.outward, grid, reach, deflections.map(mm => mm / influence.compliance))
  estimate = product(steering.inward, grid, reach, halfway)
  errors = List.filled_by(pressures.size, i => estimate[i] - pressures[i])
  expect math.dot(errors, errors).sqrt() < 0.1 * math.dot(pressures, pressures).sqrt()
}
