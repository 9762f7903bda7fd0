import random

type Rows = Int where 1 <= it <= 150

// Every lane is filled, so that one which isn't a row would show if it were read.
fn random_column(levels: [Level], seed: u64) -> List<Singles> {
  var rng = random.new(seed)
  var column = List.filled(levels[levels.size - 1].end(), singles_of(0.0))
  for edit values in column {
    for k in 0..16 { values.at[k] = F32(rng.float()) }
  }

  column
}

fn Level.row(self, column: [Singles], row: Int) -> F32 {
  inside = row.clamp(0, @rows - 1)
  column[@start + inside / 16].at[inside % 16]
}

test "each coarser row is a weighted mean of four" (rows: Rows, seed: u64) {
  levels = levels_for(rows)
  var column = random_column(levels, seed)
  halve(levels[0], levels[1], edit column)
  coarsen(levels, edit column, column.size, 1)
  for i in 1..levels.size {
    for row in 0..levels[i].rows {
      [a, b, c, d] =
        [-1, 0, 1, 2].map(by => levels[i - 1].row(column, 2 * row + by)) else panic("four")
      expect levels[i].row(column, row).is_near((a + 3.0 * (b + c) + d) / 8.0, 1e-6)
    }
  }
}

test "refining adds straight lines through the coarser rows" (rows: Rows, seed: u64) {
  levels = levels_for(rows)
  before = random_column(levels, seed)
  var column = copy before
  refine(levels, edit column, column.size, 1)
  second = levels[1].start
  double(edit column[second..], levels[1].rows, edit column[..second], adds: true)
  for i in 1..levels.size {
    (fine, coarse) = (levels[i - 1], levels[i])
    for row in 0..fine.rows {
      line =
        0.75 * coarse.row(column, row / 2) + 0.25 * coarse.row(column, row / 2 + 2 * (row % 2) - 1)
      expect fine.row(column, row).is_near(fine.row(before, row) + line, 1e-5)
    }
  }
}

test "a tap adds a share of each row, and of a weighted mean of three" (rows: Rows, seed: u64) {
  levels = levels_for(rows)
  level = levels[0]
  var sums = List.filled(level.vectors, singles_of(1.0))
  var columns = [seed, seed ^ 1, seed ^ 2].map(each => random_column(levels, each))
  for edit column in columns { halve(level, levels[1], edit column) }
  taps = [
    Tap { column: 2, plain: 0.5, smoothed: -1.0 },
    Tap { column: 0, plain: -2.0, smoothed: 0.25 },
    Tap { column: 1, plain: 1.5, smoothed: 3.0 },
  ]

  add_weighted(taps, columns.flatten(), columns[0].size, edit sums)
  for row in 0..rows {
    var expected: F32 = 1.0
    for tap in taps {
      column = columns[tap.column]
      mean = (
        level.row(column, row - 1) + 2.0 * level.row(column, row) + level.row(column, row + 1)
      ) / 4.0
      expected += tap.plain * level.row(column, row) + tap.smoothed * mean
    }

    expect level.row(sums, row).is_near(expected, 1e-5)
  }
}
