// A column of patches, followed by ever smoother copies that each have half as many rows. It costs
// far less than a Fourier transform, and tells slow changes along the roller from quick ones well
// enough to steer a search. Past either end, a level repeats its outermost row.
import ./lanes { Singles, lanes_by, repeated, unzip, zip }

// A level's vectors are worked on in groups of this many, so it has room for whole groups.
pub const group = 4

// `start` and `vectors` say where a level's rows are in the column's vectors.
pub data Level { start: Size, rows: Size, vectors: Size }

pub fn Level.end(self) -> Size { @start + @vectors.round_up(group) + 2 }

// Returns the levels for a column, down to one of at most four rows.
pub fn levels_for(rows: Size) -> List<Level> {
  var level = Level { start: 0, rows, vectors: rows.ceil_div(16) }
  var levels: List<Level> = [level]
  while level.rows > 4 {
    half = level.rows.ceil_div(2)
    level = Level { start: level.end(), rows: half, vectors: half.ceil_div(16) }
    levels.push(level)
  }

  levels
}

// Returns how much of a wave is left by coarsening it `times` times and refining it as often. The
// wave turns by `angle` from each row to the next.
pub fn response(angle: F64, times: Int) -> F64 {
  var share = 1.0
  for level in 0..times { share *= (angle.ldexp(level) / 2.0).cos().powi(6) }
  share
}

// The same for `add_smoothed`.
pub fn smoothed_response(angle: F64) -> F64 { (angle / 2.0).cos().powi(2) }

// Returns each lane's row before, given the vector before.
inline fn earlier(before: Singles, values: Singles) -> Singles {
  lanes_by<F32, 16>(k => if k == 0 { before.at[15] } else { values.at[k - 1] })
}

inline fn later(values: Singles, after: Singles) -> Singles {
  lanes_by<F32, 16>(k => if k == 15 { after.at[0] } else { values.at[k + 1] })
}

// Repeats the last of `rows` rows through its own vector and the next two.
inline fn repeat_last(edit values: [Singles], rows: Size) {
  (vector, lane) = ((rows - 1) / 16, i32((rows - 1) % 16))
  edit end = values[vector..][..3]
  (ending, last) = (end[0], end[0].at[lane])
  end[0] = lanes_by<F32, 16>(k => if i32(k) < lane { ending.at[k] } else { last })
  end[1] = repeated<F32, 16>(last)
  end[2] = repeated<F32, 16>(last)
}

// Works out the other levels from the first. A row is the four nearest above it, in the ratio
// 1 : 3 : 3 : 1.
pub simd fn coarsen(levels: [Level], edit column: [Singles]) {
  for i in 1..levels.size {
    (from, to) = (levels[i - 1], levels[i])
    halve(edit column[from.start..to.start], from.rows, edit column[to.start..][..to.vectors])
  }
}

inline fn halve(edit fine: [Singles], rows: Size, edit coarse: [Singles]) {
  require 2 * coarse.size < fine.size

  var before = repeated<F32, 16>(fine[0].at[0])
  repeat_last(edit fine, rows)
  for i in 0..coarse.size {
    (evens, odds) = unzip(fine[2 * i], fine[2 * i + 1])
    outer = earlier(before, odds) + later(evens, fine[2 * i + 2])
    coarse[i] = (evens + odds).mul_add(repeated<F32, 16>(0.375), outer * 0.125)
    before = odds
  }
}

// Adds each level to the one above it, by straight lines between its rows, so that the first ends
// up with them all.
pub simd fn refine(levels: [Level], edit column: [Singles]) {
  for i in reverse 1..levels.size {
    (to, from) = (levels[i - 1], levels[i])
    add_doubled(
      edit column[from.start..][..from.vectors + 2],
      from.rows,
      edit column[to.start..from.start],
    )
  }
}

inline fn add_doubled(edit coarse: [Singles], rows: Size, edit fine: [Singles]) {
  require 2 * (coarse.size - 2) <= fine.size

  var before = repeated<F32, 16>(coarse[0].at[0])
  repeat_last(edit coarse, rows)
  quarter = repeated<F32, 16>(0.25)
  for i in 0..coarse.size - 2 {
    values = coarse[i]
    (first, second) = zip(
      earlier(before, values).mul_add(quarter, values * 0.75),
      later(values, coarse[i + 1]).mul_add(quarter, values * 0.75),
    )

    fine[2 * i] += first
    fine[2 * i + 1] += second
    before = values
  }
}

// Adds to each row the three nearest of `more`, in the ratio 1 : 2 : 1. `more` needs the room that
// a level has.
pub simd fn add_smoothed(edit more: [Singles], rows: Size, edit values: [Singles]) {
  require values.size < more.size

  var before = repeated<F32, 16>(more[0].at[0])
  repeat_last(edit more, rows)
  for i in 0..values.size {
    middle = more[i]
    beside = earlier(before, middle) + later(middle, more[i + 1])
    values[i] =
      beside.mul_add(repeated<F32, 16>(0.25), middle.mul_add(repeated<F32, 16>(0.5), values[i]))
    before = middle
  }
}
