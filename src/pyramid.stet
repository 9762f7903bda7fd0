// A column of patches, followed by ever smoother copies that each have half as many rows. It costs
// far less than a Fourier transform, and tells slow changes along the roller from quick ones well
// enough to steer a search. Past either end, a level repeats its outermost row.
import ./lanes { Singles, single_lanes, singles_by, singles_of, unzip, zip }

// A level's vectors are worked on in groups of this many, so it has room for whole groups.
pub const group = 4

// `start` and `vectors` say where a level's rows are in the column's vectors.
pub data Level { start: Size, rows: Size, vectors: Size }

pub fn Level.end(self) -> Size { @start + @vectors.round_up(group) + 2 }

// Returns at least two levels for a column, down to one of at most four rows.
pub fn levels_for(rows: Size) -> List<Level> {
  var level = Level { start: 0, rows, vectors: rows.ceil_div(single_lanes) }
  var levels: List<Level> = [level]
  while level.rows > 4 or levels.size < 2 {
    half = level.rows.ceil_div(2)
    level = Level { start: level.end(), rows: half, vectors: half.ceil_div(single_lanes) }
    levels.push(level)
  }

  levels
}

// Returns how much of a wave is left by coarsening it `times` times and refining it as often. The
// wave turns by `angle` from each row to the next.
pub fn response(angle: F64, times: Int) -> F64 {
  var share = 1.0
  for level in 0..times { share *= (angle.ldexp(level) / 2.0).cos().powi(6) }
  share
}

// The same for `add_weighted`'s smoothing.
pub fn smoothed_response(angle: F64) -> F64 { (angle / 2.0).cos().powi(2) }

// Returns each lane's row before, given the vector before.
inline fn earlier(before: Singles, values: Singles) -> Singles {
  singles_by(k => if k == 0 { before.at[single_lanes - 1] } else { values.at[k - 1] })
}

inline fn later(values: Singles, after: Singles) -> Singles {
  singles_by(k => if k == single_lanes - 1 { after.at[0] } else { values.at[k + 1] })
}

// Repeats the last of `rows` rows through its own vector and the next two.
inline fn repeat_last(edit values: [Singles], rows: Size) {
  (vector, lane) = ((rows - 1) / single_lanes, i32((rows - 1) % single_lanes))
  edit end = values[vector..][..3]
  (ending, last) = (end[0], end[0].at[lane])
  end[0] = singles_by(k => if i32(k) < lane { ending.at[k] } else { last })
  end[1] = singles_of(last)
  end[2] = singles_of(last)
}

// Works out one level from the one before. A row is the four nearest above it, in the ratio
// 1 : 3 : 3 : 1.
pub inline fn halve(from: Level, to: Level, edit column: [Singles]) {
  edit both = column[from.start..to.start + to.vectors]
  halve_into(edit both[..to.start - from.start], from.rows, edit both[to.start - from.start..])
}

inline fn halve_into(edit fine: [Singles], rows: Size, edit coarse: [Singles]) {
  require 2 * coarse.size < fine.size

  var before = singles_of(fine[0].at[0])
  repeat_last(edit fine, rows)
  for i in 0..coarse.size {
    (evens, odds) = unzip(fine[2 * i], fine[2 * i + 1])
    outer = earlier(before, odds) + later(evens, fine[2 * i + 2])
    coarse[i] = (evens + odds).mul_add(singles_of(0.375), outer * 0.125)
    before = odds
  }
}

// Returns two vectors of finer rows, on straight lines between the coarse ones in `values`.
inline fn doubled(before: Singles, values: Singles, after: Singles) -> (Singles, Singles) {
  quarter = singles_of(0.25)
  zip(
    earlier(before, values).mul_add(quarter, values * 0.75),
    later(values, after).mul_add(quarter, values * 0.75),
  )
}

// Doubles a level's rows, by straight lines between them. With `adds` they're added to `fine`, and
// otherwise they replace it.
pub inline fn double(edit coarse: [Singles], rows: Size, edit fine: [Singles], adds: Bool) {
  vectors = rows.ceil_div(single_lanes)
  var before = singles_of(coarse[0].at[0])
  repeat_last(edit coarse, rows)
  source = coarse[..vectors + 1]
  edit target = fine[..2 * vectors]
  for i in 0..vectors {
    (first, second) = doubled(before, source[i], source[i + 1])
    target[2 * i] = if adds { target[2 * i] + first } else { first }
    target[2 * i + 1] = if adds { target[2 * i + 1] + second } else { second }
    before = source[i]
  }
}

// Works out the levels after the second, in the first `count` columns. They're `pitch` vectors
// apart. Going level by level keeps one short level from waiting for the last.
pub simd fn coarsen(levels: [Level], edit columns: [Singles], pitch: Size, count: Size) {
  for i in 2..levels.size {
    (from, to) = (levels[i - 1], levels[i])
    for column in 0..count { halve(from, to, edit columns[column * pitch..]) }
  }
}

// Adds each level after the second to the one above it, so that the second ends up with them all.
pub simd fn refine(levels: [Level], edit columns: [Singles], pitch: Size, count: Size) {
  for i in reverse 2..levels.size {
    (to, from) = (levels[i - 1], levels[i])
    (gap, size) = (from.start - to.start, from.end() - to.start)
    for column in 0..count {
      edit both = columns[column * pitch + to.start..][..size]
      double(edit both[gap..], from.rows, edit both[..gap], adds: true)
    }
  }
}

// How much of a column's first level to take as it is, and how much smoothed, in the ratio 1 : 2
// : 1.
pub data Tap { column: Size, plain: F32, smoothed: F32 }

// Adds up three columns' first levels into `sums`. They have to have been halved, which repeats
// their last rows.
pub inline fn add_weighted(taps: [Tap; 3], columns: [Singles], pitch: Size, edit sums: [Singles]) {
  a = columns[taps[0].column * pitch..][..sums.size + 1]
  b = columns[taps[1].column * pitch..][..sums.size + 1]
  c = columns[taps[2].column * pitch..][..sums.size + 1]
  var sides = [singles_of(0.0); 3], middles = copy sides
  for i in 0..3 {
    sides[i] = singles_of(0.25 * taps[i].smoothed)
    middles[i] = singles_of(taps[i].plain + 0.5 * taps[i].smoothed)
  }

  var side = a[0].mul_add(sides[0], b[0].mul_add(sides[1], c[0] * sides[2]))
  var before = singles_of(side.at[0])
  for i in 0..sums.size {
    after = a[i + 1].mul_add(sides[0], b[i + 1].mul_add(sides[1], c[i + 1] * sides[2]))
    middle = a[i].mul_add(middles[0], b[i].mul_add(middles[1], c[i].mul_add(middles[2], sums[i])))
    sums[i] = middle + (earlier(before, side) + later(side, after))
    (before, side) = (side, after)
  }
}
