// Mixes the columns at one frequency along the roller, by a cosine transform across it.
//
// A column reaches another both directly and from its mirror image, so with gains g for each
// offset, column i takes g[|i - j|] + g[i + j + 1] of column j. For m columns, that matrix only
// scales the 2m waves cos((j + 1/2) t) for which cos(2m t) is 0.
//
// The waves are found as fourier.stet finds its own, but with real numbers. The columns are read as
// Chebyshev polynomials of the third kind, and reduced modulo cos(2m t) by splitting that in two
// again and again. The way back is the transpose of the way there.
import math { pi }
import ./lanes { Lanes, repeated }

// The splits for `columns` columns, which is a power of two and at least 8.
pub type Mixer<T: Float + Ordered> {
  pub readonly columns: Size,
  // A binary tree in which node k has the children 2k and 2k + 1. A node with the value c splits
  // into the parts where 2 cos(h t) is c and -c, for h half its size.
  splits: List<T>,
  // What each wave has to be multiplied by, to come back at its own size.
  weights: List<T>,
}

pub fn mixer_for<T: Float + Ordered>(half_columns: Size) -> Mixer<T> {
  columns = max(1 << Int(u64(half_columns - 1).bit_width()), 8)
  var angles = List.filled(4 * columns, pi / 2.0)
  for node in 2..4 * columns {
    half = angles[node / 2] / 2.0
    angles[node] = if node % 2 == 0 { half } else { pi - half }
  }

  Mixer {
    columns,
    splits: angles[..2 * columns].map(angle => T(2.0 * (angle / 2.0).cos())),
    weights: angles[2 * columns..].map(angle => T((angle / 2.0).cos().powi(2) / F64(columns))),
  }
}

// Splits one node's values in place. Each is worked on with the one opposite it in its half.
inline fn split<T: Float + Ordered, n>(edit values: [Lanes<T, n>], half: Size, c: T) {
  by = repeated<T, n>(c)
  for i in 0..(half + 1) / 2 {
    j = half - 1 - i
    (high_i, high_j) = (values[half + i], values[half + j])
    (low_i, low_j) = (values[i] - high_j, values[j] - high_i)
    (values[i], values[half + i]) = (high_i.mul_add(by, low_i), (-high_i).mul_add(by, low_i))
    (values[j], values[half + j]) = (high_j.mul_add(by, low_j), (-high_j).mul_add(by, low_j))
  }
}

// The transpose of `split`.
inline fn join<T: Float + Ordered, n>(edit values: [Lanes<T, n>], half: Size, c: T) {
  by = repeated<T, n>(c)
  for i in 0..(half + 1) / 2 {
    j = half - 1 - i
    (sum_i, sum_j) = (values[i] + values[half + i], values[j] + values[half + j])
    (change_i, change_j) = (values[i] - values[half + i], values[j] - values[half + j])
    (values[i], values[half + i]) = (sum_i, change_i.mul_add(by, -sum_j))
    (values[j], values[half + j]) = (sum_j, change_j.mul_add(by, -sum_i))
  }
}

// Splits every node of one level, which has `nodes` of them.
inline fn split_level<T: Float + Ordered, n>(splits: [T], nodes: Size, edit waves: [Lanes<T, n>]) {
  size = waves.size / nodes
  for i in 0..nodes {
    split(edit waves[i * size..][..size], size / 2, splits[nodes + i])
  }
}

// Turns a frequency's gains for each offset between two columns into its gains for each wave.
pub simd fn Mixer.diagonalize<T, n>(self, edit gains: [Lanes<T, n>]) {
  require gains.size == 2 * @columns

  // This is the matrix's first column, whose waves are the gains themselves.
  for i in 0..gains.size - 1 { gains[i] += gains[i + 1] }
  var nodes = 1
  while nodes < gains.size {
    split_level(@splits, nodes, edit gains)
    nodes *= 2
  }

  for i, edit gain in gains { gain *= repeated<T, n>(@weights[i]) }
}

// Takes a node of 2^levels values to its waves, scales them and takes them back, all in registers.
inline fn round_trip<T: Float + Ordered, n, levels>(
  splits: [T],
  node: Size,
  gains: [Lanes<T, n>],
  edit part: [Lanes<T, n>],
) {
  require part.size == 1 << levels, gains.size == 1 << levels

  var values = [part[0]; 1 << levels], cs = [splits[node]; 1 << levels]
  for i in 0..1 << levels { values[i] = part[i] }
  for level in 0..levels {
    below = splits[node << level..][..1 << level]
    for k in 0..1 << (levels - 1) {
      if k < 1 << level { cs[(1 << level) + k] = below[k] }
    }
  }

  for level in 0..levels {
    half = 1 << (levels - 1 - level)
    before = values
    for k in 0..1 << (levels - 1) {
      (start, i) = (k / half * 2 * half, k % half)
      c = repeated<T, n>(cs[(1 << level) + k / half])
      (low, high) = (before[start + i] - before[start + 2 * half - 1 - i], before[start + half + i])
      (values[start + i], values[start + half + i]) =
        (high.mul_add(c, low), (-high).mul_add(c, low))
    }
  }

  for i in 0..1 << levels { values[i] *= gains[i] }
  for level in reverse 0..levels {
    half = 1 << (levels - 1 - level)
    before = values
    for k in 0..1 << (levels - 1) {
      (start, i) = (k / half * 2 * half, k % half)
      values[start + i] = before[start + i] + before[start + half + i]
    }

    for k in 0..1 << (levels - 1) {
      (start, i) = (k / half * 2 * half, k % half)
      c = repeated<T, n>(cs[(1 << level) + k / half])
      change = before[start + i] - before[start + half + i]
      values[start + half + i] = change.mul_add(c, -values[start + half - 1 - i])
    }
  }

  for i in 0..1 << levels { part[i] = values[i] }
}

// The columns only fill half of the first node, so both of its children are the columns themselves.
// This splits those, into four nodes, and `join_top` undoes it.
inline fn split_top<T: Float + Ordered, n>(
  splits: [T],
  values: [Lanes<T, n>],
  edit waves: [Lanes<T, n>],
  half: Size,
) {
  require values.size == 2 * half, waves.size == 4 * half

  (c, d) = (repeated<T, n>(splits[2]), repeated<T, n>(splits[3]))
  for i in 0..half {
    (low, high) = (values[i] - values[2 * half - 1 - i], values[half + i])
    (waves[i], waves[half + i]) = (high.mul_add(c, low), (-high).mul_add(c, low))
    (waves[2 * half + i], waves[3 * half + i]) = (high.mul_add(d, low), (-high).mul_add(d, low))
  }
}

inline fn join_top<T: Float + Ordered, n>(
  splits: [T],
  waves: [Lanes<T, n>],
  edit values: [Lanes<T, n>],
  half: Size,
) {
  require values.size == 2 * half, waves.size == 4 * half

  (c, d) = (repeated<T, n>(splits[2]), repeated<T, n>(splits[3]))
  for i in 0..half / 2 {
    j = half - 1 - i
    sum_i = (waves[i] + waves[half + i]) + (waves[2 * half + i] + waves[3 * half + i])
    sum_j = (waves[j] + waves[half + j]) + (waves[2 * half + j] + waves[3 * half + j])
    high_i = (waves[i] - waves[half + i]).mul_add(
      c,
      (waves[2 * half + i] - waves[3 * half + i]).mul_add(d, -sum_j),
    )
    high_j = (waves[j] - waves[half + j]).mul_add(
      c,
      (waves[2 * half + j] - waves[3 * half + j]).mul_add(d, -sum_i),
    )
    (values[i], values[j], values[half + i], values[half + j]) = (sum_i, sum_j, high_i, high_j)
  }
}

// Mixes as few columns as `2 << levels`, with no loop left to run.
inline fn mix_few<T: Float + Ordered, n, levels>(
  splits: [T],
  gains: [Lanes<T, n>],
  edit values: [Lanes<T, n>],
  edit waves: [Lanes<T, n>],
) {
  size = 1 << levels
  split_top(splits, values[..2 * size], edit waves[..4 * size], size)
  for i in 0..4 {
    round_trip<T, n, levels>(
      splits,
      4 + i,
      gains[i * size..][..size],
      edit waves[i * size..][..size],
    )
  }

  join_top(splits, waves[..4 * size], edit values[..2 * size], size)
}

// Mixes each run of `columns` values in place, by gains that have been diagonalized. `waves` is
// scratch space of the same size as those.
pub simd fn Mixer.mix<T, n>(
  self,
  gains: [Lanes<T, n>],
  edit runs: [Lanes<T, n>],
  edit waves: [Lanes<T, n>],
) {
  require gains.size == 2 * @columns, waves.size == gains.size

  for start in 0..runs.size by @columns {
    edit values = runs[start..][..@columns]
    match @columns {
      8 => mix_few<T, n, 2>(@splits, gains, edit values, edit waves)
      16 => mix_few<T, n, 3>(@splits, gains, edit values, edit waves)
      32 => mix_few<T, n, 4>(@splits, gains, edit values, edit waves)
      else => {
        split_top(@splits, values, edit waves, @columns / 2)
        var nodes = 4, size = @columns / 2
        while size > 16 {
          split_level(@splits, nodes, edit waves)
          (nodes, size) = (2 * nodes, size / 2)
        }

        for i in 0..nodes {
          round_trip<T, n, 4>(@splits, nodes + i, gains[16 * i..][..16], edit waves[16 * i..][..16])
        }

        while nodes > 4 {
          (nodes, size) = (nodes / 2, 2 * size)
          for i in 0..nodes {
            join(edit waves[i * size..][..size], size / 2, @splits[nodes + i])
          }
        }

        join_top(@splits, waves, edit values, @columns / 2)
      }
    }
  }
}
