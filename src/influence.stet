// Applies the elastic influence of every patch on every other.
//
// Influence depends only on the offset between two patches, so along the roller it's a convolution.
// Each column's n pressures are read as a polynomial, and reduced modulo z^n - i. That's a Fourier
// transform of length n which needs no padding, since whatever wraps around a roller's end is
// multiplied by i, and stays out of the real part. Each frequency then has a small real matrix that
// mixes its columns. The columns lie side by side in memory, so that they fill the vector lanes.
import math { pi }
import ./grid { Grid }
import ./half_space

const lanes = 8

data Root { re: F64, im: F64 }

pub type Influence {
  pub readonly grid: Grid,
  stride: Size,  // The half grid's columns, rounded up to whole vectors.
  roots: List<Root>,
  // Each frequency has 3 * stride gains, for the column offsets from -stride up.
  gains: List<F64>,
  // Scratch space, with `stride` numbers for each frequency.
  re: List<F64>,
  im: List<F64>,
}

// Returns the roots that split z^n - i into its n factors, as a binary tree in which node k has the
// children 2k and 2k + 1. A node with root w splits z^2m - w^2 into z^m - w and z^m + w.
fn splitting_roots(n: Size) -> List<Root> {
  var angles = List.filled(max(n, 2), pi / 4.0)
  for node in 2..n {
    angles[node] = angles[node / 2] / 2.0 + F64(node % 2) * pi / 2.0
  }

  angles.map(angle => Root { re: angle.cos(), im: angle.sin() })
}

// Replaces (low, high) with (low + w high, low - w high).
simd fn split(
  edit low_re: [F64],
  edit high_re: [F64],
  edit low_im: [F64],
  edit high_im: [F64],
  w: Root,
) {
  require high_re.size == low_re.size, low_im.size == low_re.size, high_im.size == low_re.size

  for i in 0..low_re.size {
    re = high_re[i].mul_add(w.re, high_im[i] * -w.im)
    im = high_re[i].mul_add(w.im, high_im[i] * w.re)
    (low_re[i], high_re[i]) = (low_re[i] + re, low_re[i] - re)
    (low_im[i], high_im[i]) = (low_im[i] + im, low_im[i] - im)
  }
}

// Undoes `split`, but leaves every number doubled.
simd fn join(
  edit low_re: [F64],
  edit high_re: [F64],
  edit low_im: [F64],
  edit high_im: [F64],
  w: Root,
) {
  require high_re.size == low_re.size, low_im.size == low_re.size, high_im.size == low_re.size

  for i in 0..low_re.size {
    re = low_re[i] - high_re[i]
    im = low_im[i] - high_im[i]
    low_re[i] += high_re[i]
    low_im[i] += high_im[i]
    high_re[i] = re.mul_add(w.re, im * w.im)
    high_im[i] = im.mul_add(w.re, re * -w.im)
  }
}

// Transforms the rows in place, leaving one row for each frequency.
fn transform(edit re: [F64], edit im: [F64], roots: [Root], node: Size) {
  if node >= roots.size { return }
  half = re.size / 2
  split(edit re[..half], edit re[half..], edit im[..half], edit im[half..], roots[node])
  transform(edit re[..half], edit im[..half], roots, 2 * node)
  transform(edit re[half..], edit im[half..], roots, 2 * node + 1)
}

// Applies one frequency's matrix to its row. A column reaches another both directly and from its
// mirror image.
simd fn mix(edit re: [F64], edit im: [F64], gains: [F64], edit source: [F64]) {
  require re.size <= 1 << 25,
    im.size == re.size,
    gains.size == 3 * re.size,
    source.size == 2 * re.size

  stride = re.size
  source[..stride].copy_from(re)
  source[stride..].copy_from(im)
  var to: Size = 0
  while to + lanes <= stride {
    var sum_re = [0.0; lanes], sum_im = [0.0; lanes]
    for from in 0..stride {
      for k in 0..lanes {
        gain = gains[stride + to - from + k] + gains[stride + to + from + 1 + k]
        sum_re[k] = gain.mul_add(source[from], sum_re[k])
        sum_im[k] = gain.mul_add(source[stride + from], sum_im[k])
      }
    }

    for k in 0..lanes { re[to + k] = sum_re[k] }
    for k in 0..lanes { im[to + k] = sum_im[k] }
    to += lanes
  }
}

// Transforms, mixes and transforms back. It finishes one half before it starts the other, so that
// most of the passes stay in the cache.
fn convolve(
  edit re: [F64],
  edit im: [F64],
  gains: [F64],
  roots: [Root],
  node: Size,
  edit scratch: [F64],
) {
  if node >= roots.size { return mix(edit re, edit im, gains, edit scratch) }
  half = re.size / 2
  split(edit re[..half], edit re[half..], edit im[..half], edit im[half..], roots[node])
  convolve(edit re[..half], edit im[..half], gains[..3 * half], roots, 2 * node, edit scratch)
  convolve(edit re[half..], edit im[half..], gains[3 * half..], roots, 2 * node + 1, edit scratch)
  join(edit re[..half], edit re[half..], edit im[..half], edit im[half..], roots[node])
}

// `modulus` is the two bodies' combined stiffness, in MPa.
pub fn Influence.new(grid: Grid, modulus: F64) -> Influence {
  frequencies = 1 << Int(u64(grid.rows - 1).bit_width())
  stride = grid.half_columns.round_up(lanes)
  roots = splitting_roots(frequencies)[..frequencies]
  offsets = grid.columns()
  coefficients = half_space.coefficients(grid, modulus)
  var re = copy coefficients, im = List.filled(frequencies * offsets, 0.0)
  re.grow_to(im.size, 0.0)
  transform(edit re, edit im, roots, 1)

  // The coefficients only reach one way along the roller. Their reflection adds the conjugate, and
  // row 0 is in both. The division makes up for the doubling in each `join`.
  var gains = List.filled(frequencies * 3 * stride, 0.0)
  for frequency in 0..frequencies {
    for offset in -grid.half_columns..offsets {
      gain = 2.0 * re[frequency * offsets + offset.abs()] - coefficients[offset.abs()]
      gains[(frequency * 3 + 1) * stride + offset] = gain / F64(frequencies)
    }
  }

  empty = List.filled(frequencies * stride, 0.0)
  Influence { grid, stride, roots, gains, re: empty, im: empty }
}

// Works out each patch's deflection in mm, from all the pressures in MPa. Both are half grids.
pub fn Influence.deflect(edit self, pressures: [F64], edit deflections: [F64]) {
  require pressures.size == @grid.half_size(), deflections.size == pressures.size

  columns = @grid.half_columns
  @re.fill(0.0)
  @im.fill(0.0)
  for row in 0..@grid.rows {
    @re[row * @stride..][..columns].copy_from(pressures[row * columns..][..columns])
  }

  var scratch = List.filled(2 * @stride, 0.0)
  convolve(edit @re, edit @im, @gains, @roots, 1, edit scratch)
  for row in 0..@grid.rows {
    deflections[row * columns..][..columns].copy_from(@re[row * @stride..][..columns])
  }
}
