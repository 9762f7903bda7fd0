// A Fourier transform of one column of patches, with neighboring rows in the vector lanes.
//
// The column's m values are read as a polynomial, and reduced modulo z^m - i, by splitting that in
// two again and again. Convolving in this way needs no padding, since whatever wraps around a
// roller's end is multiplied by i, and stays out of the real part.
//
// A column is a slice of vectors in which real and imaginary parts take turns.
import math { pi }
import ./lanes { Lanes, lane_levels, lanes_by, repeated, unzip, zip }

pub data Complex<T: Float + Ordered, n> { re: Lanes<T, n>, im: Lanes<T, n> }

// Two neighboring vectors of a column.
pub type Pair<T: Float + Ordered, n> = (Complex<T, n>, Complex<T, n>)

// How many vectors a Pair takes up in a column.
pub const pair_size = 4

// How many vectors a column needs, to hold this many complex ones.
pub inline fn column_size(complex_vectors: Size) -> Size { 2 * complex_vectors }

// Returns where a column keeps the real part of its complex vector `i`.
pub inline fn real_at(i: Int) -> Int { 2 * i }

pub inline fn get<T: Float + Ordered, n>(column: [Lanes<T, n>], i: Int) -> Complex<T, n> {
  Complex { re: column[2 * i], im: column[2 * i + 1] }
}

pub inline fn put<T: Float + Ordered, n>(edit column: [Lanes<T, n>], i: Int, value: Complex<T, n>) {
  column[2 * i] = value.re
  column[2 * i + 1] = value.im
}

pub data Root<T: Float + Ordered> { re: T, im: T }

inline fn spread<T: Float + Ordered, n>(root: Root<T>) -> Complex<T, n> {
  Complex { re: repeated<T, n>(root.re), im: repeated<T, n>(root.im) }
}

// Returns the roots that split z^m - i into its m factors, as a binary tree in which node k has the
// children 2k and 2k + 1. A node with root w splits z^2h - w^2 into z^h - w and z^h + w.
pub fn splitting_roots(m: Size) -> List<Root<F64>> {
  var angles = List.filled(max(m, 2), pi / 4.0)
  for node in 2..m {
    angles[node] = angles[node / 2] / 2.0 + F64(node % 2) * pi / 2.0
  }

  angles.map(angle => Root { re: angle.cos(), im: angle.sin() })
}

// Returns (low + w high, low - w high).
inline fn split<T: Float + Ordered, n>(
  low: Complex<T, n>,
  high: Complex<T, n>,
  w: Complex<T, n>,
) -> Pair<T, n> {
  re = high.re.mul_add(w.re, -(high.im * w.im))
  im = high.re.mul_add(w.im, high.im * w.re)
  (Complex { re: low.re + re, im: low.im + im }, Complex { re: low.re - re, im: low.im - im })
}

// Undoes `split`, but leaves every number doubled.
inline fn join<T: Float + Ordered, n>(
  plus: Complex<T, n>,
  minus: Complex<T, n>,
  w: Complex<T, n>,
) -> Pair<T, n> {
  (re, im) = (plus.re - minus.re, plus.im - minus.im)
  (
    Complex { re: plus.re + minus.re, im: plus.im + minus.im },
    Complex { re: re.mul_add(w.re, im * w.im), im: im.mul_add(w.re, -(re * w.im)) },
  )
}

// The roots for columns of one length, which is a power of two and at least a pair of vectors.
pub type Transform<T: Float + Ordered, n> {
  // How many complex vectors a column has.
  pub readonly vectors: Size,
  roots: List<Root<T>>,
  // For each pair of vectors, the roots of each level that splits a vector.
  lane_roots: List<Complex<T, n>>,
}

// `roots` are the splitting roots for the column's length.
pub fn transform_for<T: Float + Ordered, n>(roots: [Root<F64>]) -> Transform<T, n> {
  vectors = roots.size / n
  var lane_roots = List<Complex<T, n>>()
  for node in vectors / 2..vectors {
    for level in 1..=lane_levels<n>() {
      below = roots[node << level..][..1 << level]
      lane_roots.push(Complex {
        re: lanes_by<T, n>(k => T(below[k & (below.size - 1)].re)),
        im: lanes_by<T, n>(k => T(below[k & (below.size - 1)].im)),
      })
    }
  }

  Transform {
    vectors,
    roots: roots[..vectors].map(root => Root { re: T(root.re), im: T(root.im) }),
    lane_roots,
  }
}

// Returns (low + w high, low - w high) for real values.
inline fn split_real<T: Float + Ordered, n>(
  low: Lanes<T, n>,
  high: Lanes<T, n>,
  w: Complex<T, n>,
) -> Pair<T, n> {
  im = high * w.im
  (Complex { re: high.mul_add(w.re, low), im }, Complex { re: (-high).mul_add(w.re, low), im: -im })
}

// Returns the real parts of what `join` does.
inline fn join_real<T: Float + Ordered, n>(
  plus: Complex<T, n>,
  minus: Complex<T, n>,
  w: Complex<T, n>,
) -> (Lanes<T, n>, Lanes<T, n>) {
  (plus.re + minus.re, (plus.re - minus.re).mul_add(w.re, (plus.im - minus.im) * w.im))
}

// Levels are taken two at a time, so if their number is odd, the first is taken alone.
fn Transform.first_parts(self) -> Int {
  if u64(@vectors).trailing_zeros() % 2 == 1 { 2 } else { 4 }
}

// Splits a column of real values as far as single vectors. `real` gives each vector of them.
pub inline fn Transform.split_column(
  self,
  edit column: [Lanes<T, n>],
  real: fn(Size) -> Lanes<T, n>,
) {
  w = spread<T, n>(@roots[1])
  if @first_parts() == 2 {
    half = @vectors / 2
    for i in 0..half {
      (low, high) = split_real(real(i), real(half + i), w)
      put(edit column, i, low)
      put(edit column, half + i, high)
    }
  } else {
    quarter = @vectors / 4
    (w_low, w_high) = (spread<T, n>(@roots[2]), spread<T, n>(@roots[3]))
    for i in 0..quarter {
      (a, c) = split_real(real(i), real(2 * quarter + i), w)
      (b, d) = split_real(real(quarter + i), real(3 * quarter + i), w)
      (first, second) = split(a, b, w_low)
      (third, fourth) = split(c, d, w_high)
      put(edit column, i, first)
      put(edit column, quarter + i, second)
      put(edit column, 2 * quarter + i, third)
      put(edit column, 3 * quarter + i, fourth)
    }
  }

  @split_parts(edit column)
}

simd fn Transform.split_parts(self, edit column: [Lanes<T, n>]) {
  var nodes = @first_parts(), span = @vectors / nodes
  while span > 1 {
    quarter = span / 4
    for node in nodes..2 * nodes {
      edit part = column.chunk(node - nodes, 8 * quarter)
      w = spread<T, n>(@roots[node])
      (w_low, w_high) = (spread<T, n>(@roots[2 * node]), spread<T, n>(@roots[2 * node + 1]))
      for i in 0..quarter {
        (a, c) = split(get(part, i), get(part, 2 * quarter + i), w)
        (b, d) = split(get(part, quarter + i), get(part, 3 * quarter + i), w)
        (first, second) = split(a, b, w_low)
        (third, fourth) = split(c, d, w_high)
        put(edit part, i, first)
        put(edit part, quarter + i, second)
        put(edit part, 2 * quarter + i, third)
        put(edit part, 3 * quarter + i, fourth)
      }
    }

    (nodes, span) = (4 * nodes, quarter)
  }
}

// Undoes `split_column`, apart from a doubling at each level. It only works out the real parts.
pub simd fn Transform.join_column(self, edit column: [Lanes<T, n>]) {
  var nodes = @vectors / 4, quarter = 1
  while nodes > 1 {
    for node in nodes..2 * nodes {
      edit part = column.chunk(node - nodes, 8 * quarter)
      w = spread<T, n>(@roots[node])
      (w_low, w_high) = (spread<T, n>(@roots[2 * node]), spread<T, n>(@roots[2 * node + 1]))
      for i in 0..quarter {
        (a, b) = join(get(part, i), get(part, quarter + i), w_low)
        (c, d) = join(get(part, 2 * quarter + i), get(part, 3 * quarter + i), w_high)
        (first, third) = join(a, c, w)
        (second, fourth) = join(b, d, w)
        put(edit part, i, first)
        put(edit part, quarter + i, second)
        put(edit part, 2 * quarter + i, third)
        put(edit part, 3 * quarter + i, fourth)
      }
    }

    (nodes, quarter) = (nodes / 4, 4 * quarter)
  }

  w = spread<T, n>(@roots[1])
  if @first_parts() == 2 {
    for i in 0..quarter {
      (column[2 * i], column[2 * (quarter + i)]) =
        join_real(get(column, i), get(column, quarter + i), w)
    }
  } else {
    (w_low, w_high) = (spread<T, n>(@roots[2]), spread<T, n>(@roots[3]))
    for i in 0..quarter {
      (a, b) = join(get(column, i), get(column, quarter + i), w_low)
      (c, d) = join(get(column, 2 * quarter + i), get(column, 3 * quarter + i), w_high)
      (column[2 * i], column[2 * (2 * quarter + i)]) = join_real(a, c, w)
      (column[2 * (quarter + i)], column[2 * (3 * quarter + i)]) = join_real(b, d, w)
    }
  }
}

// Returns the roots for `split_pair` and `join_pair`.
pub inline fn Transform.pair_roots(self, pair: Size) -> [Complex<T, n>] {
  @lane_roots[pair * lane_levels<n>()..][..lane_levels<n>()]
}

// Finishes the transform of one pair of a split column's vectors, which leaves a frequency in each
// lane. Zipping the two puts the halves that are to be split next into different vectors.
pub inline fn split_pair<T: Float + Ordered, n>(
  roots: [Complex<T, n>],
  values: Pair<T, n>,
) -> Pair<T, n> {
  var low = values.0, high = values.1
  for level in 0..lane_levels<n>() {
    (re, im) = (zip(low.re, high.re), zip(low.im, high.im))
    (low, high) =
      split(Complex { re: re.0, im: im.0 }, Complex { re: re.1, im: im.1 }, roots[level])
  }

  (low, high)
}

// Undoes `split_pair`, apart from a doubling at each level.
pub inline fn join_pair<T: Float + Ordered, n>(
  roots: [Complex<T, n>],
  values: Pair<T, n>,
) -> Pair<T, n> {
  var low = values.0, high = values.1
  for level in reverse 0..lane_levels<n>() {
    (a, b) = join(low, high, roots[level])
    (re, im) = (unzip(a.re, b.re), unzip(a.im, b.im))
    (low, high) = (Complex { re: re.0, im: im.0 }, Complex { re: re.1, im: im.1 })
  }

  (low, high)
}

// Returns the vector and the lane where `split_pair` leaves the frequency that turns by
// (step + 1/2) pi / m from each row to the next, in one direction or the other.
pub fn Transform.place_of(self, step: Size) -> (Int, Int) {
  m = @vectors * n
  turns = if step % 2 == 0 { step / 2 } else { m - (step + 1) / 2 }
  leaf = Int(u64(turns).reverse_bits() >> (64 - Int(u64(m).trailing_zeros())))
  (leaf / (2 * n) * 2 + leaf % 2, leaf / 2 % n)
}
