// A vector register's worth of floats, which `+`, `-` and `*` work on lane by lane.

pub data Lanes<T: Float + Ordered, n> { at: [T; n] }
pub Lanes is vector

// A vector is 64 bytes.
pub const single_lanes = 16
pub const double_lanes = 8

pub type Singles = Lanes<F32, single_lanes>
pub type Doubles = Lanes<F64, double_lanes>

pub inline fn lanes_by<T: Float + Ordered, n>(lane: fn(Int) -> T) -> Lanes<T, n> {
  var at = [T(0); n]
  for k in 0..n { at[k] = lane(k) }
  Lanes { at }
}

pub inline fn repeated<T: Float + Ordered, n>(value: T) -> Lanes<T, n> { Lanes { at: [value; n] } }

pub inline fn singles_by(lane: fn(Int) -> F32) -> Singles { lanes_by<F32, single_lanes>(lane) }

pub inline fn doubles_by(lane: fn(Int) -> F64) -> Doubles { lanes_by<F64, double_lanes>(lane) }

pub inline fn singles_of(value: F32) -> Singles { repeated<F32, single_lanes>(value) }

pub inline fn doubles_of(value: F64) -> Doubles { repeated<F64, double_lanes>(value) }

pub inline fn Lanes.times(self, other: Lanes<T, n>) -> Lanes<T, n> {
  lanes_by<T, n>(k => @at[k] * other.at[k])
}

pub inline fn Lanes.mul_add(self, factor: Lanes<T, n>, plus: Lanes<T, n>) -> Lanes<T, n> {
  lanes_by<T, n>(k => @at[k].mul_add(factor.at[k], plus.at[k]))
}

pub inline fn Lanes.sqrt(self) -> Lanes<T, n> { lanes_by<T, n>(k => @at[k].sqrt()) }

// Returns `then` in the lanes where `a` is above `b`, and `otherwise` in the rest.
pub inline fn where_above(a: Singles, b: Singles, then: Singles, otherwise: Singles) -> Singles {
  singles_by(k => if a.at[k] > b.at[k] { then.at[k] } else { otherwise.at[k] })
}

// Adds up the lanes, by folding the vector in half until one is left.
pub inline fn Lanes.sum(self) -> F64 {
  var folded = self
  for level in 1..=lane_levels<n>() { folded += lanes_by<T, n>(k => folded.at[k ^ (n >> level)]) }

  F64(folded.at[0])
}

// How many times a vector can be halved.
pub inline fn lane_levels<n>() -> Int { Int(u64(n).trailing_zeros()) }

// Returns the positions of the two vectors of doubles that have the same rows as vector `i` of
// singles.
pub inline fn halves_of(i: Int) -> (Int, Int) { (2 * i, 2 * i + 1) }

pub inline fn widened(values: Singles) -> (Doubles, Doubles) {
  (doubles_by(k => F64(values.at[k])), doubles_by(k => F64(values.at[double_lanes + k])))
}

pub inline fn narrowed(first: Doubles, second: Doubles) -> Singles {
  singles_by(k => if k < double_lanes {
    F32(first.at[k])
  } else {
    F32(second.at[k - double_lanes])
  })
}

// Returns a0, b0, a1, b1 and so on, as two vectors.
pub inline fn zip<T: Float + Ordered, n>(
  a: Lanes<T, n>,
  b: Lanes<T, n>,
) -> (Lanes<T, n>, Lanes<T, n>) {
  (
    lanes_by<T, n>(k => if k % 2 == 0 { a.at[k / 2] } else { b.at[k / 2] }),
    lanes_by<T, n>(k => if k % 2 == 0 { a.at[(n + k) / 2] } else { b.at[(n + k) / 2] }),
  )
}

// Undoes `zip`.
pub inline fn unzip<T: Float + Ordered, n>(
  a: Lanes<T, n>,
  b: Lanes<T, n>,
) -> (Lanes<T, n>, Lanes<T, n>) {
  (
    lanes_by<T, n>(k => if 2 * k < n { a.at[2 * k] } else { b.at[2 * k - n] }),
    lanes_by<T, n>(k => if 2 * k < n { a.at[2 * k + 1] } else { b.at[2 * k + 1 - n] }),
  )
}

test "zip interleaves two vectors, and unzip parts them" {
  (a, b) = (Lanes { at: [1.0, 2.0, 3.0, 4.0] }, Lanes { at: [5.0, 6.0, 7.0, 8.0] })
  (first, second) = zip(a, b)
  expect first.at == [1.0, 5.0, 2.0, 6.0] and second.at == [3.0, 7.0, 4.0, 8.0]
  expect unzip(first, second) == (a, b)
}
