// A vector register's worth of floats, which `+`, `-` and `*` work on lane by lane.

pub data Lanes<T: Float + Ordered, n> { at: [T; n] }
pub Lanes is vector

pub type Singles = Lanes<F32, 16>
pub type Doubles = Lanes<F64, 8>

pub inline fn lanes_by<T: Float + Ordered, n>(lane: fn(Int) -> T) -> Lanes<T, n> {
  var at = [T(0); n]
  for k in 0..n { at[k] = lane(k) }
  Lanes { at }
}

pub inline fn repeated<T: Float + Ordered, n>(value: T) -> Lanes<T, n> { Lanes { at: [value; n] } }

pub inline fn Lanes.times(self, other: Lanes<T, n>) -> Lanes<T, n> {
  lanes_by<T, n>(k => @at[k] * other.at[k])
}

pub inline fn Lanes.mul_add(self, factor: Lanes<T, n>, plus: Lanes<T, n>) -> Lanes<T, n> {
  lanes_by<T, n>(k => @at[k].mul_add(factor.at[k], plus.at[k]))
}

// Returns a0, b0, a1, b1 and so on, as two vectors.
pub inline fn zip<T: Float + Ordered, n>(
  a: Lanes<T, n>,
  b: Lanes<T, n>,
) -> (Lanes<T, n>, Lanes<T, n>) {
  (
    lanes_by<T, n>(k => if k % 2 == 0 { a.at[k / 2] } else { b.at[k / 2] }),
    lanes_by<T, n>(k => if k % 2 == 0 { a.at[(n + k) / 2] } else { b.at[(n + k) / 2] }),
  )
}

// Undoes `zip`.
pub inline fn unzip<T: Float + Ordered, n>(
  a: Lanes<T, n>,
  b: Lanes<T, n>,
) -> (Lanes<T, n>, Lanes<T, n>) {
  (
    lanes_by<T, n>(k => if 2 * k < n { a.at[2 * k] } else { b.at[2 * k - n] }),
    lanes_by<T, n>(k => if 2 * k < n { a.at[2 * k + 1] } else { b.at[2 * k + 1 - n] }),
  )
}

test "zip interleaves two vectors, and unzip parts them" {
  (a, b) = (Lanes { at: [1.0, 2.0, 3.0, 4.0] }, Lanes { at: [5.0, 6.0, 7.0, 8.0] })
  (first, second) = zip(a, b)
  expect first.at == [1.0, 5.0, 2.0, 6.0] and second.at == [3.0, 7.0, 4.0, 8.0]
  expect unzip(first, second) == (a, b)
}
