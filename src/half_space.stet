// How pressure on one patch deflects the surface at another, by Love's solution for a uniformly
// loaded rectangle on an elastic half-space.
import math { pi }
import ./grid { Count, Grid }
import ./lanes { double_lanes, doubles_by, doubles_of }

// Returns the integral of 1 / distance from the origin, over the rectangle from there to (x, y).
// It changes sign with x and with y, so that any rectangle's is a sum over its four corners.
fn corner_integral(x: F64, y: F64) -> F64 { x * (y / x.abs()).asinh() + y * (x / y.abs()).asinh() }

// Past this many of a patch's longer side, a series is as accurate as the corner integrals, whose
// differences lose digits there. It's also far quicker.
const near_patches = 16.0

// The deflections that a patch causes around it. Lengths are in multiples of the patch's longer
// side, and the deflections in multiples of `unit`.
pub type Coefficients {
  // In mm per MPa.
  pub readonly unit: F64,
  length: F64,
  width: F64,
  near_rows: Size,
  // The corner integrals of the near patches. Each edge between columns has `near_rows + 1`.
  corners: List<F64>,
}

// Covers `rows` offsets along the roller, and all those across the grid. `modulus` is the two
// bodies' combined stiffness, in MPa.
pub fn Coefficients.new(grid: Grid, rows: Count, modulus: F64) -> Coefficients {
  side = max(grid.patch_length(), grid.patch_width())
  (length, width) = (grid.patch_length() / side, grid.patch_width() / side)
  near_rows = (near_patches / length).ceil().to_int_clamped(1, rows)
  near_columns = (near_patches / width).ceil().to_int_clamped(1, grid.columns())
  var corners = List<F64>()
  for column in 0..=near_columns {
    for row in 0..=near_rows {
      corners.push(corner_integral((F64(column) - 0.5) * width, (F64(row) - 0.5) * length))
    }
  }

  Coefficients { unit: side / (pi * modulus), length, width, near_rows, corners }
}

// Returns the integral of 1 / distance over a patch that's centered at (x, y), by Taylor's series
// to the sixth power of its sides.
inline fn far_integral(x: F64, y: F64, width: F64, length: F64) -> F64 {
  inverse_square = 1.0 / x.mul_add(x, y * y)
  (u, v) = (x * x * inverse_square, y * y * inverse_square)
  (a, b) = (width * width * inverse_square, length * length * inverse_square)
  second = a * second_derivative(u) + b * second_derivative(v)
  fourth = (a * a * fourth_derivative(u) + b * b * fourth_derivative(v)) * (1.0 / 1920.0)
    + a * b * (105.0 * u * v - 12.0) * (1.0 / 576.0)
  sixth = (a * a * a * sixth_derivative(u) + b * b * b * sixth_derivative(v)) * (1.0 / 322_560.0)
    + a * b * (a * mixed_derivative(u) + b * mixed_derivative(v)) * (1.0 / 46_080.0)
  width * length * inverse_square.sqrt() * (1.0 + second * (1.0 / 24.0) + fourth + sixth)
}

// These are derivatives of 1 / distance along one axis, at a distance of 1, where `u` is the square
// of the position on that axis. The mixed one is four times along it, and twice along the other.
inline fn second_derivative(u: F64) -> F64 { u.mul_add(3.0, -1.0) }

inline fn fourth_derivative(u: F64) -> F64 { u.mul_add(105.0, -90.0).mul_add(u, 9.0) }

inline fn sixth_derivative(u: F64) -> F64 {
  u.mul_add(10_395.0, -14_175.0).mul_add(u, 4725.0).mul_add(u, -225.0)
}

inline fn mixed_derivative(u: F64) -> F64 {
  u.mul_add(-10_395.0, 15_120.0).mul_add(u, -5355.0).mul_add(u, 270.0)
}

// Fills in the deflections that one patch causes at the centers of the patches that are `column`
// columns away, from the one beside it onward.
pub simd fn Coefficients.fill(self, column: Size, edit deflections: [F64]) {
  x = F64(column) * @width
  (width, length) = (@width, @length)
  var rows = doubles_by(k => F64(k)), at: Size = 0
  while at + double_lanes <= deflections.size {
    for k in 0..double_lanes {
      deflections[at + k] = far_integral(x, rows.at[k] * length, width, length)
    }

    (rows, at) = (rows + doubles_of(F64(double_lanes)), at + double_lanes)
  }

  for row in at..deflections.size {
    deflections[row] = far_integral(x, F64(row) * length, width, length)
  }

  edge = @near_rows + 1
  if (column + 1) * edge >= @corners.size { return }
  (near, far) = (@corners.chunk(column, edge), @corners.chunk(column + 1, edge))
  for row in 0..min(@near_rows, deflections.size) {
    deflections[row] = (far[row + 1] - near[row + 1]) - (far[row] - near[row])
  }
}
