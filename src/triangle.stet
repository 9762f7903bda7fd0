// Solves small symmetric systems, by the inverse of their Cholesky factor.
import math

// A lower triangular matrix W, row by row. For a symmetric matrix K, the inverse of K is W's
// transpose times W, and that holds for their first rows and columns alone too. So one triangle
// serves a contact of any width.
pub type Triangle { pub readonly size: Size, pub readonly entries: List<F64> }

// Row i has i + 1 entries.
pub fn Triangle.row(self, i: Size) -> [F64] { @entries[i * (i + 1) / 2..][..i + 1] }

// Returns the triangle for the matrix with these entries, or none if it isn't positive definite.
pub fn inverse_factor(size: Size, entry: fn(Size, Size) -> F64) -> Triangle? {
  var triangle = Triangle { size: 0, entries: [] }, row = List<F64>()
  triangle.entries.reserve(size * (size + 1) / 2)
  for i in 0..size {
    row.clear()
    for j in 0..i { row.push(-entry(i, j)) }
    var next = triangle.solve(row)
    pivot = entry(i, i) - math.dot(next, row)
    if not (pivot > 0.0) { return none }
    next.push(1.0)
    scale = 1.0 / pivot.sqrt()
    for value in next { triangle.entries.push(value * scale) }
    triangle.size += 1
  }

  triangle
}

// Returns the x for which K x is `values`, using as many of K's rows and columns as there are
// values.
pub simd fn Triangle.solve(self, values: [F64]) -> List<F64> {
  var solution = List.filled(values.size, 0.0)
  for i in 0..values.size {
    row = @row(i)
    weight = math.dot(row, values[..=i])
    for j, entry in row { solution[j] = weight.mul_add(entry, solution[j]) }
  }

  solution
}

test "one triangle solves its matrix's leading parts" {
  triangle = inverse_factor(5, (i, j) => 1.0 / F64(1 + (i - j).abs())) else panic("it's definite")
  values = [3.0, -1.0, 4.0, 1.0, -5.0][..each(0..=5)]
  solution = triangle.solve(values)
  for i, value in values {
    expect List
      .filled_by(values.size, j => solution[j] / F64(1 + (i - j).abs()))
      .sum()
      .is_near(value, 1e-13)
  }
}

test "a matrix that isn't positive definite has no triangle" {
  beside = each(1.0, 2.0, F64.nan())
  expect inverse_factor(2, (i, j) => if i == j { 1.0 } else { beside }) is none
}
