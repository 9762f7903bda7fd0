// The rectangle of equal patches that a contact is divided into. Lengths are in mm.
//
// A row of patches runs across the contact, in the direction of rolling, and the rows follow each
// other along the roller. The contact is its own mirror image about the roller's center line, so
// the solver works on a half grid: column by column, from the center line outward.

// The upper bound only keeps the product of two counts within a size.
pub type Count = Int where 1 <= it <= 1 << 24

// Where a grid's rows lie along the roller, whatever its width.
pub data Spacing { rows: Count, length: F64 }

pub fn Spacing.patch_length(self) -> F64 { @length / F64(@rows) }

// Returns how far a row's center is from the middle of the roller.
pub fn Spacing.along(self, row: Int) -> F64 { (F64(row) - F64(@rows - 1) / 2.0) * @patch_length() }

// The inverse of `along`, with a fraction for a place between two rows' centers.
pub fn Spacing.place(self, along: F64) -> F64 { (along - @along(0)) / @patch_length() }

pub data Grid { rows: Count, half_columns: Count, length: F64, half_width: F64 }

pub fn Grid.spacing(self) -> Spacing { Spacing { rows: @rows, length: @length } }

pub fn Grid.columns(self) -> Size { 2 * @half_columns }

pub fn Grid.patch_count(self) -> Size { @rows * @columns() }

pub fn Grid.half_size(self) -> Size { @rows * @half_columns }

pub fn Grid.patch_length(self) -> F64 { @spacing().patch_length() }

pub fn Grid.patch_width(self) -> F64 { @half_width / F64(@half_columns) }

pub fn Grid.patch_area(self) -> F64 { @patch_length() * @patch_width() }

pub fn Grid.along(self, row: Int) -> F64 { @spacing().along(row) }

// Returns how far a column's center is from the center line. It counts the whole grid's columns.
pub fn Grid.across(self, column: Int) -> F64 {
  (F64(column - @half_columns) + 0.5) * @patch_width()
}

test "patches are centered on the roller" {
  grid = Grid { rows: 4, half_columns: 2, length: 8.0, half_width: 1.0 }
  expect [0, 1, 2, 3].map(row => grid.along(row)) == [-3.0, -1.0, 1.0, 3.0]
  expect [0, 1, 2, 3].map(column => grid.across(column)) == [-0.75, -0.25, 0.25, 0.75]
  expect F64(grid.patch_count()) * grid.patch_area() == 16.0
}
