// A profile as a grid's rows see it. It's worked out once, and shared by all its load cases.
import ./bearing { Bearing }
import ./damage { Damage }
import ./grid { Count, Spacing }
import ./profile { Shape }

// `drops` are at the rows' centers, in mm, and `damage` is what they miss.
pub data Sampled { shape: read Shape, drops: List<F64>, damage: Damage }

// The shape has to have no misfit.
pub fn Sampled.new(shape: read Shape, bearing: Bearing, rows: Count) -> Sampled {
  claim result.drops.size == rows
  claim identical(result.shape, shape)

  spacing = Spacing { rows, length: bearing.roller.length_mm }
  drops = List.filled_by(rows, row => shape.drop(bearing, spacing.along(row)))
  Sampled { shape, damage: Damage(shape, spacing, drops), drops }
}
