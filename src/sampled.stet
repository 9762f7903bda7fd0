// A profile as a grid's rows see it. It's worked out once, and shared by all its load cases.
import ./bearing { Bearing }
import ./damage { Damage }
import ./grid { Count, Spacing }
import ./profile { Shape }

// `drops` are at the rows' centers, in mm, and `damage` is what they miss.
pub data Sampled { drops: List<F64>, damage: Damage, is_logarithmic: Bool }

// The shape has to have no misfit.
pub fn Sampled.new(shape: Shape, bearing: Bearing, rows: Count) -> Sampled {
  claim result.drops.size == rows
  claim result.is_logarithmic == (shape is :logarithmic(_))

  spacing = Spacing { rows, length: bearing.roller.length_mm }
  drops = List.filled_by(rows, row => shape.drop(bearing, spacing.along(row)))
  Sampled { damage: Damage(shape, spacing, drops), drops, is_logarithmic: shape is :logarithmic(_) }
}
