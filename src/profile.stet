// A roller's profile: how far its surface drops below a plain cylinder, along its length.
import json { Json }
import math { pi }
import ./bearing { Bearing, Finite, Positive }

pub type Shape = straight | crowned(Crown) | logarithmic(Logarithmic) | measured(Measured)
pub Shape is Json { tag = :member("type") }

pub type FlatLength = F64 where it >= 0.0 and it.is_finite(), "must be a finite number, 0 or more"

// A circular arc at each end, tangent to a flat part in the middle.
pub data Crown { radius_mm: Positive, flat_length_mm: FlatLength = 0.0 }

// Lundberg's profile, which spreads its design load evenly when the roller is aligned.
pub data Logarithmic { design_load_kn: Positive }

// Straight lines between points, whose positions are from the middle of the roller.
pub data Measured { points: List<Point> }
pub data Point { at_mm: Finite, drop_um: Finite }

pub table Misfit   | message: Str {
  flat_too_long    | "its flat part is longer than the roller"
  arc_too_tight    | "its crown's radius is too small to reach the roller's ends"
  points_unsorted  | "its points must be in order of increasing at_mm"
  points_too_short | "its points must reach both ends of the roller, measuring from the middle"
}

// Returns the reason, if this shape doesn't describe the whole of a roller of that length.
pub fn Shape.misfit(self, length: F64) -> Misfit? {
  claim if result is none and self is :measured(measured) { measured.points.size >= 2 }

  match self {
    :straight | :logarithmic(_) => none
    :crowned(crown) => {
      if crown.flat_length_mm > length { return :flat_too_long }
      if crown.radius_mm < (length - crown.flat_length_mm) / 2.0 { return :arc_too_tight }
      none
    }
    :measured(measured) => {
      points = measured.points
      for i in 1..points.size {
        if points[i - 1].at_mm >= points[i].at_mm { return :points_unsorted }
      }

      reaches_start = points.any(point => point.at_mm <= -length / 2.0)
      reaches_end = points.any(point => point.at_mm >= length / 2.0)
      if points.size >= 2 and reaches_start and reaches_end { none } else { :points_too_short }
    }
  }
}

fn Crown.drop(self, along: F64) -> F64 {
  run = max(along.abs() - @flat_length_mm / 2.0, 0.0)

  // This is radius - sqrt(radius^2 - run^2), in a form that stays accurate for a large radius.
  sine = run / @radius_mm
  run * sine / (1.0 + (1.0 - sine * sine).sqrt())
}

fn Logarithmic.drop(self, bearing: Bearing, along: F64) -> F64 {
  length = bearing.roller.length_mm
  share = 2.0 * along / length
  -1000.0 * @design_load_kn / (pi * bearing.modulus() * length) * (-share * share).log1p()
}

pub fn Measured.drop(self, along: F64) -> F64 {
  require @points.size >= 2

  claim never panics

  next = 1 + @points[1..@points.size - 1].partition_point(point => point.at_mm < along)
  (before, after) = (@points[next - 1], @points[next])
  share = (along - before.at_mm) / (after.at_mm - before.at_mm)
  (before.drop_um + share * (after.drop_um - before.drop_um)) / 1000.0
}

// Returns the drop in mm at `along` mm from the middle, which has to be short of the roller's ends.
// The shape has to have no misfit.
pub fn Shape.drop(self, bearing: Bearing, along: F64) -> F64 {
  match self {
    :straight => 0.0
    :crowned(crown) => crown.drop(along)
    :logarithmic(logarithmic) => logarithmic.drop(bearing, along)
    :measured(measured) => measured.drop(along)
  }
}
