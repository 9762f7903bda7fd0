// A roller's profile: how far its surface drops below a plain cylinder, along its length.
import json { Json }
import math { pi }
import ./bearing { Bearing, Finite, Positive }
import ./grid { Count, Spacing }

pub type Shape = straight | crowned(Crown) | logarithmic(Logarithmic) | measured(Measured)
pub Shape is Json { tag = :member("type") }

pub type FlatLength = F64 where it >= 0.0 and it.is_finite(), "must be a finite number, 0 or more"

// A circular arc at each end, tangent to a flat part in the middle.
pub data Crown { radius_mm: Positive, flat_length_mm: FlatLength = 0.0 }

// Lundberg's profile, which spreads its design load evenly when the roller is aligned.
pub data Logarithmic { design_load_kn: Positive }

// Straight lines between points, whose positions are from the middle of the roller.
pub data Measured { points: List<Point> }
pub data Point { at_mm: Finite, drop_um: Finite }

pub table Misfit   | message: Str {
  flat_too_long    | "its flat part is longer than the roller"
  arc_too_tight    | "its crown's radius is too small to reach the roller's ends"
  points_unsorted  | "its points must be in order of increasing at_mm"
  points_too_short | "its points must reach both ends of the roller, measuring from the middle"
}

// Returns the reason, if this shape doesn't describe the whole of a roller of that length.
pub fn Shape.misfit(self, length: F64) -> Misfit? {
  claim if result is none and self is :measured(measured) { measured.points.size >= 2 }

  match self {
    :straight | :logarithmic(_) => none
    :crowned(crown) => {
      if crown.flat_length_mm > length { return :flat_too_long }
      if crown.radius_mm < (length - crown.flat_length_mm) / 2.0 { return :arc_too_tight }
      none
    }
    :measured(measured) => {
      points = measured.points
      for i in 1..points.size {
        if points[i - 1].at_mm >= points[i].at_mm { return :points_unsorted }
      }

      reaches_start = points.any(point => point.at_mm <= -length / 2.0)
      reaches_end = points.any(point => point.at_mm >= length / 2.0)
      if points.size >= 2 and reaches_start and reaches_end { none } else { :points_too_short }
    }
  }
}

fn Crown.drop(self, along: F64) -> F64 {
  run = max(along.abs() - @flat_length_mm / 2.0, 0.0)

  // This is radius - sqrt(radius^2 - run^2), in a form that stays accurate for a large radius.
  sine = run / @radius_mm
  run * sine / (1.0 + (1.0 - sine * sine).sqrt())
}

fn Logarithmic.drop(self, bearing: Bearing, along: F64) -> F64 {
  length = bearing.roller.length_mm
  share = 2.0 * along / length
  -1000.0 * @design_load_kn / (pi * bearing.modulus() * length) * (-share * share).log1p()
}

fn Measured.drop(self, along: F64) -> F64 {
  require @points.size >= 2

  claim never panics

  next = 1 + @points[1..@points.size - 1].partition_point(point => point.at_mm < along)
  (before, after) = (@points[next - 1], @points[next])
  share = (along - before.at_mm) / (after.at_mm - before.at_mm)
  (before.drop_um + share * (after.drop_um - before.drop_um)) / 1000.0
}

// Returns the drop in mm at `along` mm from the middle, which has to be short of the roller's ends.
// The shape has to have no misfit.
pub fn Shape.drop(self, bearing: Bearing, along: F64) -> F64 {
  match self {
    :straight => 0.0
    :crowned(crown) => crown.drop(along)
    :logarithmic(logarithmic) => logarithmic.drop(bearing, along)
    :measured(measured) => measured.drop(along)
  }
}

// A crown, a chamfer or any other sound shape bulges everywhere, but a scratch is hollow, and so
// are the feet of a burr. A trace is hollow where it's over `hollow_depth` below the straight line
// between the places `hollow_reach` to either side. Both are in mm.
const hollow_reach = 0.1
const hollow_depth = 0.02e-3

// The nearest rows whose centers enclose a hollow, as far as the grid has any.
pub data Hollow { first_row: Size, last_row: Size }

// A profile as a grid's rows see it, in mm. `drops` are at the rows' centers. `bumps` are what that
// misses: on either side of each row, the most that the surface rises above a straight line from
// one center to the next.
pub data Sampled { drops: List<F64>, bumps: List<F64>, hollows: List<Hollow>, is_logarithmic: Bool }

// The first and last lines run on to the roller's ends, but never above the end row.
fn Measured.bumps(self, spacing: Spacing, drops: [F64]) -> List<F64> {
  var bumps = List.filled(drops.size, 0.0)
  if drops.size < 2 { return bumps }
  for point in @points {
    along = point.at_mm.clamp(-spacing.length / 2.0, spacing.length / 2.0)
    place = spacing.place(along)
    row = place.floor().to_int_clamped(0, drops.size - 2)
    (share, slope) = (place - F64(row), drops[row + 1] - drops[row])
    line = drops[row] + max(share * slope, share.clamp(0.0, 1.0) * slope)
    height = line - @drop(along)
    for edit bump in bumps[row..row + 2] {
      if height > bump { bump = height }
    }
  }

  bumps
}

// A hollow is deepest where its middle or one of its sides is at a point, so only those places are
// tried. Only the part of the trace that's on the roller counts.
fn Measured.hollows(self, spacing: Spacing) -> List<Hollow> {
  end = spacing.length / 2.0
  var hollows = List<Hollow>()
  for point in @points {
    for middle in [point.at_mm - hollow_reach, point.at_mm, point.at_mm + hollow_reach] {
      if middle.abs() >= end { continue }
      (from, to) = (max(middle - hollow_reach, -end), min(middle + hollow_reach, end))
      share = (middle - from) / (to - from)
      line = (1.0 - share) * @drop(from) + share * @drop(to)
      if @drop(middle) - line > hollow_depth {
        hollows.push(Hollow {
          first_row: spacing.place(from).floor().to_int_clamped(0, spacing.rows - 1),
          last_row: spacing.place(to).ceil().to_int_clamped(0, spacing.rows - 1),
        })
      }
    }
  }

  hollows
}

// The shape has to have no misfit. Only a measured one has bumps or hollows, since the others are
// smooth.
pub fn Shape.sampled(self, bearing: Bearing, rows: Count) -> Sampled {
  claim result.drops.size == rows
  claim result.is_logarithmic == (self is :logarithmic(_))

  spacing = Spacing { rows, length: bearing.roller.length_mm }
  drops = List.filled_by(rows, row => @drop(bearing, spacing.along(row)))
  (bumps, hollows) = if self is :measured(measured) {
    (measured.bumps(spacing, drops), measured.hollows(spacing))
  } else {
    (List.filled(rows, 0.0), List<Hollow>())
  }

  Sampled { drops, bumps, hollows, is_logarithmic: self is :logarithmic(_) }
}
