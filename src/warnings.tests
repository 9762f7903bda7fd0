// Solves real cases, to see which warnings they get. caveat.tests tries each rule by itself.
import math { pi }
import ./caveat { Caveat }
import ./problem { Case, case_of, row_peaks_of }
import ./profile { Crown, Shape }
import ./samples { bearing_on, through }

type Percent = Int where 0 <= it <= 100
type Rows = Int where 16 <= it <= 1024

fn Case.caveats(self) -> List<Caveat> {
  :accepted(solved) = @outcome() else panic("the case converges")
  solved.caveats
}

// A crown of 9 m radius, measured at each millimeter. `extra` adds to each point's drop.
fn crown_points(extra: fn(F64) -> F64) -> List<(F64, F64)> {
  List.filled_by(81, i => F64(i - 40)).map(at => (at, at * at / 18.0 + extra(at)))
}

// A smooth dip of `depth_um` in a crown's trace, or a burr if that's negative.
fn damaged_crown(center: F64, length: F64, depth_um: F64) -> Shape {
  sound = crown_points(_ => 0.0)
  base = through(sound)
  damage = List.filled_by(9, i => {
    share = F64(i - 4) / 8.0
    at = center + share * length
    (at, 1000.0 * base.drop(bearing_on(:flat), at) + depth_um * (pi * share).cos().powi(2))
  })

  rest = sound.filter(((at, _)) => (at - center).abs() > 0.51 * length)
  through((rest + damage).sorted_by(((at, _)) => at))
}

test "a smooth profile has no caveat, even if it's measured" {
  shape = each(Shape.crowned(Crown { radius_mm: 9000.0 }), through(crown_points(_ => 0.0)))
  expect case_of(shape, 80.0, along: 128).caveats() == []
}

test "a clean trace of a crown has no caveat, however close its points are" (
  radius: u8,
  load: u8,
  closeness: Percent,
) {
  // The points are from 0.2 mm to 2 µm apart, and their drops are rounded to a nanometer.
  gaps = 40_000 / (100 - min(closeness, 99))
  crown: Shape = :crowned(Crown { radius_mm: 1000.0 + 30.0 * F64(radius) })
  points = List
    .filled_by(gaps + 1, i => 80.0 * F64(i) / F64(gaps) - 40.0)
    .map(at => (at, (1e6 * crown.drop(bearing_on(:flat), at)).round() / 1000.0))
  expect case_of(through(points), 20.0 + F64(load) / 4.0, along: 512).caveats() == []
}

test "pressure that levels off into an end of the roller is an edge peak" {
  relieved: Shape = :crowned(Crown { radius_mm: 1825.0, flat_length_mm: 59.0 })
  expect case_of(relieved, 47.0, tilt: each(1.1, -1.1), along: 64).caveats() == [:edge_peak]
}

test "a corner is a spike, even if the middle is higher on this grid" {
  cornered = through(crown_points(at => 20.0 * max(at.abs() - 25.0, 0.0)))
  expect case_of(cornered, 80.0, along: 256).caveats() == [:spike]
}

test "a burr between two rows is a spike" {
  var points = crown_points(at => if at == 0.0 { -2.0 } else { 0.0 })
  points.insert(41, (0.05, 0.0))
  points.insert(40, (-0.05, 0.0))
  burred = through(points)
  expect case_of(burred, 80.0, along: 128).caveats() == [:spike]
}

test "a burr at an end is a spike only if it's high enough to touch" {
  (height_um, expected): (F64, List<Caveat>) = each((60.0, [:spike]), (10.0, []))
  var points = crown_points(at => if at == 40.0 { -height_um } else { 0.0 })
  points.insert(80, (39.9, 39.9 * 39.9 / 18.0))
  expect case_of(through(points), 80.0, along: 128).caveats() == expected
}

test "a scratch or a burr anywhere in the contact is a spike, on any rows" (
  is_burr: Bool,
  size: u8,
  length: u8,
  place: Percent,
  between_rows: Percent,
  load: u8,
  tilt: i8,
  along: Rows,
) {
  var case =
    case_of(through(crown_points(_ => 0.0)), 10.0 + F64(load) / 2.0, F64(tilt) / 200.0, along)
  sound = case.solve()
  peaks = row_peaks_of(sound)
  first = peaks.find_where(peak => peak > 0.0) else panic("some row touches")
  last = peaks.find_last_where(peak => peak > 0.0) else panic("some row touches")
  center = sound.grid.along(first + (last - first - 1) * place / 100)
    + F64(between_rows) / 100.0 * sound.grid.patch_length()

  // It's from 10 to 520 µm long, and from 0.1 to 2.6 µm deep or high, but at least a 2,000th of its
  // length.
  length_mm = 0.01 + F64(length) / 500.0
  size_um = max(0.1 + F64(size) / 100.0, length_mm / 2.0)
  case.shape = damaged_crown(center, length_mm, if is_burr { -size_um } else { size_um })
  expect case.caveats().has(:spike)
}
