import ./samples { bearing_on, through }

fn drop_um(shape: Shape, along: F64) -> F64 { 1000.0 * shape.drop(bearing_on(:flat), along) }

test "a crown is a circle that starts where the flat part ends" {
  shape: Shape = :crowned(Crown { radius_mm: 50.0, flat_length_mm: 10.0 })
  expect drop_um(shape, each(-5.0, 0.0, 5.0)) == 0.0
  expect drop_um(shape, each(-35.0, 35.0)).is_near(10_000.0, 1e-9)
}

test "a logarithmic profile follows Lundberg's formula" {
  shape: Shape = :logarithmic(Logarithmic { design_load_kn: 80.0 })
  expect drop_um(shape, 0.0) == 0.0
  expect drop_um(shape, each(-20.0, 20.0)).is_near(2.7587 * (4.0 / 3.0).ln(), 1e-4)
}

test "a measured profile joins its points with straight lines" {
  shape = through([(-40.0, 8.0), (-20.0, 0.0), (10.0, -3.0), (50.0, 5.0)])
  (along, expected) = each((-40.0, 8.0), (-30.0, 4.0), (-20.0, 0.0), (0.0, -2.0), (40.0, 3.0))
  expect drop_um(shape, along).is_near(expected, 1e-12)
}

test "a shape has to describe the whole roller" {
  expect Shape.crowned(Crown { radius_mm: 40.0 }).misfit(80.0) is none
  expect Shape.crowned(Crown { radius_mm: 39.0 }).misfit(80.0) == :arc_too_tight
  expect Shape.crowned(Crown { radius_mm: 9.0, flat_length_mm: 81.0 }).misfit(80.0)
    == :flat_too_long
  expect through([(-40.0, 0.0), (40.0, 0.0)]).misfit(80.0) is none
  expect through([]).misfit(80.0) == :points_too_short
  expect through([(0.0, 0.0), (80.0, 0.0)]).misfit(80.0) == :points_too_short
  expect through([(-40.0, 0.0), (39.0, 0.0)]).misfit(80.0) == :points_too_short
  expect through([(-40.0, 0.0), (40.0, 0.0), (40.0, 1.0)]).misfit(80.0) == :points_unsorted
}

test "a bump counts for the rows on both sides of it, and a dent for none" {
  // The rows' centers are at -30, -10, 10 and 30.
  (tip_um, height_um) = each((-3.0, 3.0), (3.0, 0.0))
  shape = through([(-40.0, 0.0), (-1.0, 0.0), (2.0, tip_um), (3.0, 0.0), (40.0, 0.0)])
  found = shape.sampled(bearing_on(:flat), 4)
  expect found.drops == [0.0, 0.0, 0.0, 0.0]
  expect found.bumps == [0.0, height_um / 1000.0, height_um / 1000.0, 0.0]
}

test "only the part of a bump that's on the roller counts" {
  shape = through([(-50.0, -90.0), (-40.0, 0.0), (38.0, 0.0), (46.0, -8.0)])
  expect shape.sampled(bearing_on(:flat), 4).bumps == [0.0, 0.0, 0.002, 0.002]
}

test "a rise into an end counts from the end row, which is on its flank" {
  shape = through([(-40.0, 0.0), (20.0, 0.0), (40.0, -4.0)])
  expect shape.sampled(bearing_on(:flat), 4).bumps == [0.0, 0.0, 0.002, 0.002]
}

// Whether a flat trace is hollow, once it has a notch 20 µm long with this drop at its tip.
fn is_hollow_with(at: F64, tip_um: F64) -> Bool {
  shape = through([(-50.0, 0.0), (at - 0.01, 0.0), (at, tip_um), (at + 0.01, 0.0), (50.0, 0.0)])
  not shape.sampled(bearing_on(:flat), 4).hollows.is_empty()
}

test "a scratch is hollow from 0.02 µm deep, and a burr from twice as high" {
  expect is_hollow_with(3.0, each(0.021, -0.041))
  expect not is_hollow_with(3.0, each(0.019, -0.039))
}

test "a scratch or a burr is hollow right up to an end of the roller, and not beyond it" {
  (side, tip_um) = (each(-1.0, 1.0), each(-0.3, 0.3))
  expect is_hollow_with(side * 39.98, tip_um) and not is_hollow_with(side * 40.02, tip_um)
}

test "a hollow is between the rows on either side of it" {
  // The rows' centers are at -30, -10, 10 and 30.
  (at, first_row, last_row) = each((-35.0, 0, 0), (-20.0, 0, 1), (10.0, 1, 3), (35.0, 3, 3))
  expect through([(-40.0, 0.0), (at, 20.0), (40.0, 0.0)]).sampled(bearing_on(:flat), 4).hollows
    == [Hollow { first_row, last_row }]
}

test "a shape that bulges everywhere has no hollow, however sharp its corners" (slopes: List<i16>) {
  var points: List<(F64, F64)> = [(-40.0, 0.0)], drop = 0.0
  step = 80.0 / F64(slopes.size + 1)
  for i, slope in (slopes + [0]).sorted() {
    drop += F64(slope) * step
    points.push((F64(i + 1) * step - 40.0, drop))
  }

  expect through(points).sampled(bearing_on(:flat), 4).hollows == []
}
