import ./samples { bearing_on, through }

fn drop_um(shape: Shape, along: F64) -> F64 { 1000.0 * shape.drop(bearing_on(:flat), along) }

test "a crown is a circle that starts where the flat part ends" {
  shape: Shape = :crowned(Crown { radius_mm: 50.0, flat_length_mm: 10.0 })
  expect drop_um(shape, each(-5.0, 0.0, 5.0)) == 0.0
  expect drop_um(shape, each(-35.0, 35.0)).is_near(10_000.0, 1e-9)
}

test "a logarithmic profile follows Lundberg's formula" {
  shape: Shape = :logarithmic(Logarithmic { design_load_kn: 80.0 })
  expect drop_um(shape, 0.0) == 0.0
  expect drop_um(shape, each(-20.0, 20.0)).is_near(2.7587 * (4.0 / 3.0).ln(), 1e-4)
}

test "a measured profile joins its points with straight lines" {
  shape = through([(-40.0, 8.0), (-20.0, 0.0), (10.0, -3.0), (50.0, 5.0)])
  (along, expected) = each((-40.0, 8.0), (-30.0, 4.0), (-20.0, 0.0), (0.0, -2.0), (40.0, 3.0))
  expect drop_um(shape, along).is_near(expected, 1e-12)
}

test "a shape has to describe the whole roller" {
  expect Shape.crowned(Crown { radius_mm: 40.0 }).misfit(80.0) is none
  expect Shape.crowned(Crown { radius_mm: 39.0 }).misfit(80.0) == :arc_too_tight
  expect Shape.crowned(Crown { radius_mm: 9.0, flat_length_mm: 81.0 }).misfit(80.0)
    == :flat_too_long
  expect through([(-40.0, 0.0), (40.0, 0.0)]).misfit(80.0) is none
  expect through([]).misfit(80.0) == :points_too_short
  expect through([(0.0, 0.0), (80.0, 0.0)]).misfit(80.0) == :points_too_short
  expect through([(-40.0, 0.0), (39.0, 0.0)]).misfit(80.0) == :points_too_short
  expect through([(-40.0, 0.0), (40.0, 0.0), (40.0, 1.0)]).misfit(80.0) == :points_unsorted
}
