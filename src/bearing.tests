import ./samples { bearing_on }

test "an inner raceway sharpens the contact, and an outer one softens it" {
  expect bearing_on(:flat).radius().is_near(25.0, 1e-12)
  expect bearing_on(:inner(Ring { diameter_mm: 200.0 })).radius().is_near(20.0, 1e-12)
  expect bearing_on(:outer(Ring { diameter_mm: 100.0 })).radius().is_near(50.0, 1e-12)
}

test "both materials count toward the stiffness" {
  var bearing = bearing_on(:flat)
  expect bearing.modulus().is_near(115_384.6, 0.1)
  bearing.roller.material = Material { youngs_modulus_gpa: 310.0, poisson_ratio: 0.26 }
  expect bearing.modulus().is_near(136_219.9, 0.1)
}

test "Hertz's half-width" {
  expect bearing_on(:flat).even_half_width(80_000.0).is_near(0.5252, 1e-4)
}
