// Values that several modules' tests use.
import ./bearing { Bearing, Material, Raceway, RacewayShape, Roller }

pub const steel = Material { youngs_modulus_gpa: 210.0, poisson_ratio: 0.3 }
pub const steel_on_steel_mpa = 210_000.0 / (2.0 * 0.91)

// A steel roller that's 50 mm across and 80 mm long.
pub fn bearing_on(shape: RacewayShape) -> Bearing {
  Bearing {
    roller: Roller { diameter_mm: 50.0, length_mm: 80.0, material: steel },
    raceway: Raceway { shape, material: steel },
  }
}
