// The two bodies in contact: a roller and its raceway.
import json { Json }
import math { pi }

pub type Finite = F64 where it.is_finite(), "must be a finite number"
pub type Positive = F64 where it > 0.0 and it.is_finite(), "must be a finite number above 0"
pub type PoissonRatio = F64 where -1.0 < it <= 0.5, "must be above -1 and at most 0.5"

pub data Material is Json { youngs_modulus_gpa: Positive, poisson_ratio: PoissonRatio }

pub data Roller is Json { diameter_mm: Positive, length_mm: Positive, material: Material }

// An inner raceway curves away from the roller, and an outer one curves around it.
pub type RacewayShape = inner(Ring) | outer(Ring) | flat
pub data Ring { diameter_mm: Positive }
pub RacewayShape is Json { tag = :member("type") }

pub data Raceway is Json { shape: RacewayShape, material: Material }

pub data Bearing { roller: Roller, raceway: Raceway }

// In 1 / MPa.
fn Material.compliance(self) -> F64 {
  (1.0 - @poisson_ratio * @poisson_ratio) / (1000.0 * @youngs_modulus_gpa)
}

// Returns the two bodies' combined stiffness, Hertz's E*, in MPa.
pub fn Bearing.modulus(self) -> F64 {
  1.0 / (@roller.material.compliance() + @raceway.material.compliance())
}

// Returns the radius in mm of a roller that would make the same contact on a flat raceway.
pub fn Bearing.radius(self) -> F64 {
  raceway_curvature = match @raceway.shape {
    :inner(ring) => 2.0 / ring.diameter_mm
    :outer(ring) => -2.0 / ring.diameter_mm
    :flat => 0.0
  }

  1.0 / (2.0 / @roller.diameter_mm + raceway_curvature)
}

// Returns Hertz's half-width in mm for a load in N that's spread evenly along the roller.
pub fn Bearing.even_half_width(self, load: F64) -> F64 {
  (4.0 * load * @radius() / (pi * @roller.length_mm * @modulus())).sqrt()
}
