{
  "roller": {
    "diameter_mm": 50,
    "length_mm": 80,
    "material": { "youngs_modulus_gpa": 210, "poisson_ratio": 0.3 }
  },
  "raceway": {
    "shape": { "type": "inner", "diameter_mm": 600 },
    "material": { "youngs_modulus_gpa": 210, "poisson_ratio": 0.3 }
  },
  "profiles": [
    { "name": "straight", "shape": { "type": "straight" } },
    { "name": "full crown", "shape": { "type": "crowned", "radius_mm": 9000 } },
    { "name": "end relief", "shape": { "type": "crowned", "radius_mm": 1500, "flat_length_mm": 50 } },
    { "name": "logarithmic", "shape": { "type": "logarithmic", "design_load_kn": 450 } },
    {
      "name": "chamfered",
      "shape": {
        "type": "measured",
        "points": [
          { "at_mm": -40, "drop_um": 80 },
          { "at_mm": -34, "drop_um": 0 },
          { "at_mm": 34, "drop_um": 0 },
          { "at_mm": 40, "drop_um": 80 }
        ]
      }
    }
  ],
  "load_cases": [
    { "name": "idling", "load_kn": 15, "misalignment_mrad": -0.2 },
    { "name": "rated wind", "load_kn": 80 },
    { "name": "storm gust", "load_kn": 140, "misalignment_mrad": 0.5 }
  ]
}
