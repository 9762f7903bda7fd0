#!/usr/bin/env python3
# Compares the built program, on full-sized grids, with Hertz's exact solution for a crowned roller.
import json
import math
import os
import subprocess
import xml.etree.ElementTree as ElementTree

LOAD = 30_000.0  # N
MODULUS = 210_000.0 / (2 * (1 - 0.3**2))  # MPa
ROLLING_RADIUS = 1 / (1 / 25.0 - 1 / 400.0)  # A 50 mm roller in an 800 mm outer raceway.
ASPECT = 40.0  # The contact ellipse's length over its width.


def elliptic_integrals(m, steps=20_000):
    roots = [math.sqrt(1 - m * math.sin((i + 0.5) * math.pi / 2 / steps) ** 2) for i in range(steps)]
    return sum(1 / r for r in roots) * math.pi / 2 / steps, sum(roots) * math.pi / 2 / steps


# Johnson, Contact Mechanics, equations 4.26 and 4.27, solved for the crown that gives this ellipse.
m = 1 - 1 / ASPECT**2
K, E = elliptic_integrals(m)
crown_radius = ROLLING_RADIUS * (ASPECT**2 * E - K) / (K - E)
half_length = (3 * LOAD * crown_radius * (K - E) / (math.pi * MODULUS * m)) ** (1 / 3)
half_width = half_length / ASPECT
peak = 1.5 * LOAD / (math.pi * half_length * half_width)
approach_um = 1000 * peak * half_width * K / MODULUS

steel = {"youngs_modulus_gpa": 210, "poisson_ratio": 0.3}
for along, across in [(512, 64), (1000, 90), (4096, 128), (8192, 256)]:
    study = {
        "roller": {"diameter_mm": 50, "length_mm": 80, "material": steel},
        "raceway": {"shape": {"type": "outer", "diameter_mm": 800}, "material": steel},
        "profiles": [{"name": "crown", "shape": {"type": "crowned", "radius_mm": crown_radius}}],
        "load_cases": [{"name": "steady", "load_kn": LOAD / 1000}],
        "solver": {"patches_along": along, "patches_across": across},
    }
    report = subprocess.run(
        [os.environ["PROGRAM"], "-", "--svg", "maps.svg"],
        input=json.dumps(study), stdout=subprocess.PIPE, encoding="utf-8", check=True,
    ).stdout
    row = next(line for line in report.splitlines() if line.startswith("steady"))
    _, _, found_peak, _, found_width, found_approach, touching, clear = map(float, row.split()[1:])
    assert abs(found_peak - peak) <= 0.001 * peak, (row, peak)
    assert abs(found_approach - approach_um) <= 0.1, (row, approach_um)
    assert abs(found_width - 2 * half_width) <= 0.04 * 2 * half_width, (row, 2 * half_width)
    assert touching + clear == along * across, row
    ElementTree.parse("maps.svg")
