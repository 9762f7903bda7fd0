#!/usr/bin/env python3
# Solves many realistic profiles on the default grid, and on one with 16 times as many rows. A peak
# that the report doesn't warn of has to hold up on the finer grid.
#
#     PROGRAM=tmp/roller test/refine.py [PROFILES_OF_EACH_KIND]
import json
import math
import os
import pathlib
import random
import subprocess
import sys

EXAMPLE = json.loads((pathlib.Path(__file__).parent / "../examples/wind-turbine.json").read_text())
LOAD_CASES = [(8, 0), (30, -1.2), (35, 0), (110, 0), (160, 0.6)]  # kN and mrad
EACH_KIND = int(sys.argv[1]) if sys.argv[1:] else 2
rng = random.Random(1)


def measured(count, extra_um=lambda at: 0):
    depth = rng.uniform(5, 25)
    positions = [-40 + 80 * i / (count - 1) for i in range(count)]
    return {
        "type": "measured",
        "points": [
            {"at_mm": at, "drop_um": extra_um(at) - depth * math.log(1 - 0.998 * (at / 40) ** 2)}
            for at in positions
        ],
    }


def burred(center, height_um):
    half_width = rng.uniform(0.04, 0.15)
    return measured(2001, lambda at: -height_um * max(0, 1 - abs(at - center) / half_width))


def crowned(end_drop_um, flat_mm):
    radius = (40 - flat_mm / 2) ** 2 / (2 * end_drop_um / 1000)
    return {"type": "crowned", "radius_mm": radius, "flat_length_mm": flat_mm}


SMOOTH = {
    "deep-crown": lambda: crowned(rng.uniform(150, 400), rng.uniform(0, 25)),
    "logarithmic": lambda: {"type": "logarithmic", "design_load_kn": rng.uniform(600, 1000)},
}
KINDS = {
    **SMOOTH,
    "shallow-crown": lambda: crowned(rng.uniform(5, 60), rng.uniform(0, 76)),
    "short-relief": lambda: crowned(rng.uniform(6, 10), rng.uniform(70, 76)),
    "slight-logarithmic": lambda: {"type": "logarithmic", "design_load_kn": rng.uniform(10, 300)},
    "corners": lambda: measured(rng.choice([9, 17, 33, 81])),
    "trace": lambda: measured(2001),
    "rough": lambda: measured(2001, lambda at: rng.gauss(0, 0.005)),
    "burr": lambda: burred(rng.uniform(-38, 38), rng.uniform(0.5, 5)),
    "end-burr": lambda: burred(rng.choice([-40, 40]), rng.uniform(20, 150)),
}


def study_of(profiles, load_cases):
    return {
        **EXAMPLE,
        "profiles": profiles,
        "load_cases": [
            {"name": f"case{i}", "load_kn": kn, "misalignment_mrad": mrad}
            for i, (kn, mrad) in enumerate(load_cases)
        ],
    }


# A logarithmic profile near its design load, on a roller whose contact is long and narrow.
def near_design_load():
    diameter = rng.uniform(10, 40)
    length = diameter * rng.uniform(4, 7)
    kn = diameter * length * rng.uniform(0.002, 0.015)
    profile = {"name": "near-design", "shape": {"type": "logarithmic", "design_load_kn": kn}}
    study = study_of([profile], [(kn, 0), (rng.uniform(0.7, 1) * kn, rng.uniform(-0.02, 0.02))])
    return {**study, "roller": {**EXAMPLE["roller"], "diameter_mm": diameter, "length_mm": length}}


profiles = [
    {"name": f"{kind} {i}", "shape": draw()} for kind, draw in KINDS.items() for i in range(EACH_KIND)
]
studies = [study_of(profiles, LOAD_CASES)] + [near_design_load() for _ in range(EACH_KIND)]


# Returns each case's peak and warnings, profile by profile.
def solve(study, rows):
    study = {**study, "solver": {"patches_along": rows, "patches_across": 32}}
    report = subprocess.run(
        [os.environ["PROGRAM"], "-"],
        input=json.dumps(study), stdout=subprocess.PIPE, encoding="utf-8", check=True,
    ).stdout
    lines = [line.split() for line in report.splitlines() if line.startswith("case")]
    return [(float(words[3]), words[9:]) for words in lines]


cases = [(profile["name"], case) for each in studies for profile in each["profiles"] for case in each["load_cases"]]
default, fine = ([found for each in studies for found in solve(each, rows)] for rows in (512, 8192))
faults = []
for (name, load_case), (peak, warnings), (fine_peak, _) in zip(cases, default, fine, strict=True):
    if not warnings and fine_peak > 1.05 * peak:
        faults.append(f"{name} under {load_case} has no warning, but goes from {peak} to {fine_peak}")
    if warnings and name.split()[0] in SMOOTH:
        faults.append(f"{name} under {load_case} is smooth, but is marked {warnings}")
assert not faults, f"{len(faults)} of {len(cases)} cases:\n" + "\n".join(faults)
