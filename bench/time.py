#!/usr/bin/env python3
# Times a built program on a sweep of many cases, a close look at a few, and some unusual studies.
#
#     bench/time.py PROGRAM FOLDER [STUDY...]
#
# It leaves each study and its output in FOLDER, so that `diff -r` can compare two builds.
import json
import math
import os
import pathlib
import random
import subprocess
import sys
import time

EXAMPLE = json.loads((pathlib.Path(__file__).parent / "../examples/wind-turbine.json").read_text())


def trace(seed, drop_um):
    rng = random.Random(seed)
    positions = [round(-40 + 0.04 * i, 2) for i in range(2001)]
    points = [{"at_mm": at, "drop_um": round(drop_um(at) + rng.gauss(0, 0.02), 4)} for at in positions]
    return {"type": "measured", "points": points}


SHAPES = {
    "straight": {"type": "straight"},
    **{
        f"crown {radius}/{flat}": {"type": "crowned", "radius_mm": radius, "flat_length_mm": flat}
        for radius, flat in [(9000, 0), (15000, 0), (1500, 50), (4000, 30)]
    },
    **{f"log {kn}": {"type": "logarithmic", "design_load_kn": kn} for kn in [150, 250, 350, 450, 600]},
    "trace log": trace(1, lambda at: -15.5 * math.log(1 - 0.998 * (at / 40) ** 2)),
    "trace crown": trace(2, lambda at: max(abs(at) - 20, 0) ** 2 / 5),
}
ONE_OF_EACH = ["straight", "crown 9000/0", "crown 1500/50", "log 450", "trace log"]
SWEPT_CASES = [
    {"name": f"{kn} kN {mrad}", "load_kn": kn, "misalignment_mrad": mrad}
    for kn in [15, 30, 50, 80, 110, 140, 200, 260]
    for mrad in [-0.5, 0, 0.25, 0.5, 1]
]


def study(names, load_cases, along, across):
    return {
        **EXAMPLE,
        "profiles": [{"name": name, "shape": SHAPES[name]} for name in names],
        "load_cases": load_cases,
        "solver": {"patches_along": along, "patches_across": across},
    }


STUDIES = {
    "sweep": study(SHAPES, SWEPT_CASES, 1024, 64),
    "close": study(ONE_OF_EACH, EXAMPLE["load_cases"], 4096, 128),
    "example": EXAMPLE,
    "tiny": study(["straight"], SWEPT_CASES[:1], 3, 4),
    "odd": study(ONE_OF_EACH, EXAMPLE["load_cases"], 1100, 90),
    "long": study(ONE_OF_EACH, EXAMPLE["load_cases"], 20_000, 6),
    "wide": study(ONE_OF_EACH, EXAMPLE["load_cases"], 5, 1000),
}

program, folder = sys.argv[1], pathlib.Path(sys.argv[2])
folder.mkdir(parents=True, exist_ok=True)
for name in sys.argv[3:] or STUDIES:
    (folder / f"{name}.json").write_text(json.dumps(STUDIES[name]))
    command = [program, folder / f"{name}.json"]
    if name != "close":
        command += ["--svg", folder / f"{name}.svg"]
    runs = []
    while len(runs) < 21 and sum(seconds for seconds, _ in runs) < 3:
        with open(folder / f"{name}.txt", "w") as report:
            start = time.perf_counter()
            _, _, usage = os.wait4(subprocess.Popen(command, stdout=report).pid, 0)
            runs.append((time.perf_counter() - start, usage))
    seconds, usage = sorted(runs, key=lambda run: run[0])[len(runs) // 2]
    # A child's peak starts at this script's own, so none reads below about 17 MB.
    print(
        f"{name:8}{1000 * seconds:8.1f} ms{1000 * usage.ru_utime:8.0f} user"
        f"{1000 * usage.ru_stime:6.0f} system{usage.ru_maxrss / 1024:6.0f} MB"
    )
