#!/usr/bin/env python3
# Measures the built program's sheets in DejaVu Sans. No text may be shortened, leave the sheet, or
# lie over other text or a panel.
import collections
import itertools
import json
import os
import pathlib
import random
import shutil
import struct
import subprocess
import sys
import xml.etree.ElementTree as ElementTree

EXAMPLE = json.loads((pathlib.Path(__file__).parent / "../examples/wind-turbine.json").read_text())
ASCENT, DESCENT = 0.93, 0.24  # In ems, as the widths are.
Box = collections.namedtuple("Box", "text left top right bottom")


def font_file(style):
    found = shutil.which("fc-list") and subprocess.check_output(
        ["fc-list", "--format=%{file}\n", f":fullname=DejaVu Sans{style}"], encoding="utf-8"
    ).splitlines()
    if not found:
        pathlib.Path(os.environ["SKIP_FILE"]).write_text("DejaVu Sans isn't installed")
        sys.exit(0)
    return pathlib.Path(found[0])


# Reads the width of every character from a TrueType font.
def widths_in(file):
    font = file.read_bytes()
    u16 = lambda at: struct.unpack_from(">H", font, at)[0]
    u32 = lambda at: struct.unpack_from(">I", font, at)[0]
    tables = {font[12 + 16 * i : 16 + 16 * i]: u32(20 + 16 * i) for i in range(u16(4))}
    em, last_glyph = u16(tables[b"head"] + 18), u16(tables[b"hhea"] + 34) - 1
    cmap = tables[b"cmap"]
    maps = (cmap + u32(cmap + 8 + 8 * i) for i in range(u16(cmap + 2)))
    full_map = next(at for at in maps if u16(at) == 12)
    widths = {}
    for i in range(u32(full_map + 12)):
        first, last, glyph = struct.unpack_from(">III", font, full_map + 16 + 12 * i)
        for code in range(first, last + 1):
            widths[chr(code)] = u16(tables[b"hmtx"] + 4 * min(glyph + code - first, last_glyph)) / em
    return widths


WIDTHS = {None: widths_in(font_file("")), "bold": widths_in(font_file(" Bold"))}


# Yields a box for each text and rectangle. A rectangle's has no text.
def boxes_in(element, x, y, size):
    if transform := element.get("transform"):
        dx, dy = map(float, transform.removeprefix("translate(").removesuffix(")").split())
        x, y = x + dx, y + dy
    x, y = x + float(element.get("x", 0)), y + float(element.get("y", 0))
    size = float(element.get("font-size", size))
    if element.tag.endswith("}rect"):
        yield Box(None, x, y, x + float(element.get("width")), y + float(element.get("height")))
    elif element.tag.endswith("}text"):
        # A viewer may round each letter to whole pixels.
        letters = [size * WIDTHS[element.get("font-weight")][letter] for letter in element.text]
        width = max(sum(letters), sum(map(round, letters)))
        left = x - width * {None: 0, "middle": 0.5, "end": 1}[element.get("text-anchor")]
        yield Box(element.text, left, y - ASCENT * size, left + width, y + DESCENT * size)
    for child in element:
        yield from boxes_in(child, x, y, size)


def overlap(a, b):
    return a.left < b.right and b.left < a.right and a.top < b.bottom and b.top < a.bottom


def check(study):
    run = subprocess.run(
        [os.environ["PROGRAM"], "-", "--svg", "sheet.svg"],
        input=json.dumps(study), stdout=subprocess.PIPE, encoding="utf-8",
    )
    assert run.returncode in (0, 1), study
    root = ElementTree.parse("sheet.svg").getroot()
    sheet, *boxes = boxes_in(root, 0, 0, 0)
    assert root.get("viewBox") == f"0 0 {sheet.right:.0f} {sheet.bottom:.0f}"
    for box in boxes:
        assert 0 <= box.left and box.right <= sheet.right, f"{box} leaves the sheet"
        assert 0 <= box.top and box.bottom <= sheet.bottom, f"{box} leaves the sheet"

    # These words belong on their panel.
    for a, b in itertools.combinations([box for box in boxes if box.text != "no convergence"], 2):
        assert not overlap(a, b), f"{a} lies over {b}"

    texts = [box.text for box in boxes if box.text]
    assert texts[0] == run.stdout.splitlines()[-1], texts[0]
    for profile in study["profiles"]:
        assert any(text.startswith(profile["name"]) for text in texts), profile
    for case in study["load_cases"]:
        assert sum(text.startswith(case["name"]) for text in texts) >= len(study["profiles"]), case
    return texts


rng = random.Random(1)
ASCII = [chr(code) for code in range(32, 127)]
OTHERS = [letter for letter in WIDTHS[None] if letter in WIDTHS["bold"] and letter.isprintable()]
WIDEST = [max(OTHERS, key=widths.get) for widths in WIDTHS.values()]


# A quick study. Some of its cases fail, and some don't settle.
def study_named(profiles, load_cases):
    return {
        **EXAMPLE,
        "profiles": [{**rng.choice(EXAMPLE["profiles"]), "name": name} for name in profiles],
        "load_cases": [
            {"name": name, "load_kn": rng.choice([15, 80, 260, 260, 1e6]), "reference": i > 0 and rng.random() < 0.3}
            for i, name in enumerate(load_cases)
        ],
        "solver": {"patches_along": 4, "patches_across": 4, **rng.choice([{}, {"max_patches_along": 16}])},
    }


def drawn_names():
    return [
        f"{i}" + "".join(rng.choices(rng.choice([ASCII, OTHERS]), k=rng.choice([0, 10, 40, 200, 2000])))
        for i in range(rng.randint(1, 4))
    ]


for _ in range(60):
    check(study_named(drawn_names(), drawn_names()))

# A name of one letter has no narrower ones to make up for it.
for letter in ASCII + WIDEST:
    check(study_named([f"a{letter * 2000}"], ["a"]))
    check(study_named(["a"], [f"a{letter * 2000}", "b"]))

# The legend has no names, but its numbers can be long.
for scale in [1e3, 1e6, 1e9, 1e30]:
    material = {"youngs_modulus_gpa": 210 * scale, "poisson_ratio": 0.3}
    texts = check({
        **study_named(["a"], []),
        **{body: {**EXAMPLE[body], "material": material} for body in ["roller", "raceway"]},
        "load_cases": [{"name": "a", "load_kn": 80 * scale}],
    })
    assert texts[1].startswith("Maps are"), texts

stop = {"name": "emergency stop", "load_kn": 260, "misalignment_mrad": 1, "reference": True}
_, crown, _, _, chamfered = EXAMPLE["profiles"]
texts = check({
    **EXAMPLE,
    "profiles": [{**crown, "name": "Supplier B full crown, R 9000 mm (rev. C)"}, chamfered],
    "load_cases": [
        {**stop, "name": "emergency stop after a grid loss, with the brake applied"},
        EXAMPLE["load_cases"][2],
    ],
})
assert texts[0].endswith("2189 MPa, which may be too low (edge peak)."), texts[0]

texts = check({**EXAMPLE, "load_cases": [stop] + EXAMPLE["load_cases"], "solver": {"max_patches_along": 8192}})
assert sum(text.startswith("emergency") and text.endswith("unsettled") for text in texts) == 4, texts
