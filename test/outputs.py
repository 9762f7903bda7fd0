#!/usr/bin/env python3
# Tries each way to name --svg's file against each place that the report may go. Either both outputs
# arrive whole, or the run is refused and changes nothing.
import itertools
import json
import os
import pathlib
import subprocess
import tempfile

EXAMPLE = json.loads((pathlib.Path(__file__).parent / "../examples/wind-turbine.json").read_text())
STUDY = json.dumps({**EXAMPLE, "solver": {"patches_along": 8, "patches_across": 4}}).encode()
STREAMS = ["/dev/stdout", "/dev/fd/1", "link-to-stdout"]
NAMES = ["out", "./out", "folder/../out", "link-to-folder/out", "{folder}/out", "hard-link", "link", "other", "new"]


def run(arguments, stdout=subprocess.PIPE, cwd=None):
    return subprocess.run(
        [os.environ["PROGRAM"], "-", *arguments], input=STUDY, stdout=stdout, stderr=subprocess.PIPE, cwd=cwd
    )


def files_in(folder):
    return {file.name: file.read_bytes() for file in folder.iterdir() if not file.is_symlink() and file.is_file()}


report = run(["--svg", "sheet.svg"]).stdout
sheet = pathlib.Path("sheet.svg").read_bytes()

for name, mode in itertools.product(STREAMS + NAMES, ["wb", "ab", "pipe"]):
    folder = pathlib.Path(tempfile.mkdtemp(dir=".")).resolve()
    out, svg = folder / "out", folder / name.format(folder=folder)
    (folder / "folder").mkdir()
    for file in ["out", "other"]:
        (folder / file).write_text("old\n")
    os.link(out, folder / "hard-link")
    for link, target in [("link", "out"), ("link-to-folder", "."), ("link-to-stdout", "/dev/stdout")]:
        (folder / link).symlink_to(target)

    with open(out, "rb" if mode == "pipe" else mode) as file:
        before = files_in(folder)
        result = run(["--svg", name.format(folder=folder)], subprocess.PIPE if mode == "pipe" else file, folder)

    case = f"--svg {name}, with the report to {mode}: exit {result.returncode}"
    printed = result.stdout if mode == "pipe" else out.read_bytes().removeprefix(before["out"])
    is_shared = name not in STREAMS and mode != "pipe" and svg.exists() and svg.samefile(out)
    if is_shared and name != "link":
        assert result.returncode == 2 and result.stderr and files_in(folder) == before, case
    elif is_shared or name in STREAMS:
        assert result.returncode == 0 and printed == sheet + report, case
    else:
        assert result.returncode == 0 and printed == report and svg.read_bytes() == sheet, case

with open(os.devnull, "wb") as nowhere:
    assert run(["--svg", os.devnull], nowhere).returncode == 0
