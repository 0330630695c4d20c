#!/usr/bin/env python3
# Times large runs against their plain forms. It compares CPU times, so that neither the machine's
# speed nor its other work should matter.
import math
import os
import resource
import subprocess
from pathlib import Path

SAMPLES = Path(__file__).resolve().parent.parent / "drawings"


def house(width):
    return [("#" * (width - 2 * max(0, 24 - y))).center(width, ".") for y in range(96)]


def enlarged(drawings, scale):
    return [
        ["".join(mark * scale for mark in row) for row in rows for _ in range(scale)]
        for rows in drawings
    ]


def with_gap(rows, row):
    return rows[: row - 1] + [""] + rows[row:]


# Returns the report and the seconds that it took. A run is stopped once it has had its allowance.
def run(drawings, options="", allowance=600):
    names = ["front", "side", "top"][: len(drawings)]
    for name, rows in zip(names, drawings):
        Path(name).write_text("\n".join(rows))
    before = os.times()
    report = subprocess.check_output(
        [os.environ["PROGRAM"], *names, *options.split()],
        text=True,
        preexec_fn=lambda: resource.setrlimit(resource.RLIMIT_CPU, [math.ceil(allowance)] * 2),
    )
    return report, sum(os.times()[2:4]) - sum(before[2:4])


front, side = house(96), house(136)
_, plain = run([front, side])
for limit in [2, 50]:
    report, _ = run([front, side], f"--overhang {limit}", 4 * plain)
    assert report.count(": 0 of ") == 2

# The plain house needs no search, and so uses one core. With the search on four, this allows under
# twice the wait.
top = ["#" * 96] * 136
_, plain = run([front, side, top])
report, _ = run([with_gap(front, 25), side, top], "", 4 * plain)
assert report.startswith("The hedge has 49,457 cubes")

rabbit, teapot, heart = [
    (SAMPLES / f"{name}.txt").read_text().split() for name in ["rabbit", "teapot", "heart"]
]
_, plain = run(enlarged([rabbit, teapot, heart], 4))
report, _ = run(enlarged([rabbit, with_gap(teapot, 7), heart], 4), "", 2 * plain)
assert report.startswith("The hedge has 26,393 cubes")

# slow/wide_search.sh tries this at the widest shift.
doubled = enlarged([rabbit, teapot, heart], 2)
_, plain = run(doubled, "--shift 6")
report, _ = run(doubled, "--shift 6 --height 24", 2 * plain)
assert report.startswith("The hedge has 4,825 cubes")
