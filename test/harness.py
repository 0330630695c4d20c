# What the scripts share: the sample drawings, and a way to run the built program. A drawing is a
# list of its rows.
import math
import os
import resource
import subprocess
from pathlib import Path
from typing import NamedTuple

SAMPLES = Path(__file__).resolve().parent.parent / "drawings"

RABBIT, TEAPOT, HEART = [
    (SAMPLES / f"{name}.txt").read_text().splitlines() for name in ["rabbit", "teapot", "heart"]
]


def enlarged(drawings, scale):
    return [
        ["".join(mark * scale for mark in row) for row in rows for _ in range(scale)]
        for rows in drawings
    ]


def house(width):
    return [("#" * (width - 2 * max(0, 24 - y))).center(width, ".") for y in range(96)]


# The solid house that README.md times. It's as large as the samples at four times their size.
HOUSE_FRONT, HOUSE_SIDE, HOUSE_TOP = house(96), house(136), ["#" * 96] * 136


class Run(NamedTuple):
    report: str
    cpu_seconds: float
    wall_seconds: float


# Runs $PROGRAM in the working folder. It has to succeed, and is stopped if it takes too long. A
# limit on CPU time is the steadier one, since the machine's other work hardly changes that.
def run(drawings, options="", max_cpu_seconds=600, max_wall_seconds=None):
    names = ["front.txt", "side.txt", "top.txt"][: len(drawings)]
    for name, rows in zip(names, drawings):
        Path(name).write_text("\n".join(rows))
    allowance = math.ceil(max_cpu_seconds)
    before = os.times()
    report = subprocess.check_output(
        [os.environ["PROGRAM"], *names, *options.split()],
        text=True,
        timeout=max_wall_seconds,
        preexec_fn=lambda: resource.setrlimit(resource.RLIMIT_CPU, (allowance, allowance)),
    )
    after = os.times()
    user = after.children_user - before.children_user
    system = after.children_system - before.children_system
    return Run(report, user + system, after.elapsed - before.elapsed)
