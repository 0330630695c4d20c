#!/usr/bin/env python3
# Reads the frames that the built program saves, as a viewer would. In each pause, the green squares
# have to be exactly those of the drawing that the report doesn't list as missing.
import itertools
import re
from pathlib import Path

from harness import HEART, RABBIT, TEAPOT, enlarged, run


def paused_frames(folder):
    frames = (path.read_bytes() for path in sorted(folder.glob("frame-*.ppm")))
    return [frame for frame, same in itertools.groupby(frames) if len(list(same)) > 1]


def green_pixels(frame):
    _, size, _, data = frame.split(b"\n", 3)
    width = int(size.split()[0])
    colors = zip(data[0::3], data[1::3], data[2::3])
    return {divmod(at, width) for at, (r, g, b) in enumerate(colors) if g > r + 8 and g > b + 8}


def bounds(points):
    rows, columns = zip(*points)
    return min(rows), min(columns), max(rows) - min(rows) + 1, max(columns) - min(columns) + 1


def check_reveal(drawing, section, frame):
    drawn = {
        (row, column)
        for row, line in enumerate(drawing, 1)
        for column, mark in enumerate(line, 1)
        if mark == "#"
    }
    missing = {(int(r), int(c)) for r, c in re.findall(r"row (\d+), column (\d+)", section)}
    assert missing <= drawn
    flip = -1 if "mirrored" in section else 1
    expected = {(row, column * flip) for row, column in drawn - missing}

    green = green_pixels(frame)
    top, left, height, width = bounds(green)
    first_row, first_column, rows, columns = bounds(expected)

    # The height is rounded to a whole pixel, which a long, low picture magnifies.
    slack = max(3, columns / rows)
    assert abs(width - height * columns / rows) < slack, "the picture is the wrong shape"
    seen = {
        (first_row + row, first_column + column)
        for row in range(rows)
        for column in range(columns)
        if (top + int((row + 0.5) * height / rows), left + int((column + 0.5) * width / columns))
        in green
    }
    assert seen == expected, f"these squares differ: {sorted(seen ^ expected)}"


def check(name, drawings, options=""):
    report = run(drawings, f"--out {name} --size 600 --turn 1 --pause 2 {options}").report
    assert Path(name, "report.txt").read_text() == report

    sections, frames = report.split("\n\n")[1:], paused_frames(Path(name))
    assert len(sections) == len(frames) == len(drawings)
    for view in zip(drawings, sections, frames):
        check_reveal(*view)
    return report


assert "column" not in check("two", [RABBIT, TEAPOT])
assert "spoil" in check("three", [RABBIT, TEAPOT, HEART])
assert "mirrored" in check("mirrored", [["#..", "###"], ["#..", "###"], ["###", "..#", "..#"]])
assert "float" in check("floating", [[".#.", "...", "###"], ["##", "#.", "##"]])
assert "overhang" in check("limited", [RABBIT, TEAPOT], "--overhang 4")
for height in [1, 12]:
    assert "too high" in check(f"clipped-{height}", [RABBIT, TEAPOT, HEART], f"--height {height}")
assert "sunk" in check("large", enlarged([RABBIT, TEAPOT, HEART], 2))
