#!/usr/bin/env python3
# Plants the samples from their printed plans, as a gardener would. What grows has to keep within
# --overhang and --height, and to be the hedge that the rest of the report describes.
import re
from collections import deque

from harness import HEART, RABBIT, TEAPOT, run


def planted(layers):
    marks = {
        (x, y, z): mark
        for z, layer in enumerate(layers)
        for y, row in enumerate(reversed(layer.splitlines()[1:]))
        for x, mark in enumerate(row.strip())
        if mark != "."
    }
    for (x, y, z), mark in marks.items():
        assert mark == ("#" if z == 0 or (x, y, z - 1) in marks else "o")
    return set(marks)


def longest_overhang(cubes):
    counts, queue = {}, deque((cube, 0) for cube in cubes if cube[2] == 0)
    while queue:
        (x, y, z), count = queue.popleft()
        if (x, y, z) in cubes and (x, y, z) not in counts:
            counts[x, y, z] = count
            queue.appendleft(((x, y, z + 1), count))
            others = [(x - 1, y, z), (x + 1, y, z), (x, y - 1, z), (x, y + 1, z), (x, y, z - 1)]
            queue.extend((other, count + 1) for other in others)
    assert set(counts) == cubes, "a cube floats"
    return max(counts.values())


# Returns the longest overhang, and the number of squares that are missing.
def check(drawings, overhang=None, height=None):
    options = "--plan" + ("" if overhang is None else f" --overhang {overhang}")
    options += "" if height is None else f" --height {height}"

    # The slowest run takes under two seconds of CPU time.
    report = run(drawings, options, max_cpu_seconds=20).report
    heading, *layers = report.split("\n\n")[1 + len(drawings) :]
    cubes = planted(layers)
    assert report.startswith(f"The hedge has {len(cubes):,} cubes")

    longest, plants = longest_overhang(cubes), sum(z == 0 for _, _, z in cubes)
    assert overhang is None or longest <= overhang
    assert height is None or all(z < height for _, _, z in cubes)
    assert heading.splitlines() == [
        f"Plan: 24 wide, 34 deep, {max(z for _, _, z in cubes) + 1} high",
        f"  It needs {plants} plants. Its longest overhang is {longest}.",
    ]

    tallies = re.findall(r"(\d+) of (\d+) squares missing", report)
    assert len(tallies) == len(drawings)
    for (missing, total), (across, up) in zip(tallies, [(0, 2), (1, 2), (0, 1)]):
        assert len({(cube[across], cube[up]) for cube in cubes}) == int(total) - int(missing)
    return longest, sum(int(missing) for missing, _ in tallies)


assert check([RABBIT, TEAPOT]) == (35, 0)
for overhang in range(37):
    _, missing = check([RABBIT, TEAPOT], overhang=overhang)
    assert (missing == 0) == (overhang >= 12)
for overhang in [0, 1, 4, 12, 30, None]:
    check([RABBIT, TEAPOT, HEART], overhang=overhang)
for height in range(1, 26):
    _, missing = check([RABBIT, TEAPOT], height=height)
    assert (missing == 0) == (height >= 24)
for height in [1, 12, 23]:
    for overhang in [0, 4, None]:
        check([RABBIT, TEAPOT, HEART], overhang=overhang, height=height)
