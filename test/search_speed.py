#!/usr/bin/env python3
# Neither a floating part nor a low --height makes the search much slower. Each large run is timed
# against its plain form, so that the machine's speed doesn't matter.
from harness import HEART, HOUSE_FRONT, HOUSE_SIDE, HOUSE_TOP, RABBIT, TEAPOT, enlarged, run


def with_gap(rows, row):
    return rows[: row - 1] + [""] + rows[row:]


# The plain house needs no search, and so uses one core. With the search on four, this allows under
# twice the wait.
plain = run([HOUSE_FRONT, HOUSE_SIDE, HOUSE_TOP]).cpu_seconds
roof = run([with_gap(HOUSE_FRONT, 25), HOUSE_SIDE, HOUSE_TOP], max_cpu_seconds=4 * plain)
assert roof.report.startswith("The hedge has 49,457 cubes")

plain = run(enlarged([RABBIT, TEAPOT, HEART], 4)).cpu_seconds
lid = run(enlarged([RABBIT, with_gap(TEAPOT, 7), HEART], 4), max_cpu_seconds=2 * plain)
assert lid.report.startswith("The hedge has 26,393 cubes")

# slow/wide_search.py tries this at the widest shift.
doubled = enlarged([RABBIT, TEAPOT, HEART], 2)
plain = run(doubled, "--shift 6").cpu_seconds
low = run(doubled, "--shift 6 --height 24", max_cpu_seconds=2 * plain)
assert low.report.startswith("The hedge has 4,825 cubes")
