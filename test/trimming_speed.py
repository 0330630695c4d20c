#!/usr/bin/env python3
# Large hedges are trimmed in good time, even if they're thick or have an overhang limit.
from harness import HOUSE_FRONT, HOUSE_SIDE, RABBIT, TEAPOT, enlarged, run

# A full hedge of many posts takes about a second.
posts = ["##." * 21 + "#"] * 64
full = run([posts, posts], "--thickness 16", max_cpu_seconds=10)
assert full.report.count(": 0 of 2,752 squares missing") == 2

# A limit of 0 leaves a solid mass under each crown.
tripled = enlarged([RABBIT, TEAPOT], 3)
solid = run(tripled, "--thickness 16 --overhang 0 --plan", max_cpu_seconds=10)
assert "Its longest overhang is 0." in solid.report

# The house is timed against its plain form, so that the machine's speed doesn't matter.
plain = run([HOUSE_FRONT, HOUSE_SIDE]).cpu_seconds
for overhang in [2, 50]:
    limited = run([HOUSE_FRONT, HOUSE_SIDE], f"--overhang {overhang}", max_cpu_seconds=4 * plain)
    assert limited.report.count(": 0 of ") == 2
