#!/usr/bin/env python3
# The widest search takes at most twice as long under a low --height as with none. This takes over a
# minute, so run it by hand, in an empty folder, with the built program's path in $PROGRAM.
import sys
from pathlib import Path

sys.path.insert(0, str(Path(__file__).resolve().parent.parent / "test"))
from harness import HEART, RABBIT, TEAPOT, enlarged, run

doubled = enlarged([RABBIT, TEAPOT, HEART], 2)
plain = run(doubled, "--shift 16")
assert plain.report.startswith("The hedge has 5,642 cubes")

low = run(doubled, "--shift 16 --height 24", max_wall_seconds=2 * plain.wall_seconds)
assert low.report.startswith("The hedge has 4,796 cubes")
