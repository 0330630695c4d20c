# Reviews

## 2027-01-08, at f772241

One bug, which is of speed. I found no wrong answer and no panic.

### Bug: a low `--overhang` takes minutes on large, solid drawings

The input is a house, 96 high, 96 wide and 136 deep, which is the size of the samples at four times:

    house() { python3 -c "for y in range(96): print(('#' * ($1 - 2 * max(0, 24 - y))).center($1, '.'))"; }
    house 96 > front.txt
    house 136 > side.txt
    tmp/main front.txt side.txt --overhang 2

**The right answer** is a report in seconds. README.md gives "about 30" for drawings of this size
with a low `--overhang`. These two agree as they're drawn, so there are no layouts to compare, and
without the option they take 6 s.

**The program** printed nothing for 208 s on an idle machine, and then reported no square missing.
Beside two other runs, the release build took 329 s, against 12 s without the option.

Two solid rectangles show it too. These are the release build's times, mostly beside other runs:

| Front and side | No limit | `--overhang 2` |
|-|-|-|
| 48 × 48, both | 0.4 s | 5 s |
| 64 × 64, both | 1.3 s | 28 s |
| 96 × 96, both | 5 s | 158 to 190 s (47 s at `--overhang 0`, and 89 s at 12) |
| 300 and 12 wide, 24 high | 0.7 s | 10 s |
| 600 and 12 wide, 24 high | 4 s | 35 s |

The rabbit and the teapot at four times took under 15 s at each of six limits.

### For the owner to decide

README.md or NOTES.md allows each of these, but they could hurt a user.

- **Should `--out` replace files that no run made?** My own report.txt in the folder was overwritten
  and my own frame-9000.ppm was removed, with no warning. That's likeliest with `--out .`.
- **Should a looser `--overhang` be able to give a much larger hedge?** Trimming doesn't look for
  the smallest one. Two solid 48 × 48 drawings give 3,475 cubes at `--overhang 0`, and 10,551 at 2,
  though with fewer plants. At 96 × 96 they give 13,018 and 74,910.
- **Is a wide search under a low `--height` quick enough?** It's how a crown gets sunk. The three
  samples at twice their size, with `--shift 16 --height 24`, took 136 s on four cores, against 41 s
  with no height. Nothing is printed meanwhile.

As README.md says, the top is never mirrored. With `#` as the front and the side, `#.` over `.#` as
the top, and `--shift 0`, that loses all 4 squares in my model, where a mirrored top would lose 1.
The owner has already settled this.

### What I tried

- **Reports and plans:** about 43,800 random cases of up to 8 × 8, against a model of my own. They
  mixed two and three drawings, `--height`, `--overhang`, `--thickness`, `--shift` and
  `--no-mirror`, with ragged lines, margins, CR LF and byte-order marks. The winning layout and its
  ties, the missing squares, all five reasons, the pieces, the thickness and the plan's marks and
  counts all agreed. No cube was left that could go. Burying a whole drawing, or mirroring one with
  no top, never did better.
- **Frames:** in 400 random cases, the clipped hedge's reveals matched its plan square for square,
  and a height as tall as both drawings changed no byte. I looked at the frames of the samples, of
  one layer, one cube and no cubes. `--size` 16 and 4096, and `--turn 1000 --pause 1000`, ran.
- **Options:** 13 odd or extreme values of `--height`, and giving it twice or with no value.
- **Files:** drawings from pipes, the same one three times, a report as a drawing, a drawing named
  report.txt in the output folder, links to and out of that folder, odd folder names, a full
  standard output, four runs into one folder at once, and a run after a killed one.
- **Speed:** over 100 runs on enlarged samples, and on boxes, trees, discs, trellises, mazes, noise,
  long walls and towers, at many limits and thicknesses.
