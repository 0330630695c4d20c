# Reviews

## 2027-01-08, at f772241

One bug, which is of speed. I found no wrong answer and no panic.

### Bug: a low `--overhang` takes minutes on large, solid drawings

The input is a house, 96 high, 96 wide and 136 deep, which is the size of the samples at four times:

    house() { python3 -c "for y in range(96): print(('#' * ($1 - 2 * max(0, 24 - y))).center($1, '.'))"; }
    house 96 > front.txt
    house 136 > side.txt
    tmp/main front.txt side.txt --overhang 2

**The right answer** is a report in seconds. README.md gives "about 30" for drawings of this size
with a low `--overhang`. These two agree as they're drawn, so there are no layouts to compare, and
without the option they take 6 s.

**The program** printed nothing for 208 s on an idle machine, and then reported no square missing.
Beside two other runs, the release build took 329 s, against 12 s without the option.

Two solid rectangles show it too. These are the release build's times, mostly beside other runs:

| Front and side | No limit | `--overhang 2` |
|-|-|-|
| 48 × 48, both | 0.4 s | 5 s |
| 64 × 64, both | 1.3 s | 28 s |
| 96 × 96, both | 5 s | 158 to 190 s (47 s at `--overhang 0`, and 89 s at 12) |
| 300 and 12 wide, 24 high | 0.7 s | 10 s |
| 600 and 12 wide, 24 high | 4 s | 35 s |

The rabbit and the teapot at four times took under 15 s at each of six limits.

### For the owner to decide

README.md or NOTES.md allows each of these, but they could hurt a user.

- **Should `--out` replace files that no run made?** My own report.txt in the folder was overwritten
  and my own frame-9000.ppm was removed, with no warning. That's likeliest with `--out .`.
- **Should a looser `--overhang` be able to give a much larger hedge?** Trimming doesn't look for
  the smallest one. Two solid 48 × 48 drawings give 3,475 cubes at `--overhang 0`, and 10,551 at 2,
  though with fewer plants. At 96 × 96 they give 13,018 and 74,910.
- **Is a wide search under a low `--height` quick enough?** It's how a crown gets sunk. The three
  samples at twice their size, with `--shift 16 --height 24`, took 136 s on four cores, against 41 s
  with no height. Nothing is printed meanwhile.

As README.md says, the top is never mirrored. With `#` as the front and the side, `#.` over `.#` as
the top, and `--shift 0`, that loses all 4 squares in my model, where a mirrored top would lose 1.
The owner has already settled this.

### What I tried

- **Reports and plans:** about 43,800 random cases of up to 8 × 8, against a model of my own. They
  mixed two and three drawings, `--height`, `--overhang`, `--thickness`, `--shift` and
  `--no-mirror`, with ragged lines, margins, CR LF and byte-order marks. The winning layout and its
  ties, the missing squares, all five reasons, the pieces, the thickness and the plan's marks and
  counts all agreed. No cube was left that could go. Burying a whole drawing, or mirroring one with
  no top, never did better.
- **Frames:** in 400 random cases, the clipped hedge's reveals matched its plan square for square,
  and a height as tall as both drawings changed no byte. I looked at the frames of the samples, of
  one layer, one cube and no cubes. `--size` 16 and 4096, and `--turn 1000 --pause 1000`, ran.
- **Options:** 13 odd or extreme values of `--height`, and giving it twice or with no value.
- **Files:** drawings from pipes, the same one three times, a report as a drawing, a drawing named
  report.txt in the output folder, links to and out of that folder, odd folder names, a full
  standard output, four runs into one folder at once, and a run after a killed one.
- **Speed:** over 100 runs on enlarged samples, and on boxes, trees, discs, trellises, mazes, noise,
  long walls and towers, at many limits and thicknesses.

## 2027-01-08, at b9fb1e0

A second review of the same code, which looked where the first didn't. Two more bugs: one in saving
the frames, and one of speed. I found no wrong hedge or report, and no panic.

### Bug 1: if the folder is replaced during a run, it ends up with a report and two runs' frames

A designer starts a slow run, changes her mind, clears the folder away and starts another:

    tmp/main drawings/rabbit.txt drawings/teapot.txt --out frames --size 1200 &
    until [ -e frames/frame-0020.ppm ]; do sleep 0.02; done
    rm -r frames
    tmp/main drawings/heart.txt drawings/heart.txt --out frames --size 100 --turn 3 --pause 2
    wait

**The right answer** is one run's report with just that run's frames. A run that can't save its
frames should exit with 3. NOTES.md says that "a folder that has a report has all of that run's
frames and no others", and README.md that "runs into one folder don't mix their frames".

**The program** exited with 0 from both runs, with no warning, in four tries out of four. Frames 0
to 13 were the heart's, 14 to 20 were absent, and 21 to 93 were the rabbit's. The rabbit's report
had replaced the heart's. `mv frames old` in place of `rm -r frames` gave the same. With neither,
the runs took turns as they should.

One run is enough, too. After `rm frames/*` at that same point, it exited with 0 and saved its
report beside only 73 of its 94 frames.

### Bug 2: with three large drawings, a floating part makes a run take a minute or more

The input is the first review's house, with a blank row under its roof and a solid top:

    house 96 | sed '25s/#/./g' > front.txt
    house 136 > side.txt
    python3 -c "for y in range(136): print('#' * 96)" > top.txt
    tmp/main front.txt side.txt top.txt

**The right answer** is a report in seconds. README.md gives "about 7 seconds" for drawings of this
size, and names only `--overhang` and `--height` as slowing that. This run has no options.

**The program** printed nothing for 64 s on four idle cores, against 7 s without the blank row.
`--shift 0` gave the very same report in 4 s.

The three samples at four times their size show it too, if the teapot's row 7 is blanked before
enlarging, to set its lid off. These are the release build's times, on an idle machine:

| Options | The samples | With the gap under the lid |
|-|-|-|
| none | 6 s | 27 s |
| `--shift 8` | 41 s | 211 s |

### For the owner to decide

- **Is `--thickness` quick enough on solid drawings?** README.md's 7 seconds are "even with
  `--thickness 16`", which holds for the rabbit and the teapot. The first review's house takes 37 s
  with it, and 6 s without.
- **Should a run that fails to save lose the last good film?** The old frames and report go before
  any new frame is written, as NOTES.md allows. Under a file size limit, a run exited with 3 and
  left only a part of one frame.

### What I tried

- **Every frame, not just the reveals:** 7,539 frames of 600 random hedges, from 1 to 24 cubes each
  way, at odd and even sizes. Each frame's green matched my own projection of the printed plan,
  leaving out the pixels that the outline crosses. No cube was cut off by the picture's edge, and
  the frame counts were right. I also looked through the three samples' film.
- **Trimming larger hedges:** 1,000 random cases, from 12 to 36 cubes each way, at thicknesses of 1
  to 5 and with no limits. No cube floated or showed outside a view, the thickness and the counts of
  cubes and pieces were right, and no cube was left that could go.
- **Repeating a run:** one core and four, in different builds, saved the same bytes.
- **The output folder:** folders, pipes, hard links, and dangling, looping and outward links under a
  frame's or the report's name; names that aren't UTF-8; about 15 ways to write `--out`; few file
  descriptors; and a closed standard output.
- **Drawings:** lone CRs, tabs, NULs, no-break spaces, UTF-16 and empty files were all refused.
  Drawings 20,000 wide or high ran at once.
- **Speed:** about 60 runs on floating parts, the samples in other orders, ring, spiral and winding
  tops, long thin hedges and middling thicknesses.
