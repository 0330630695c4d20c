# One Hedge, Three Silhouettes

This command is for a garden designer who wants a hedge that looks like a rabbit from the front, a
teapot from the side and, if she likes, a heart from above. It carves a block of cubes to fit her
drawings, tries shifts and mirrorings to make them agree, and trims the growth that no view needs.
It then reports the squares that it couldn't supply, and films the hedge on a turntable that pauses
at each reveal. It can also print a planting plan, which shows where every cube goes.

## Making a hedge

Build the command, and then run it on two or three of the sample drawings:

    stet release -o out/hedge
    out/hedge drawings/rabbit.txt drawings/teapot.txt --out frames
    out/hedge drawings/rabbit.txt drawings/teapot.txt drawings/heart.txt --plan --out frames

The drawings are the front, the right-hand side and the top, which has the front at its bottom edge.
Each is a text file, with `#` for a filled square and `.` or a space for an empty one. Blank margins
are ignored, and a drawing is never scaled.

The folder gets frame-0000.ppm, frame-0001.ppm and so on, which loop well at 15 frames a second, and
report.txt, which is also printed. An earlier run's frames are removed. Leave out `--out` to get
just the report, which lists each square that couldn't be supplied:

    $ printf '.#.\n...\n###\n' > front.txt
    $ printf '#\n#\n#\n' > side.txt
    $ out/hedge front.txt side.txt
    The hedge has 3 cubes, in 1 piece.

    Front: 1 of 4 squares missing
        .?.
        ...
        ###
      row 1, column 2: its cubes would float

    Side: 2 of 3 squares missing
        ?
        ?
        #
      row 1, column 1: its cubes would float
      row 2, column 1: its cubes would spoil another view

## The planting plan

`--plan` adds a planting plan to the end of the report, and never changes the hedge:

    $ printf '###\n#..\n#..\n' > front.txt
    $ printf '.#\n##\n#.\n' > side.txt
    $ out/hedge front.txt side.txt --plan
    The hedge has 6 cubes, in 1 piece.

    Front: 0 of 5 squares missing

    Side: 0 of 4 squares missing

    Plan: 3 wide, 2 deep, 3 high
      It needs 1 plant. Its longest overhang is 3.

    Layer 1: 1 cube
        ...
        #..

    Layer 2: 2 cubes
        o..
        #..

    Layer 3: 3 cubes
        #oo
        ...

The plan is as wide as the front drawing and as deep as the side one is wide, and its layers go from
the ground up to the highest cube. Each is seen from above, with the front at the bottom, as the
hedge stands after all moves. `#` is a cube on the ground or directly on another, `o` is any other
cube, and `.` is empty. Each cube on the ground is one plant. With no cubes, it's just the line
"Plan: nothing to plant". Overhangs are explained under "Limiting the overhang".

## Options

| Option | Default | What it sets |
|-|-|-|
| `--shift SQUARES` | 4 | How far the front and the side may sink into the ground, and the top may slide |
| `--no-mirror` | | Keeps every drawing the right way round, as for lettering |
| `--thickness CUBES` | 1 | The fewest cubes that trimming leaves behind a square. More makes a fuller hedge |
| `--overhang CUBES` | no limit | The most that any cube may overhang, which can be 0 |
| `--height CUBES` | no limit | The most layers that the hedge may have, 1 or more |
| `--plan` | | Adds a planting plan to the end of the report |
| `--size PIXELS` | 400 | A frame's width and height |
| `--turn FRAMES` | 18 | The frames in a quarter turn |
| `--pause FRAMES` | 12 | The frames that each reveal is held for |

A layout is one choice of shifts and mirrorings, and the one that leaves the fewest squares missing
wins. The top itself is never mirrored, even where that would help.

The command exits with 0 even if squares are missing, with 2 for a bad drawing or option, with 3 if
the output can't be written, and with 141 if a pipe's reader goes away.

### Limiting the overhang

To find a cube's overhang, follow a way to it from any cube on the ground, face to face through the
finished hedge. A step straight up counts 0, and a step sideways or down counts 1. Its overhang is
the lowest count of any such way. With no limit, the rabbit and the teapot get an overhang of 35,
but `--overhang 12` still shows every square.

Under a limit, the layout with the fewest squares missing within it wins, and trimming keeps any
cube without which another would exceed it. Where only the limit keeps a square from being supplied
in that layout, the report says that "its cubes would overhang too far".

### Limiting the height

`--height` clips the hedge flat at that many layers above the ground. The report says what that has
cost:

    $ printf '###\n.#.\n.#.\n' > front.txt
    $ printf '#\n#\n#\n' > side.txt
    $ out/hedge front.txt side.txt --height 2 --shift 0
    The hedge has 2 cubes, in 1 piece.

    Front: 3 of 5 squares missing
        ???
        .#.
        .#.
      row 1, column 1: its cubes would be too high
      row 1, column 2: its cubes would be too high
      row 1, column 3: its cubes would be too high

    Side: 1 of 3 squares missing
        ?
        #
        #
      row 1, column 1: its cubes would be too high

A square of any view gets that reason if some cubes could show it without spoiling another view, and
all of those are above the height. It comes ahead of floating and overhanging. A lower part that
hung only from what's clipped away is lost too, and "its cubes would float".

The layout with the fewest squares missing at that height wins. So without `--shift 0`, this front
sinks a row and keeps its crown. `--height` works with every other option, and the frames and the
plan show the clipped hedge. One that's as tall as both the front and the side changes nothing.

## What's proved

These hold for any drawings and options, in every run that finishes. The next section says where the
proofs stop.

**The finished hedge**
- No cube shows outside any silhouette from its viewing direction, wherever that has been shifted or
  mirrored to.
- No cube floats. Each has a way to the ground through cubes that meet face to face.
- No cube overhangs by more than `--overhang`, counting only ways through the trimmed hedge.
- No cube is above `--height`. A height as tall as both the front and the side rules out no cube.
- A square is missing only if no cube could supply it in the chosen layout. Every way to such a cube
  from the ground, however long, would show outside a silhouette, go above `--height` or count more
  than `--overhang`.
- Trimming starts from every cube that can stand within `--overhang` and `--height`. It adds no
  cube, splits no piece, and never removes the last cube supplying a square. Each square keeps at
  least `--thickness` cubes behind it, or all that it had.

**The layout**
- Each drawing is carved in its own view, with the layout's moves and no others, and those keep
  within `--shift` and `--no-mirror`.
- The finished hedge has no more squares missing than the drawings as given would, under the same
  `--overhang` and `--height`.
- The chosen layout leaves the fewest squares missing, among those that `--shift` and `--no-mirror`
  allow, that bury no drawing whole, and that mirror one only if there's a top. A tie goes to the
  fewest mirrorings, then the least sinking, and then the shortest shift of the top.

**The answers that the report is written from**
- The squares that are found to be missing are exactly those that no cube supplies, each once.
- Each missing square's reason is true, each drawing's moves are the ones that were made, and the
  count of pieces is right.
- The planting plan's layers have the right mark for each of the hedge's cubes, and `.` everywhere
  else. They end at the highest cube. The longest overhang is measured exactly.

**The command**
- A text is accepted as a drawing if it has a `#`, and only `#`, `.` and spaces in its lines, after
  any byte-order mark. Any other text is refused. A drawing's squares are exactly its `#`s, and its
  margins don't count.
- The hedge that's reported comes from the named files in their order, and from `--shift`,
  `--no-mirror`, `--thickness`, `--overhang` and `--height`. The report that's printed is the one
  that's saved, and with `--plan` it ends with that hedge's plan. Exactly that hedge's cubes are put
  on the turntable.
- A run locks the output folder before it removes or writes a file. It opens the folder once, makes
  every change there, and writes over no file.
- It removes only files whose names it takes for a frame's or the report's. It removes report.txt
  only if its latest look at it allowed that.
- With `--out`, a run that succeeds has saved its whole report in that folder. It first checks, for
  each drawing, that the output won't replace it.

## What's only tested

**The hedge and its layout**
- Trimming does remove cubes, and leaves no single one that could still go, with or without
  `--overhang`. It doesn't look for the smallest possible hedge.
- A layout can't do better by burying a whole drawing, or by mirroring one when there's no top.
- A `--height` that's as tall as both the front and the side leaves the report, the planting plan
  and the frames the same, byte for byte.

**What you read and see**
- The report's text gives all of the proved answers, for the right hedge and in the right words. A
  test reads the moves from the printed report, makes them in a slow model that shares no code with
  the program, and expects the same counts, marked drawings, squares and reasons.
- The planting plan's text, its width and depth, and the counts of plants and cubes are right, and
  `--plan` changes nothing else. A script plants the samples from their printed plans, at many
  limits and heights, and measures their overhangs, heights and views.
- The frames are drawn and saved, and show the hedge truly. A script reads the saved reveals back,
  and checks that their green squares are those of the drawings, less those in the report.
- The options are read as they're given, the error messages and exit codes are right, and the camera
  moves smoothly from one reveal to the next.

**The output folder**
- A run tells the names of frames and the report from others, and a report from the designer's own
  file. It never replaces a drawing.
- A run holds its lock to the end, so runs into one folder don't mix their frames. After a kill, a
  power cut or a failing disk, a folder that has a report has just that run's files.
- A run that exits with 0 saved its report beside all of its own frames and no others. The tests
  disturb the folder in each of the ways below, before each of a run's file operations.

**Speed**
- Trimming's work for each cube stays small, in a few shapes, thicknesses and overhang limits.
- The search's work for each square of a layout stays small, with a floating part, an overhang limit
  or a height. Scripts time large runs of each kind against their plain forms.

**What the proofs rest on**
- The claims share a few small definitions with the code: whether a hedge, a block or a scene has a
  cube, where a cube appears in a view, a drawing's width and height, and the names of the output's
  files. Those are only tested.
- The proofs rely on Stet's library, and on parallel work giving a plain loop's result.

## What's checked at run time

Indexes and arithmetic that aren't proved safe are checked as the program runs. So is the rule that
it changes no file outside `--out`. Nothing proves that a run finishes, or that it has enough
memory.

## How long it takes

Nothing limits a drawing's size. The time and the memory grow with the block's volume, and depend on
the shapes too, so these times hold only for the drawings that they name. They're rough, and for
four cores. The house is solid, 96 high, 96 wide and 136 deep, like the block of the samples at four
times their size, and test/harness.py draws it. The samples make up to 60 MB of frames.

| Drawings | Options | Seconds |
|-|-|-|
| The three samples | `--out frames` | 2 |
| The three samples | `--shift 16 --overhang 2` | 7 |
| The three samples at twice their size | `--shift 16`, with or without `--height 24` | 35 |
| The three samples at four times | none | 7 |
| The same, with a gap under the teapot's lid | none | 3 |
| The rabbit and the teapot at four times | `--thickness 16` | 4 |
| The house | none, or any `--overhang` | 7 |
| The house and a solid top, with or without a gap under the roof | none | 8 |
| The house | `--thickness 16` | 40 |

Drawings that lose no square as they're given need no search. Otherwise, with three drawings, the
number of layouts to try grows with the fourth power of `--shift`.

## The output folder

An ordinary file named report.txt is an earlier run's only if it begins with "The hedge has ". If it
doesn't, even if it's empty, the run names it, changes nothing in the folder and exits with 2, as it
does when a drawing is in the way. If report.txt is a link, what it leads to isn't written over.

Frames are told by name alone, so any frame-NNNN.ppm is removed, whoever made it. The last film goes
first, so a run that fails to save may already have removed it.

Runs into the same folder take turns, and each saves its report last. In a folder without a report,
a frame may be incomplete, and the next run clears away all that was left.

If the folder is removed, renamed or replaced while a run saves, or a frame is removed, changed or
added, the run says so, saves no report and exits with 3. It leaves a replacement folder alone.

A run looks for the last time just after saving its report, and takes the report away again if
anything is amiss. It can't notice what happens after that, or a change that was undone before it
looked. It knows each frame by its file's identity, size and time, and doesn't read it back, so it
misses an edit that keeps all three. And a folder only counts as renamed if `--out` no longer leads
to it, which `--out .` always does. Notes that are written over a report in the instant between a
run's reading it and removing it are lost with it.

## Working on the code

`run` in src/main.stet takes the drawings through these modules, from the top row down.

| Modules in src/ | What they do |
|-|-|
| silhouette | It reads a drawing. |
| template, bounds, cubes | A template holds the drawings against the block in one layout, within the bounds that `--overhang` and `--height` set. |
| search, flood, stacks, bits | They score each layout's template, and pick the best. |
| sculpture, hedge, overhang, trimming | They grow a hedge to that template, and trim it. |
| losses | It finds the reason for each missing square. |
| report, planting_plan | They write the text. |
| turntable, camera, render, rays | They draw the frames. |
| output | It saves the frames and the report. |

Most lemmas are in src/ways.stet and src/proofs/. A module's tests are beside it, and the slow model
is src/model.tests. src/main.tests and src/command/ run the whole command on a simulated machine,
with a file for each subject. The scripts in test/ run the built program.

Check a change with `stet prove --thorough`, and then `stet test --thorough --scripts`. After a
change to the search, also run slow/wide_search.py, as its first lines say.
