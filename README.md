# One Hedge, Three Silhouettes

Carves a hedge of cubes that looks like a rabbit from the front, a teapot from the side and, if you
like, a heart from above. It tries shifts and mirrorings to make the drawings agree, trims the
growth that no view needs, and films the result on a turntable that pauses at each reveal.

## Running it

    stet release -o out/hedge
    out/hedge drawings/rabbit.txt drawings/teapot.txt --out frames
    out/hedge drawings/rabbit.txt drawings/teapot.txt drawings/heart.txt --out frames

The drawings are the front, the right-hand side and the top, which has the front at its bottom edge.
Each is a text file, with `#` for a filled square and `.` or a space for an empty one.

The folder gets frame-0000.ppm, frame-0001.ppm and so on, which loop well at 15 frames a second, and
report.txt, which is also printed. An earlier run's frames are removed. Leave out `--out` to get
just the report, which lists each square that couldn't be supplied:

    $ printf '.#.\n...\n###\n' > front.txt
    $ printf '#\n#\n#\n' > side.txt
    $ out/hedge front.txt side.txt
    The hedge has 3 cubes, in 1 piece.

    Front: 1 of 4 squares missing
        .?.
        ...
        ###
      row 1, column 2: its cubes would float

    Side: 2 of 3 squares missing
        ?
        ?
        #
      row 1, column 1: its cubes would float
      row 2, column 1: its cubes would spoil another view

| Option | Default | What it sets |
|-|-|-|
| `--shift SQUARES` | 4 | How far the front and the side may sink into the ground, and the top may slide |
| `--no-mirror` | | Keeps every drawing the right way round, as for lettering |
| `--thickness CUBES` | 1 | How many cubes trimming leaves behind each square. More makes a fuller hedge |
| `--size PIXELS` | 400 | A frame's width and height |
| `--turn FRAMES` | 18 | The frames in a quarter turn |
| `--pause FRAMES` | 12 | The frames that each reveal is held for |

It exits with 0 even if squares are missing, with 2 for a bad drawing or option, and with 3 if the
output can't be written. On four cores, the samples take about 2 seconds and make up to 60 MB of
frames. Drawings four times as wide and high take about 12 seconds.

## What's proved

For any silhouettes, once they've been read:

- No cube shows outside any silhouette from its viewing direction, wherever that has been shifted or
  mirrored to.
- No cube floats. Each has a way to the ground through cubes that meet face to face.
- Before trimming, the hedge has every cube that fits the silhouettes and that stands on the ground
  or touches the hedge.
- Trimming never removes the last cube supplying a square, and adds no cube.
- The squares that are found to be missing are exactly those that no cube supplies. Writing them
  into the report is only tested.
- The chosen layout has no more squares missing than the drawings as given. The search compares the
  two as its last step, and keeps the drawings as given unless it has done better.

The claims share a few small definitions with the code: whether a drawing has a square, whether the
hedge or its block has a cube, and where a cube appears in a view. Those are only tested.

## What's only tested

- The search finds the fewest missing squares of any layout within `--shift`. It's compared with a
  slow model on small drawings.
- Trimming splits no piece, keeps the thickness, and leaves no single cube that could still go. It
  doesn't look for the smallest possible hedge.
- The frames show the hedge truly. A script reads the saved reveals back, and checks that their
  green squares are those of the drawings, less those in the report.
- Reading drawings and options, the camera's path, the output folder, and how main joins the steps.

Indexes and arithmetic that aren't proved safe are checked at run time.
