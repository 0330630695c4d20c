# Notes

## Open questions
None.

## Rules that must always hold
1. No cube shows outside any silhouette from its viewing direction.
2. No cube floats. Each is joined to the ground by cubes that meet face to face.
3. No cube of the finished, trimmed hedge overhangs by more than `--overhang`.
4. No cube is above `--height`. A height that's at least as tall as both the front and the side
   changes no report, planting plan or frame.
5. A square is only missing if no cube could supply it without breaking one of rules 1 to 4.
6. Trimming splits no piece, and leaves at least `--thickness` cubes behind each square, or all that
   rules 1 to 4 allow there. So it never removes the last cube supplying a square.
7. Shifting and mirroring never leave more squares missing than the drawings as given, under the
   same `--overhang` and `--height`.
8. The moves in the report are the ones that were made, and `--shift` and `--no-mirror` allow them.
9. The reported missing squares are exactly those absent from the finished views.
10. The planting plan shows exactly the cubes of the hedge that's reported and filmed, and `--plan`
    never changes the hedge.
11. A run that exits with 0 saved its report beside all of its own frames and no others.
12. No run replaces or removes an ordinary report.txt that doesn't begin as a report does.

## Other rules
- If the front and the side differ in height, the taller one loses its top rows, or its bottom ones
  if that costs less.
- The top starts out centered. With no top, nothing is mirrored.
- A sunken drawing's buried squares count as missing. A drawing is never lifted.
- The hedge may be in several pieces, each of which stands on the ground.
- Under any `--overhang`, even one that no cube comes near, trimming works from the top down. So a
  solid part becomes upright posts, where with no limit it becomes a tangle. A looser limit may give
  a larger hedge.
- If no cube can stand, the turntable is empty and every square is reported.
- The same drawings and options always give the same hedge and frames.
- The report's rows and columns count from 1 in the drawing's file, whatever has been mirrored.
- Amounts take a comma, as in "1,000 high". The numbers of rows, columns and layers don't.
- `--thickness`, `--overhang` and `--height` refuse a number that's too large for a signed 64-bit
  integer.
- A run stops with 3, and leaves the file as it is, if it can't read report.txt, or if one appears
  while it saves its frames. It also stops with 3 if its folder is removed, renamed or replaced
  while it waits for its turn.
- A drawing that's reached by a link that leads out of the output folder is refused, as with
  `--out .` when `drawings` is a link.
- More than 32 frames are synced by syncing the whole disk, so a run also waits for other programs'
  writes.
