# Notes

## Open questions
None.

## Rules that must always hold
1. No cube shows outside any silhouette from its viewing direction.
2. No cube floats. Each is joined to the ground by cubes that meet face to face.
3. Trimming never removes the last cube supplying a silhouette square.
4. The reported missing squares are exactly those absent from the finished views.
5. A square is only missing if no cube could supply it without breaking rule 1, 2, 9 or 11.
6. Shifting and mirroring never leave more squares missing than the drawings as given, under the
   same `--overhang` and `--height`.
7. The moves in the report are the ones that were made, and `--shift` and `--no-mirror` allow them.
8. Trimming splits no piece, and leaves at least `--thickness` cubes behind each square, or all that
   it had. What the hedge had is its cubes that can stand within `--overhang` and `--height`.
9. No cube of the finished, trimmed hedge overhangs by more than `--overhang`.
10. The planting plan shows exactly the cubes of the hedge that's reported and filmed, and `--plan`
    never changes the hedge.
11. No cube of the finished hedge is above `--height`.
12. A `--height` that's at least as tall as both the front and the side changes no report, plan or
    frame.
13. A run that exits with 0 saved its report beside all of its own frames and no others.
14. No run replaces or removes an ordinary report.txt that doesn't begin as a report does.

## Other rules
- A drawing's blank margins are ignored, and drawings are never scaled. If the front and the side
  differ in height, the taller one loses its top rows, or its bottom ones if that costs less.
- The report's rows and columns count from 1 in the drawing's file, whatever has been mirrored.
- A drawing with no `#`, or with any character but `#`, `.` and a space, is refused.
- The top starts out centered. Only the front and the side are mirrored, and only if there's a top.
- A drawing may sink, and its buried squares count as missing. It's never lifted.
- The hedge may be in several pieces, each of which stands on the ground.
- Among layouts with equally few missing squares, the fewest mirrorings win, then the least sinking,
  and then the shortest shift of the top.
- A square's cubes "would overhang too far" if one of them could stand in the chosen layout, were
  there no `--overhang` but the same `--height`. If none could, the reason is the one that it would
  have with no `--overhang`.
- A square's cubes "would be too high" if some could show it without spoiling another view, and all
  of those are above `--height`. That comes ahead of floating and overhanging.
- Nothing above `--height` holds a cube up. So one below it "would float" if its every way to the
  ground goes above it.
- `--overhang` and `--height`, like `--thickness`, refuse a number that's too large for a signed
  64-bit integer.
- Amounts take a comma, as in "1,000 high". The numbers of rows, columns and layers don't.
- Under any `--overhang`, even one that no cube comes near, trimming works from the top down. So a
  solid part becomes upright posts, where with no limit it becomes a tangle. A looser limit may give
  a larger hedge.
- The same drawings and options always give the same hedge and frames.
- If no cube can stand, the turntable is empty and every square is reported.
- A run removes only report.txt and files named frame-NNNN.ppm, and refuses to start saving if one
  of those is a drawing. Runs into the same folder take turns. The report is saved last, so even
  after a power cut, a folder that has a report has all of that run's frames and no others. In a
  folder without a report, a frame may be incomplete. The next run clears away all that was left.
- A run stops with 3, and leaves the file as it is, if it can't read report.txt, or if one appears
  while it saves its frames.
- A run also stops with 3 if its folder is removed, renamed or replaced while it waits for its turn.
- A drawing that's reached by a link that leads out of the output folder is refused, as with
  `--out .` when `drawings` is a link.
- More than 32 frames are synced by syncing the whole disk, so a run also waits for other programs'
  writes.
