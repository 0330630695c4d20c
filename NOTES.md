# Notes

## Open questions
- **Where is the third silhouette seen from?** A cube looks like one square from only three
  directions, and two of them are level. So the third is the view from above, and the camera rises
  over the turntable to reveal it.
- **Does the hedge have to be a single piece?** It's taken to be enough that every piece stands on
  the ground, since a drawing may show two things side by side. Trimming never splits a piece.
- **May a shift sink a silhouette into the ground?** It may, and the buried squares count as
  missing. Lifting one is never tried, since then no cube could touch the ground.
- **Should the top itself be mirrored too?** It isn't. Mirroring the front or the side does the
  same, except that a top that can't be centered exactly lands one square off. So at the very limit
  of `--shift`, a mirrored top can supply more squares. One more square of `--shift` finds them,
  unless it's already 16. And the front may be mirrored where mirroring the top would have done.
- **May a drawing be reached by a link that leads out of the output folder?** It's refused, as with
  `--out .` when `drawings` is a link. To allow it, package.stet would have to let the program read
  any file.
- **Must the frames outlast a power cut?** They do, but more than 32 of them are synced by syncing
  the whole disk, so a run also waits for other programs' writes.

## Rules that must always hold
1. No cube shows outside any silhouette from its viewing direction.
2. No cube floats. Each is joined to the ground by cubes that meet face to face.
3. Trimming never removes the last cube supplying a silhouette square.
4. The reported missing squares are exactly those absent from the finished views.
5. A square is only missing if no cube could supply it without breaking rule 1 or 2.
6. Shifting and mirroring never leave more squares missing than the drawings as given.
7. The moves in the report are the ones that were made, and `--shift` and `--no-mirror` allow them.
8. Trimming splits no piece, and leaves at least `--thickness` cubes behind each square, or all that
   it had.

## Other rules
- A drawing's blank margins are ignored, and drawings are never scaled. If the front and the side
  differ in height, the taller one loses its top rows, or its bottom ones if that costs less.
- The report's rows and columns count from 1 in the drawing's file, whatever has been mirrored.
- A drawing with no `#`, or with any character but `#`, `.` and a space, is refused.
- The top starts out centered. Only the front and the side are mirrored, and only if there's a top.
- Among layouts with equally few missing squares, the fewest mirrorings win, then the least sinking,
  and then the shortest shift of the top.
- The same drawings and options always give the same hedge and frames.
- If no cube can stand, the turntable is empty and every square is reported.
- A run removes only report.txt and files named frame-NNNN.ppm, and refuses to start saving if one
  of those is a drawing. Runs into the same folder take turns. The report is saved last, so even
  after a power cut, a folder that has a report has all of that run's frames and no others. In a
  folder without a report, a frame may be incomplete. The next run clears away all that was left.
