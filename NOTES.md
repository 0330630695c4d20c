# Notes

## Open questions
- **Where is the third silhouette seen from?** A cube looks like one square from only three
  directions, and two of them are level. So the third is the view from above, and the camera rises
  over the turntable to reveal it.
- **Does the hedge have to be a single piece?** It's taken to be enough that every piece stands on
  the ground, since a drawing may show two things side by side. Trimming never splits a piece.
- **May a shift sink a silhouette into the ground?** It may, and the buried squares count as
  missing. Lifting one is never tried, since then no cube could touch the ground.

## Rules that must always hold
1. No cube shows outside any silhouette from its viewing direction.
2. No cube floats. Each is joined to the ground by cubes that meet face to face.
3. Trimming never removes the last cube supplying a silhouette square.
4. The reported missing squares are exactly those absent from the finished views.
5. A square is only missing if no cube could supply it without breaking rule 1 or 2.
6. Shifting and mirroring never leave more squares missing than the drawings as given.
