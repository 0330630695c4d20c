test "the turntable pauses once at each reveal, in order" {
  has_top = each(false, true)
  views = View.all[..if has_top { 3 } else { 2 }]
  held = stills(has_top, each(1, 2, 18), 7).filter(still => still.frames > 1)
  expect held == views.map(view => Still { pose: Pose.revealing(view), frames: 7 })
}

test "the camera never jumps, even as the animation loops" {
  all = stills(each(false, true), 18, 1)
  for i, still in all {
    (now, next) = (still.pose.camera(), all[(i + 1) % all.size].pose.camera())
    expect 0 < (now.forward - next.forward).length() < 0.25
    expect (now.right - next.right).length() < 0.25
  }
}

test "the longest animation stays above the table, and has four-digit frame numbers" {
  all = stills(each(false, true), 1000, 1000)
  expect all.all(still => 0 <= still.pose.pitch <= quarter_turn)
  expect all.sum(still => still.frames) <= 10_000
}
