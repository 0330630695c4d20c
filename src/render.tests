import ./model { Sketch }
import ./samples { drawings_of, places_of, texts_of, two }
import ./sculpture { carve }
import ./template { Template }

const header = "P6\n40 40\n255\n"

fn is_green(ppm: [u8], column: Int, row: Int) -> Bool {
  at = header.size + (row * 40 + column) * 3
  ppm[at + 1] > ppm[at] and ppm[at + 1] > ppm[at + 2]
}

test "a picture is a binary PPM, from any angle" {
  pose = Pose { yaw: F32(each(0..8)) * 0.8, pitch: F32(each(0..3)) * 0.7, reveal: 0 }
  ppm = Scene(carve(Template(two("#./##", "##/.#")))).picture(pose, 40)
  expect ppm.starts_with(header) and ppm.size == header.size + 40 * 40 * 3
  for i in 0..40 {
    expect not [(0, i), (39, i), (i, 0), (i, 39)].any(((column, row)) => is_green(ppm, column, row))
  }
}

test "a reveal is green in just the squares that a cube supplies" (
  front: Sketch,
  side: Sketch,
  top: Sketch?,
) {
  texts = texts_of(front, side, top) else return
  sculpture = carve(Template(drawings_of(texts)))
  scene = Scene(sculpture)
  for view, placement in sculpture.template.placements {
    pose = Pose.revealing(placement.view)
    ppm = scene.picture(pose, 40)
    shot = scene.shot(pose)
    middle = [shot.center.xz(), vec2(shot.center.y, shot.center.z), shot.center.xy()][view]
    seen = Set.of(places_of(sculpture.hedge).map(place => model.seen_from(view, place)))
    for across in -1..5 {
      for up in -1..5 {
        offset = (vec2(F32(across) + 0.5, F32(up) + 0.5) - middle) * (20 / shot.span)
        column = (20 + offset.x).floor().to_int(0, 39)
        row = (20 - offset.y).floor().to_int(0, 39)
        is_shown = column is some(x) and row is some(y) and is_green(ppm, x, y)
        expect is_shown == seen.has((across, up))
      }
    }
  }
}
