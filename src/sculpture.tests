import ./bounds { Bounds }
import ./model { Sketch, SmallHeight, SmallOverhang }
import ./samples { Nudge, drawings_of, limits_of, places_of, stencils_of, texts_of, two }

test "the cubes and the missing squares match the model" (
  front: Sketch,
  side: Sketch,
  top: Sketch?,
  nudge: Nudge,
  most: SmallOverhang,
  layers: SmallHeight,
) {
  bounds = Bounds { max_overhang: each(none, most), max_height: each(none, layers) }
  texts = texts_of(front, side, top) else return
  sculpture = carve(Template(drawings_of(texts), nudge.layout(), bounds))
  stencils = stencils_of(sculpture.template, texts)
  expected = model.carved(stencils, limits_of(bounds))
  expect places_of(sculpture.hedge) == expected
  for view, placement in sculpture.template.placements {
    missing = missing_squares(sculpture.hedge, placement)
    expect missing.map(square => (square.row, square.column))
      == model.missing(expected, view, stencils[view])
  }
}

test "a square is still supplied after trimming if its only way to the ground goes up and over" {
  hook = "###/#.#/#.#/#.."
  var finished = carve(Template(two(hook, hook)))
  finished.trim(1)
  expect finished.missing_count() == 0
}
