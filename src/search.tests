import sim
import ./model { Sketch, SmallHeight, SmallOverhang, Stencil }
import ./samples { Nudge, drawings_of, limits_of, stencils_of, texts_of, three, towers, two }

test "drawings that already fit are left as they are" {
  expect best_template(three("#./##", "#./##", "##/##"), 4, true).layout == Layout {}
}

test "a drawing is sunk if its foot is a smaller loss than its head" {
  expect best_template(two("###/###/.#.", "#/#"), 4, true).layout == Layout { front_sink: 1 }
  expect best_template(two("###/###/.#.", "#/#"), 0, true).layout == Layout {}
}

test "a drawing is sunk to stand a floating part on the ground" {
  expect best_template(two("###/.../.#.", "##/../#."), 2, true).layout
    == Layout { front_sink: 2, side_sink: 2 }
}

test "a drawing is sunk if its foot is a smaller loss than its overhangs" {
  drawings = two("#####/#####/..#..", "#/#/#")
  expect best_template(drawings, 4, true, Bounds { max_overhang: 1 }).layout
    == Layout { front_sink: 1 }
  expect best_template(drawings, 4, true, Bounds { max_overhang: 2 }).layout == Layout {}
}

test "a drawing is sunk to bring a wide crown under the height, if that's within reach" {
  drawings = two("#####/..#../..#../..#..", "#/#/#/#")
  expect best_template(drawings, 4, true, Bounds { max_height: 4 }).layout == Layout {}
  expect best_template(drawings, 4, true, Bounds { max_height: 2 }).layout
    == Layout { front_sink: 2 }
  expect best_template(drawings, 1, true, Bounds { max_height: 2 }).layout == Layout {}
}

test "a drawing is mirrored if that helps, unless that's forbidden" {
  drawings = three("#./##", "#./##", "##/.#")
  template = best_template(drawings, 4, true)
  expect carve(template).missing_count() == 0 and change_in(template.layout) == (1, 0, 0)
  expect carve(best_template(drawings, 4, false)).missing_count() == 2
}

test "the top is shifted off a gap in the front" {
  template = best_template(three("#..##", "#", "#"), 4, true)
  expect template.layout == Layout { top_shift: Spot { across: 1, up: 0 } }
}

test "a shift may use all of its reach" {
  reach = each(1, 4, 16)
  sunk = two("###/" + ".../".repeat(reach - 1) + ".#.", "#")
  expect best_template(sunk, reach, true).layout == Layout { front_sink: reach }
  expect best_template(sunk, reach - 1, true).layout == Layout {}

  slid = three("#" + ".".repeat(2 * reach - 1) + "#", "#", "#")
  expect best_template(slid, reach, true).layout.top_shift.across.abs() == reach
  expect best_template(slid, reach - 1, true).layout == Layout {}
}

test "one more square of reach makes up for never mirroring the top" {
  drawings = three("#../###", "##/##", ".#/##")
  expect carve(best_template(drawings, 0, true)).missing_count() == 2
  expect carve(best_template(three("#../###", "##/##", "#./##"), 0, true)).missing_count() == 1
  expect carve(best_template(drawings, 1, true)).missing_count() == 1
}

test "the quick count of missing squares is the same as carving's" (
  front: Sketch,
  side: Sketch,
  top: Sketch?,
  nudge: Nudge,
  most: SmallOverhang,
  layers: SmallHeight,
) {
  texts = texts_of(front, side, top) else return
  bounds = Bounds { max_overhang: each(none, most), max_height: each(none, layers) }
  template = Template(drawings_of(texts), nudge.layout(), bounds)
  expect quick_missing_count(template) == carve(template).missing_count()
}

test "the quick count is the same as carving's in a hedge of more than 64 layers" (
  seed: u16,
  nudge: Nudge,
) {
  template = Template(towers(seed), nudge.layout(), Bounds { max_overhang: each(none, 0, 3, 20) })
  expect quick_missing_count(template) == carve(template).missing_count()
}

test "a way may come down from one word of layers to the next, a step at a time" {
  hook = two("###/" + "#.#/".repeat(138) + "#..", "#/".repeat(140))
  max_overhang = each(0..=141)
  expect quick_missing_count(Template(hook, bounds: Bounds { max_overhang }))
    == max(140 - max_overhang, 0)
}

fn model_missing_count(stencils: [Stencil], bounds: Bounds) -> Int {
  places = model.carved(stencils, limits_of(bounds))
  var count = 0
  for view, stencil in stencils { count += model.missing(places, view, stencil).size }
  count
}

test "no layout within reach does better in the model" (
  front: Sketch,
  side: Sketch,
  top: Sketch?,
  most: SmallOverhang,
  layers: SmallHeight,
) {
  bounds = Bounds { max_overhang: each(none, most), max_height: each(none, layers) }
  texts = texts_of(front, side, top) else return
  drawings = drawings_of(texts)
  best = best_template(drawings, 1, true, bounds)
  found = model_missing_count(stencils_of(best, texts), bounds)
  as_drawn = stencils_of(Template(drawings), texts)
  var fewest = model_missing_count(as_drawn, bounds)

  // The four low bits are the sinks and the mirrorings, and the rest is the top's shift.
  for choice in 0..if top is none { 16 } else { 16 * 9 } {
    var stencils = copy as_drawn
    for view in 0..2 {
      stencils[view].up = -((choice >> view) & 1)
      stencils[view].is_mirrored = ((choice >> (view + 2)) & 1) == 1
    }

    if top is not none {
      stencils[2].across += choice / 16 % 3 - 1
      stencils[2].up += choice / 48 - 1
    }

    fewest = min(fewest, model_missing_count(stencils, bounds))
  }

  expect found == fewest
}

const tree_size = 24

// A crown on a trunk, or from above just the crown. A gap cuts off a part of the crown, which
// floats.
fn tree(view: Int, has_gap: Bool) -> Text {
  var rows = List.filled(tree_size, "#".repeat(tree_size))
  if view < 2 { rows[tree_size - 1] = ".".repeat(8) + "#".repeat(8) }
  if has_gap { rows[4] = "" }
  rows.join("\n")
}

// Scoring a layout allocates for all that it reaches, so the bytes stand for the work.
fn bytes_per_square(gap_in: Int?, bounds: Bounds) -> Int {
  drawings = drawings_of(List.filled_by(3, view => tree(view, gap_in == view)))
  bytes = sim.bytes_allocated(() => { _ = best_template(drawings, 2, true, bounds) })

  bytes / layouts(drawings, 2, true).size / (3 * tree_size * tree_size)
}

test "the search does little work for each square of a layout, however squares are lost" {
  bounds = Bounds { max_overhang: each(none, 4), max_height: each(none, 16) }
  expect bytes_per_square(each(none, 0, 1, 2), bounds) < 120
}
