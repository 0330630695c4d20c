import sim
import ./bounds { Bounds, MaxOverhang }
import ./model { Sketch, SmallHeight, SmallOverhang }
import ./samples { drawings_of, places_of, texts_of }
import ./sculpture { carve }

fn check_trimming(texts: [Text], thickness: Thickness, bounds: Bounds) {
  template = Template(drawings_of(texts), bounds: bounds)
  var hedge = carve(template).hedge
  before = places_of(hedge)
  trim(edit hedge, template, thickness)
  after = places_of(hedge)
  expect before.has_all(after) and model.standing(after, bounds.max_overhang) == after

  // Each square is as thick as was asked for, or as it was.
  for place in before {
    for view in 0..texts.size {
      expect model.count_in_line(after, view, place)
        >= min(thickness, model.count_in_line(before, view, place))
    }
  }

  // What's left of each piece is still joined.
  pieces = model.piece_count(after)
  old_labels = model.piece_labels(before)
  expect pieces == Set.of(after.map(place => old_labels[place])).size
  expect pieces == hedge.piece_count()

  // No other cube could go.
  for place in after {
    is_spare = every view in 0..texts.size { model.count_in_line(after, view, place) > thickness }
    if is_spare {
      rest = after.filter(other => other != place)
      expect model.standing(rest, bounds.max_overhang) != rest or model.piece_count(rest) > pieces
    }
  }
}

test "trimming takes all the surplus and nothing else" (
  front: Sketch,
  side: Sketch,
  top: Sketch?,
  is_thick: Bool,
  max_overhang: SmallOverhang,
  layers: SmallHeight,
) {
  texts = texts_of(front, side, top) else return
  thickness = if is_thick { 2 } else { 1 }
  max_height: SmallHeight? = each(none, layers)
  check_trimming(texts, thickness, Bounds { max_height })
  check_trimming(texts, thickness, Bounds { max_overhang, max_height })
}

test "trimming takes just the surplus from a larger hedge that's full of holes and loops" {
  var rng = random.new(each(0..12))
  texts = List.filled_by(each(2, 3), _ => {
    List
      .filled_by(6, _ => List.filled_by(6, _ => if rng.below(5) == 0 { "." } else { "#" }).join(""))
      .join("\n")
  })

  bounds = Bounds { max_overhang: each(none, 0, 1, 2, 4), max_height: each(none, 4) }
  check_trimming(texts, 1, bounds)
}

type Pattern = solid | posts | lattice | speckled

fn Pattern.drawing(self, size: Int, edit rng: random.Rng) -> Text {
  var text = ""
  for row in 0..size {
    for column in 0..size {
      is_filled = match self {
        :solid => true
        :posts => column % 3 < 2
        :lattice => column % 3 < 2 or row % 3 < 2
        :speckled => rng.below(4) > 0
      }

      text += if is_filled { "#" } else { "." }
    }

    text += "\n"
  }

  text
}

// A search of the hedge allocates for each cube that it visits. So the bytes stand for the work,
// and unlike the time, they don't depend on the machine's speed.
fn bytes_per_cube(
  pattern: Pattern,
  views: Int,
  thickness: Thickness,
  max_overhang: MaxOverhang?,
) -> Int {
  var rng = random.new(1)
  drawings = drawings_of(List.filled_by(views, _ => pattern.drawing(32, edit rng)))
  template = Template(drawings, bounds: Bounds { max_overhang })
  var hedge = carve(template).hedge
  cubes = hedge.size()
  sim.bytes_allocated(() => trim(edit hedge, template, thickness)) / cubes
}

test "trimming does little work for each cube, whatever the shape and the thickness" {
  expect bytes_per_cube(each(Pattern.all), each(2, 3), each(1, 4, 8), none) < 12_000
}

test "trimming does little work for each cube under any overhang limit" {
  expect bytes_per_cube(each(Pattern.all), each(2, 3), each(1, 4), each(0, 1, 2, 12, 1000)) < 12_000
}
