// Short ways for tests to write drawings and cubes.
import random
import ./bounds { Bounds }
import ./cubes { Cube, Spot }
import ./hedge { Hedge }
import ./model { Limits, Place, Sketch, Stencil }
import ./silhouette { Silhouette }
import ./template { Drawings, Layout, Template }

// A / separates the rows.
pub fn drawn(rows: Str) -> Silhouette { silhouette.parse(rows.replace("/", "\n")) }

pub fn two(front: Str, side: Str) -> Drawings {
  Drawings { front: drawn(front), side: drawn(side), top: none }
}

pub fn three(front: Str, side: Str, top: Str) -> Drawings {
  Drawings { front: drawn(front), side: drawn(side), top: drawn(top) }
}

pub fn cubes_at(places: [(Int, Int, Int)]) -> Set<Cube> {
  Set.of(places.map(((x, y, z)) => Cube { x, y, z }))
}

// Fills about half of a block at random, which gives it far more twists than drawings would.
pub fn thicket(seed: u16) -> Set<Place> {
  var rng = random.new(seed)
  Set.of(List.filled_by(125, i => (i % 5, i / 5 % 5, i / 25)).filter(_ => rng.below(2) == 0))
}

// Narrow drawings that are one to three words of 64 layers high. Their posts break off and start
// again, so that ways climb and descend from one word to another.
pub fn towers(seed: u16) -> Drawings {
  var rng = random.new(seed), texts = List<Text>()
  height = [63, 64, 65, 70, 128, 129, 140][rng.below(7)]
  rarity = [4, 20, 100][rng.below(3)]
  for rows in [height, height, 4][..2 + rng.below(2)] {
    var row = [true; 4], text = ""
    for _ in 0..rows {
      text += row.map(is_filled => if is_filled { "#" } else { "." }).join("") + "\n"
      for edit is_filled in row {
        is_filled = rng.below(if is_filled { rarity } else { 3 }) > 0
      }
    }

    texts.push(text)
  }

  drawings_of(texts)
}

// Returns the text of two or three drawings, or none if one of them is blank.
pub fn texts_of(front: Sketch, side: Sketch, top: Sketch?) -> List<Text>? {
  var texts: List<Text> = [front.text(), side.text()]
  if top is some(sketch) { texts.push(sketch.text()) }
  if texts.all(text => text.contains("#")) { texts } else { none }
}

pub fn drawings_of(texts: [Text]) -> Drawings {
  if texts.size == 2 { two(texts[0], texts[1]) } else { three(texts[0], texts[1], texts[2]) }
}

// A layout whose moves are small enough to leave something to carve.
pub data Nudge { mirrors: [Bool; 2], sinks: [Bool; 2], shifts: [Step; 2] }
pub type Step = Int where -1 <= it <= 1

pub fn Nudge.layout(self) -> Layout {
  Layout {
    is_front_mirrored: @mirrors[0],
    is_side_mirrored: @mirrors[1],
    front_sink: Int(@sinks[0]),
    side_sink: Int(@sinks[1]),
    top_shift: Spot { across: @shifts[0], up: @shifts[1] },
  }
}

// These three put the program's values in the model's terms.
pub fn stencils_of(template: Template, texts: [Text]) -> List<Stencil> {
  template.placements.map(placement => Stencil {
    drawing: texts[Int(placement.view)],
    across: placement.corner.across,
    up: placement.corner.up,
    is_mirrored: placement.is_mirrored,
  })
}

pub fn limits_of(bounds: Bounds) -> Limits {
  Limits { overhang: bounds.max_overhang, height: bounds.max_height }
}

pub fn places_of(hedge: Hedge) -> Set<Place> {
  Set.of(hedge.cubes().map(cube => (cube.x, cube.y, cube.z)))
}
