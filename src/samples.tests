// Short ways for tests to write drawings and cubes.
import ./cubes { Cube }
import ./hedge { Hedge }
import ./model { Place, Sketch, Stencil }
import ./plan { Drawings, Plan }
import ./silhouette { Silhouette }

// A / separates the rows.
pub fn drawn(rows: Str) -> Silhouette { silhouette.parse(rows.replace("/", "\n")) }

pub fn two(front: Str, side: Str) -> Drawings {
  Drawings { front: drawn(front), side: drawn(side), top: none }
}

pub fn three(front: Str, side: Str, top: Str) -> Drawings {
  Drawings { front: drawn(front), side: drawn(side), top: drawn(top) }
}

pub fn cubes_at(places: [(Int, Int, Int)]) -> Set<Cube> {
  Set.of(places.map(((x, y, z)) => Cube { x, y, z }))
}

// Returns the text of two or three drawings, or none if one of them is blank.
pub fn texts_of(front: Sketch, side: Sketch, top: Sketch?) -> List<Text>? {
  var texts: List<Text> = [front.text(), side.text()]
  if top is some(sketch) { texts.push(sketch.text()) }
  if texts.all(text => text.contains("#")) { texts } else { none }
}

pub fn drawings_of(texts: [Text]) -> Drawings {
  if texts.size == 2 { two(texts[0], texts[1]) } else { three(texts[0], texts[1], texts[2]) }
}

// These two put the program's values in the model's terms.
pub fn stencils_of(plan: Plan, texts: [Text]) -> List<Stencil> {
  plan.placements.map(placement => Stencil {
    drawing: texts[Int(placement.view)],
    across: placement.corner.across,
    up: placement.corner.up,
  })
}

pub fn places_of(hedge: Hedge) -> Set<Place> {
  Set.of(hedge.cubes().map(cube => (cube.x, cube.y, cube.z)))
}
