// The planting plan, which tells the designer where each cube is.
import ./cubes { Cube }
import ./hedge { Hedge }
import ./overhang { longest_overhang }
import ./sculpture { Sculpture }
import ./ways { is_directly_on }

// The rows of marks in one layer, as it's seen from above. The front row is the last.
type Layer = List<Text>

pub fn describe(sculpture: Sculpture) -> Text {
  longest = longest_overhang(sculpture.hedge.cubes()) else return "Plan: nothing to plant\n"
  block = sculpture.template.block
  layers = layers_of(sculpture)
  var text = "Plan: {block.width.with_commas()} wide, {block.depth.with_commas()} deep, "
  text += "{layers.size.with_commas()} high\n"

  plants = cube_count(layers[0]).with_noun("plant", "plants")
  text += "  It needs {plants}. Its longest overhang is {longest.with_commas()}.\n"
  for z, layer in layers {
    text += "\nLayer {z + 1}: {cube_count(layer).with_noun("cube", "cubes")}\n"
    for row in layer { text += "    {row}\n" }
  }

  text
}

fn cube_count(layer: Layer) -> Int { layer.sum(row => row.bytes.count(mark => mark != '.')) }

// Whether this is the right mark for the place.
spec fn is_mark_for(mark: u8, hedge: Hedge, cube: Cube) -> Bool {
  is_stacked = cube.z == 0 or any below: Cube { hedge.has(below) and is_directly_on(cube, below) }
  if not hedge.has(cube) { mark == '.' } else if is_stacked { mark == '#' } else { mark == 'o' }
}

// What a reader finds at the cube's place, who counts the rows from the bottom of each layer.
spec fn mark_at(layers: [Layer], cube: Cube) -> u8? {
  layer = try layers.get(cube.z)
  row = try layer.get(layer.size - 1 - cube.y)
  row.bytes.get(cube.x)
}

// Returns the layers from the ground up to the highest cube.
fn layers_of(sculpture: Sculpture) -> List<Layer> {
  // Each mark is right, and no cube lies outside the layers.
  claim every cube: Cube {
    is_mark_for(mark_at(result, cube) else '.', sculpture.hedge, cube)
  }

  claim result.is_empty()
    or any cube: Cube { sculpture.hedge.has(cube) and cube.z == result.size - 1 }
  claim every layer in result {
    layer.size == sculpture.template.block.depth
      and every row in layer { row.size == sculpture.template.block.width }
  }

  block = sculpture.template.block
  highest = sculpture.hedge.cubes().map(cube => cube.z).max() else return []
  List.filled_by(highest + 1, z => {
    List.filled_by(
      block.depth,
      row => row_of(sculpture.hedge, block.width, block.depth - 1 - row, z),
    )
  })
}

fn row_of(hedge: Hedge, width: Size, y: Int, z: Int) -> Text {
  claim result.size == width
  claim every x in 0..width { is_mark_for(result.bytes[x], hedge, Cube { x, y, z }) }

  var row = ""
  for x in 0..width { row.push(mark_of(hedge, Cube { x, y, z })) }
  row
}

fn mark_of(hedge: Hedge, cube: Cube) -> Ascii {
  claim is_mark_for(result, hedge, cube)

  if not hedge.has(cube) { return '.' }
  if cube.z == 0 or hedge.has(Cube { ..cube, z: cube.z - 1 }) { '#' } else { 'o' }
}
