import ./samples { cubes_at, three, two }

test "the front runs along x, and the side along y" {
  expect Template(two("#./##", ".#/##")).allowed_cubes()
    == cubes_at([(0, 0, 0), (1, 0, 0), (0, 1, 0), (1, 1, 0), (0, 1, 1)])
}

test "the bottom of the top drawing is the front of the hedge" {
  expect Template(three("##", "##", ".#/##")).allowed_cubes()
    == cubes_at([(0, 0, 0), (1, 0, 0), (1, 1, 0)])
}

test "a smaller top drawing is centered" {
  expect Template(three("#####", "###", "#")).allowed_cubes() == cubes_at([(2, 1, 0)])
}

test "drawings of different heights both stand on the ground, whatever their margins" {
  expect Template(two("..##/..#./....", "./#")).allowed_cubes() == cubes_at([(0, 0, 0)])
}

test "a silhouette can be mirrored, sunk or shifted" {
  expect Template(two("#./##", "#/#"), Layout { is_front_mirrored: true }).allowed_cubes()
    == cubes_at([(0, 0, 0), (1, 0, 0), (1, 0, 1)])
  expect Template(two("#/#", ".#/##"), Layout { side_sink: 1 }).allowed_cubes()
    == cubes_at([(0, 1, 0)])
  shifted = Layout { top_shift: Spot { across: 2, up: -1 } }
  expect Template(three("#####", "###", "#"), shifted).allowed_cubes() == cubes_at([(4, 0, 0)])
}

test "the height counts layers from the ground, however far a drawing has sunk" {
  drawings = two("#../.#./..#", "#/#/#")
  expect Template(drawings, bounds: Bounds { max_height: 2 }).allowed_cubes()
    == cubes_at([(2, 0, 0), (1, 0, 1)])
  expect Template(drawings, Layout { front_sink: 1 }, Bounds { max_height: 1 }).allowed_cubes()
    == cubes_at([(1, 0, 0)])
}
