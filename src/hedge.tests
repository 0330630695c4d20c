import ./samples { cubes_at }

fn grown(places: [(Int, Int, Int)]) -> Set<Cube> { Set.of(Hedge.grow(cubes_at(places)).cubes()) }

test "an edge or a corner holds nothing up" {
  expect grown([(0, 0, 0), (1, 0, 1), (1, 1, 1), (0, 0, 2)]) == cubes_at([(0, 0, 0)])
  expect grown([(0, 0, 1)]).is_empty()
}

test "a branch may reach out sideways and hang down" {
  hook = [(2, 0, 1), (2, 0, 2), (1, 0, 2), (0, 0, 2), (0, 0, 1), (0, 0, 0)]
  expect grown(hook) == cubes_at(hook)
}

test "pieces are counted by what touches, and not by their feet" {
  expect Hedge.grow(cubes_at([(0, 0, 0), (2, 0, 0)])).piece_count() == 2
  arch = [(0, 0, 0), (2, 0, 0), (0, 0, 1), (1, 0, 1), (2, 0, 1)]
  expect Hedge.grow(cubes_at(arch)).piece_count() == 1
}

test "a ring can be cut anywhere, but only once unless the cuts are side by side" {
  ring = [(0, 0, 0), (1, 0, 0), (2, 0, 0), (2, 1, 0), (2, 2, 0), (1, 2, 0), (0, 2, 0), (0, 1, 0)]
  cubes = cubes_at(ring).keys()
  first = each(0..8)
  gap = each(1..8)
  var hedge = Hedge.grow(cubes_at(ring))
  expect hedge.cut_if_rest_stands(cubes[first])
  expect hedge.cut_if_rest_stands(cubes[(first + gap) % 8]) == (gap == 1 or gap == 7)
}

test "a trunk isn't cut from under its crown" {
  var hedge = Hedge.grow(cubes_at([(0, 0, 0), (0, 0, 1), (0, 0, 2)]))
  trunk = Cube { x: 0, y: 0, z: each(0, 1) }
  expect not hedge.cut_if_loose(trunk) and not hedge.cut_if_rest_stands(trunk)
  expect hedge.cut_if_loose(Cube { x: 0, y: 0, z: 2 })
}
