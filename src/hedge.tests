import ./samples { cubes_at }

fn grown(places: [(Int, Int, Int)]) -> Set<Cube> { Set.of(Hedge.grow(cubes_at(places)).cubes()) }

test "an edge or a corner holds nothing up" {
  expect grown([(0, 0, 0), (1, 0, 1), (1, 1, 1), (0, 0, 2)]) == cubes_at([(0, 0, 0)])
  expect grown([(0, 0, 1)]).is_empty()
}

test "a branch may reach out sideways and hang down" {
  hook = [(2, 0, 1), (2, 0, 2), (1, 0, 2), (0, 0, 2), (0, 0, 1), (0, 0, 0)]
  expect grown(hook) == cubes_at(hook)
}

test "pieces are counted by what touches, and not by their feet" {
  expect Hedge.grow(cubes_at([(0, 0, 0), (2, 0, 0)])).piece_count() == 2
  arch = [(0, 0, 0), (2, 0, 0), (0, 0, 1), (1, 0, 1), (2, 0, 1)]
  expect Hedge.grow(cubes_at(arch)).piece_count() == 1
}
