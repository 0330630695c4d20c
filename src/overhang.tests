import random
import ./model { Place, SmallOverhang }
import ./samples { cubes_at, thicket }

fn longest_of(places: [Place]) -> Size? { longest_overhang(cubes_at(places).keys()) }

fn by_place(counts: Counts) -> Map<Place, Int> {
  Map.of_pairs(counts.map((cube, count) => ((cube.x, cube.y, cube.z), Int(count))))
}

test "a step up is free, and a step sideways or down counts 1" {
  hook = [(0, 0, 0), (0, 0, 1), (0, 0, 2), (1, 0, 2), (1, 1, 2), (1, 1, 1)]
  size = each(1..7)
  expect longest_of(hook[..size]) == [0, 0, 0, 1, 2, 3][size - 1]
  expect longest_of([]) is none
}

test "a way may start from any cube on the ground" {
  expect longest_of([(0, 0, 0), (1, 0, 0), (2, 0, 0), (2, 0, 1)]) == 0
  expect longest_of([(0, 0, 0), (0, 0, 1), (1, 0, 1), (2, 0, 1), (3, 0, 1), (3, 0, 0)]) == 1
}

test "each cube's overhang matches the model's" (seed: u16) {
  places = thicket(seed)
  expect by_place(measure(cubes_at(places.keys()), none)) == model.overhangs(places)
}

test "a cut is refused just if another cube would exceed the limit" (
  seed: u16,
  max_overhang: SmallOverhang,
) {
  var overhangs = Overhangs(cubes_at(thicket(seed).keys()), max_overhang)
  var places = model.standing(thicket(seed), max_overhang)
  var order = places.keys(), rng = random.new(seed)
  rng.shuffle(edit order)
  for (x, y, z) in order {
    rest = places.filter(place => place != (x, y, z))
    could_go = model.standing(rest, max_overhang) == rest
    expect overhangs.would_hold_without(Cube { x, y, z }) == could_go
    expect overhangs.cut_if_rest_holds(Cube { x, y, z }) == could_go
    if could_go { places = rest }
    expect by_place(overhangs.counts) == model.overhangs(places)
  }
}
